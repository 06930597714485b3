{"standings":[{"rank":1,"team":"Owls","points":3,"solved":1},{"rank":2,"team":"Owls​","points":0,"solved":0},{"rank":2,"team":"a\nb","points":0,"solved":0}]}