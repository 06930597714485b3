{"standings":[{"rank":1,"team":"Owls","points":6,"solved":2,"read":0},{"rank":2,"team":"Owls⠀","points":3,"solved":1,"read":0},{"rank":3,"team":"⠀","points":0,"solved":0,"read":0}]}