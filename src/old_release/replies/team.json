{"name":"Owls","code":"234eea0694be9de842122279b1a83606","members":["ann","bob"]}