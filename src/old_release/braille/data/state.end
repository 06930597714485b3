
929046660 37058 25 2 11172
