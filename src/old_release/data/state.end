
3296711629 32671 27 2 10452
