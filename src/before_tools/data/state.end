
3152591145 6327 13 2 3946
