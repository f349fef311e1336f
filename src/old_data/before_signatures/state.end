
3424955503 13455 9 3 10226
