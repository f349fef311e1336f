
1202411379 10917 8 4 9435
