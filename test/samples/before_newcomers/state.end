
3550648414 34457 66 2 5070
