
406959330 12177 20 2 8888
