
2433168274 11958 20 2 8757
