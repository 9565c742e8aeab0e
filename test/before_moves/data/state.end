
409606380 3381 11 2 2231
