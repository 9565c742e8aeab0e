
503553666 3147 10 2 2356
