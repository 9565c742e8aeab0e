
3881331216 4305 21 2 1911
