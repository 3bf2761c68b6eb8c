
4156524534 11251 16 2 5217
