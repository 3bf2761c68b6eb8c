
1293704656 14083 22 2 5500
