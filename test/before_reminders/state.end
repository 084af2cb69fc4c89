
1260764725 13319 18 2 5256
