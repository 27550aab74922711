
4039558883 9933 11 2 6549
