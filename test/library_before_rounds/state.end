
208957516 22468 36 2 5993
