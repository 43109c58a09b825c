
1421523491 29858 56 2 4981
