
3158762042 8718 22 2 4766
