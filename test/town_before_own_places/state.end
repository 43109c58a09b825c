
2920177759 11160 27 2 4767
