
2884339456 27070 46 2 6043
