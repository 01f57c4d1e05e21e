
3568483198 2395 6 5 2076
