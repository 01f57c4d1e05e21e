
648554688 1891 6 2 1630
