
345324991 1646 5 2 1428
