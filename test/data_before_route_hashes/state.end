
2100128644 1465 5 2 1298
