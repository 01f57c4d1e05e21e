
880459204 2527 19 3 1805
