
3350278229 8884 10 2 4979
