
1370575337 11579 12 2 4910
