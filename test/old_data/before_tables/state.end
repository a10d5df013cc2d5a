
2805219393 8733 10 2 4811
