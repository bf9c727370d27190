
2220466694 2529 9 2 2024
