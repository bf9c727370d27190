
2769738142 2005 6 2 1721
