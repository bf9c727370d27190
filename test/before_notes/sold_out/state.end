
3809164918 2511 8 2 2023
