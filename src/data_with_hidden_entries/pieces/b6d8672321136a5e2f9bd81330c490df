hello