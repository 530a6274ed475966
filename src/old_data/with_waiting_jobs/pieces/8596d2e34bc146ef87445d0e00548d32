spam