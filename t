hi