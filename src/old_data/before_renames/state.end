
946369995 8061 11 2 5426
