half a letter