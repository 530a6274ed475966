
3961528235 10988 19 2 5194
