
4131598989 20805 35 2 5480
