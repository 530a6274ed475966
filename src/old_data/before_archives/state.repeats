и.ј.fR,s$ћд„–A¦Wёь^Ё4чhълТЧcхdу