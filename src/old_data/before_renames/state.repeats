2Ыє†кЌУNP­Bsі‹mHХ‡ћ`ЩЭ¶1ИѓONMфи