5-ä‡­rA9û0t|}H­¡5ö€âTþHÜÌ­