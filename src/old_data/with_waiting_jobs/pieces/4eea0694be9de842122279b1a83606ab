an EVIL plan