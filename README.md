# frostgray
Draws gray shapes on a black-and-white panel by cycling bit planes, and adjusts the cycle as cold slows the crystals.
