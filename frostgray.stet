// Draws gray shapes on a panel whose pixels are only on or off.

pub module
