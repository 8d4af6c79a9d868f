// Uncompressed pictures: what the encoder takes, and what a full decode returns.

pub data Colour { red: u8, green: u8, blue: u8 }

pub const black = Colour { red: 0, green: 0, blue: 0 }

pub fn Colour.new(red: u8, green: u8, blue: u8) -> Colour { Colour { red, green, blue } }

// A width or a height in pixels. The header has 32 bits for each.
pub type Side = Int where 1 <= it <= 0xffff_ffff
