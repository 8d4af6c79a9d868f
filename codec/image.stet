// Uncompressed pictures: what the encoder takes, and what a full decode returns.

pub data Colour { red: u8, green: u8, blue: u8 }

pub const black = Colour { red: 0, green: 0, blue: 0 }

pub fn Colour.new(red: u8, green: u8, blue: u8) -> Colour { Colour { red, green, blue } }

// A width or a height in pixels. The header has 32 bits for each.
pub type Side = Int where 1 <= it <= 0xffff_ffff

// No list can be longer.
pub const max_pixels = 1 << 56

// The pixels go row by row, from the top left.
pub data Image { width: Side, height: Side, pixels: List<Colour> }
  where pixels.size == width * height

pub fn Image.filled_by(width: Side, height: Side, colour_at: fn(Int, Int) -> Colour) -> Image {
  require width * height <= max_pixels

  pixels = List.filled_by(width * height, at => colour_at(at % width, at / width))
  Image { width, height, pixels }
}

pub inline fn Image.pixel(self, x: Int, y: Int) -> Colour {
  require 0 <= x < @width, 0 <= y < @height

  @pixels[y * @width + x]
}
