import random
import tiletex { Colour }

// The map's western half is red, and its eastern half is blue.
fn two_halves() -> List<u8> {
  tiletex.encode_by(16, 8, (x, _) => if x < 8 { Colour(255, 0, 0) } else { Colour(0, 0, 255) })
}

test "the globe turns to the east, and is back where it began after a whole turn" {
  stored = two_halves()
  map = tiletex.open(stored)
  early = render(map, 16, 0.25)
  late = render(map, 16, 0.75)
  expect early.pixel(8, 7).blue > 200 and early.pixel(8, 7).red < 50
  expect late.pixel(8, 7).red > 200 and late.pixel(8, 7).blue < 50
  expect render(map, 16, 1.25) == early
}

const side = 64

// Black and white specks, of which about two fit in a pixel at the globe's middle, as in main.stet.
fn specks(with_levels: Bool) -> List<u8> {
  var rng = random.new(1)
  colours = [Colour(0, 0, 0), Colour(255, 255, 255)]
  tiletex.encode(Image.filled_by(320, 160, (_, _) => colours[rng.below(2)]), with_levels)
}

// How much a slight turn changes the pixels that lie between two distances from the globe's centre.
fn change(map: Texture, inner: F32, outer: F32) -> Int {
  (before, after) = (render(map, side, 0.0), render(map, side, 0.003))
  var total = 0
  for at, colour in before.pixels {
    place = vec2(F32(at % side) + 0.5, F32(at / side) + 0.5) * (2.9 / F32(side))
    if inner <= (place - vec2(1.45, 1.25)).length() < outer {
      total += (Int(colour.green) - after.pixels[at].green).abs()
    }
  }

  total
}

test "levels calm the rim, and leave the detail in the middle" {
  (plain, levelled) = (specks(false), specks(true))
  (one, all) = (tiletex.open(plain), tiletex.open(levelled))
  expect 2 * change(all, 0.9, 1.0) < change(one, 0.9, 1.0)
  expect 4 * change(all, 0, 0.3) > 3 * change(one, 0, 0.3)
}
