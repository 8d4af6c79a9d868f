import ../test/support/helpers { grey, grey_image, random_image }
import ../test/support/model { plain_shrink }
import ./image { Image }

fn shrink(source: Image) -> Image {
  Image.filled_by(next_width(source.width), next_height(source.height), (x, y) => {
    shrunk_pixel(source.width, source.height, x, y, (across, down) => source.pixel(across, down))
  })
}

test "at an odd size, a pixel counts by how much of it is covered" {
  expect shrink(grey_image(5, 1, [0, 50, 100, 150, 250])) == grey_image(2, 1, [40, 180])
  expect shrink(grey_image(1, 3, [255, 90, 0])) == grey_image(1, 2, [200, 30])
}

test "a half goes to the even number" {
  expect shrink(grey_image(4, 1, [0, 41, 0, 255])) == grey_image(2, 1, [20, 128])
  expect shrink(grey_image(2, 4, [0, 1, 1, 0, 1, 2, 2, 1])) == grey_image(1, 2, [0, 2])
}

test "a pixel is the mean of what's under it, at every small size" {
  (width, height) = (each(1..=9), each(1..=9))
  source = random_image(width, height, u32(10 * width + height))
  expect shrink(source) == plain_shrink(source)
}

test "white stays white in the largest maps" {
  (width, height) = each((1 << 28, 1 << 28), (0xffff_ffff, 0xff_ffff), (1 << 24, 0xffff_ffff))
  (x, y) = (each(0, width / 2 - 1), each(0, height / 2 - 1))
  expect shrunk_pixel(width, height, x, y, (_, _) => grey(255)) == grey(255)
}
