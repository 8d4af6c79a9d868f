// Invents a planet, compresses its map, and saves an animation of it turning on a desk.

import cli
import io
import tiletex
import ./apng
import ./planet
import ./scene

const map_width = 2048
const map_height = 1024
const picture_side = 400
const frame_count = 72
const frames_per_second = 15

// Invents a planet, and saves it turning as globe.png, which a web browser will play.
data Options {
  seed: u16 = 1,  // which planet to invent
}

Options is cli.Cli { seed as "--seed N" }

fn main() -> u8 {
  options = cli.read<Options>("globe") catch e { return cli.report(e) }

  // The planet is compressed as it's invented, so its map is never held at full size.
  stored = tiletex.encode_by(map_width, map_height, (x, y) => {
    planet.colour_at(options.seed, (F64(x) + 0.5) / map_width, (F64(y) + 0.5) / map_height)
  }, with_levels: true)

  map = tiletex.open(stored)
  Console.print(
    "The map has {map.width} by {map.height} pixels and {map.level_count} levels, in {stored.size.with_commas()} bytes."
  )

  frames = List.filled_by(frame_count, n => scene.render(map, picture_side, F64(n) / frame_count))
  io.save("globe.png", apng.encode(frames, frames_per_second))
  Console.print("Saved {frames.size} frames as globe.png.")
  0
}
