// Writes an animated PNG that loops for ever. The pixels are stored without compression.

import crc
import tiletex { Image }

const signature: [u8] = [0x89, 'P', 'N', 'G', '\r', '\n', 0x1a, '\n']

pub fn encode(frames: [Image], frames_per_second: u16) -> List<u8> {
  require frames.size > 0
  require frames.all(frame => frame.width == frames[0].width and frame.height == frames[0].height)

  size = numbers([frames[0].width, frames[0].height])
  var file = copy signature, sequence = 0
  add_chunk(edit file, "IHDR", size + [8, 2, 0, 0, 0])  // 8-bit RGB, not interlaced
  add_chunk(edit file, "acTL", numbers([frames.size, 0]))
  for number, frame in frames {
    // The frame goes at the top left, and replaces the one before it.
    var control = numbers([sequence]) + size + numbers([0, 0])
    for field in [1, frames_per_second, 0] { control.put_be16(field) }
    add_chunk(edit file, "fcTL", control)

    // The first frame is also what a viewer shows if it doesn't animate.
    stream = zlib_stored(scanlines(frame))
    if number == 0 {
      add_chunk(edit file, "IDAT", stream)
      sequence += 1
    } else {
      add_chunk(edit file, "fdAT", numbers([sequence + 1]) + stream)
      sequence += 2
    }
  }

  add_chunk(edit file, "IEND", [])
  file
}

fn numbers(values: [Int]) -> List<u8> {
  var bytes = List<u8>()
  for value in values { bytes.put_be32(u32(value)) }
  bytes
}

fn add_chunk(edit file: List<u8>, kind: Str, body: [u8]) {
  file.put_be32(u32(body.size))
  file.extend(kind)
  file.extend(body)
  file.put_be32(crc.crc32(crc.crc32(0, kind), body))
}

fn scanlines(frame: Image) -> List<u8> {
  var bytes = List<u8>()
  for row in frame.pixels.chunks(frame.width) {
    bytes.push(0)  // The row isn't filtered.
    for colour in row { bytes.extend([colour.red, colour.green, colour.blue]) }
  }

  bytes
}

fn zlib_stored(bytes: [u8]) -> List<u8> {
  var stream: List<u8> = [0x78, 0x01], left = bytes.size
  for piece in bytes.chunks(0xffff) {
    left -= piece.size
    stream.push(if left == 0 { 1 } else { 0 })
    stream.put_le16(u16(piece.size))
    stream.put_le16(~u16(piece.size))
    stream.extend(piece)
  }

  stream.put_be32(adler32(bytes))
  stream
}

fn adler32(bytes: [u8]) -> u32 {
  var low = 1, high = 0
  for byte in bytes {
    low = (low + byte) % 65_521
    high = (high + low) % 65_521
  }

  u32(high * 65_536 + low)
}
