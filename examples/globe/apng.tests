import tiletex { Colour }

test "a stored stream is what zlib writes at level 0" {
  expect zlib_stored("abc") == [0x78, 1, 1, 3, 0, 0xfc, 0xff, 'a', 'b', 'c', 0x02, 0x4d, 0x01, 0x27]
}

test "an animation's chunks come in order, and are numbered without a gap" {
  frame = Image.filled_by(3, 2, (_, _) => Colour(1, 2, 3))
  file = encode([frame, frame], 20)
  var at = signature.size, kinds = "", sequence = List<u32>()
  while at < file.size {
    kind = file[at + 4..at + 8].utf8_lossy()
    kinds.add("{kind} ")
    if kind.starts_with("f") { sequence.push(file.load_be32(at + 8)) }
    at += 12 + Int(file.load_be32(at))
  }

  expect kinds == "IHDR acTL fcTL IDAT fcTL fdAT IEND " and sequence == [0, 1, 2]
  expect file.load_be32(file.size - 4) == 0xae42_6082
}
