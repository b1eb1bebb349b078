test "each color has a bit for each cell" {
  var position = Position<2, 2> {}
  for cell in [0, 63, 64] { position.add(0, cell) }
  position.add(1, 127)
  position.add(1, 127)
  position.remove(0, 0)
  position.remove(1, 63)
  expect position.bits == [[1 << 63, 1], [0, 1 << 63]]
  expect position.has(0, 64) and not position.has(1, 64) and not position.has(0, 0)
}
