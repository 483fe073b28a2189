test "pieces of any size are copied whole" (sizes: List<u8>, number: u16) {
  var pieces = Pieces.new(), out = Buffer.new(), expected = List<u8>()
  texts = sizes.map(size => List.filled_by(size % 70, at => u8.wrap(size + at)))
  for text in texts { pieces.add(text) }
  for at, text in reverse texts {
    expect pieces.at(at) == text
    out.add_piece(pieces, at)
    out.add_number(number % 1100)
    out.push(',')
    expected.extend(concat([text, "{number % 1100},"]))
  }

  expect out.contents() == expected
}
