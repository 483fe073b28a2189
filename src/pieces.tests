test "pieces of any size are copied whole" (sizes: List<u8>, number: u16) {
  var pieces = Pieces.new(), out = Buffer.with_capacity(100), expected = List<u8>()
  texts = sizes.map(size => List.filled_by(size % 140, at => u8.wrap(size + at)))
  for text in texts { pieces.add(text) }
  for at, text in reverse texts {
    expect pieces.at(at).bytes() == text
    out.add_piece(pieces.at(at))
    out.add_number(number % 1100)
    out.push(',')
    out.add_three(pieces.at(0), pieces.at(at / 2), pieces.at(at).last(text.size / 2))
    expected.extend(concat([
      text,
      "{number % 1100},",
      texts[0],
      texts[at / 2],
      text.last_items(text.size / 2),
    ]))
  }

  expect out.contents() == expected
}
