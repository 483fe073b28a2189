// Many short pieces of text in one buffer, from which they can be copied quickly.

import hint

// A piece of up to this many bytes is copied with one fixed move, so buffers have this much spare.
const quick_size = 32

// The bytes of a buffer that's being filled.
pub type Buffer { bytes: List<u8> = [], pub readonly size: Size = 0 }

pub fn Buffer.new() -> Buffer { Buffer {} }

pub inline fn Buffer.contents(self) -> [u8] { @bytes[..@size] }

pub fn Buffer.clear(edit self) { @size = 0 }

inline fn Buffer.make_room(edit self, more: Size) {
  if @size + more + quick_size > @bytes.size { @grow(more) }
}

fn Buffer.grow(edit self, more: Size) {
  hint.no_inline()
  @bytes.grow_to(@size + @size / 2 + more + 2 * quick_size, 0)
}

pub inline fn Buffer.push(edit self, byte: u8) {
  @make_room(1)
  @bytes[@size] = byte
  @size += 1
}

pub fn Buffer.add(edit self, bytes: [u8]) {
  @make_room(bytes.size)
  @bytes[@size..][..bytes.size].copy_from(bytes)
  @size += bytes.size
}

pub inline fn Buffer.add_piece(edit self, pieces: Pieces, number: Int) {
  start = pieces.starts[number]
  size = pieces.starts[number + 1] - start
  @make_room(size)
  edit to = @bytes[@size..]
  from = pieces.text.bytes[start..]
  if size <= quick_size {
    to[..quick_size].copy_from(from[..quick_size])
  } else if size <= 2 * quick_size {
    to[..2 * quick_size].copy_from(from[..2 * quick_size])
  } else {
    to[..size].copy_from(from[..size])
  }

  @size += size
}

pub inline fn Buffer.add_number(edit self, number: Size) {
  if number >= 1000 { return @add("{number}") }
  @make_room(4)
  digits = small_numbers[number]
  @bytes.store_le32(@size, digits)
  @size += digits >> 24
}

// Each has a number's digits in its low bytes, and how many there are in the highest.
const small_numbers: List<u32> = List.filled_by(1000, number => {
  text = "{number}"
  var digits = u32(text.size) << 24
  for at, digit in text.bytes { digits |= u32(digit) << (8 * at) }
  digits
})

// Whatever is added to `text` becomes part of the next piece.
pub type Pieces { pub text: Buffer = Buffer {}, starts: List<Size> = [0] }

pub fn Pieces.new() -> Pieces { Pieces {} }

pub inline fn Pieces.count(self) -> Size { @starts.size - 1 }

pub inline fn Pieces.end_piece(edit self) {
  @text.make_room(0)
  @starts.push(@text.size)
}

pub fn Pieces.add(edit self, piece: [u8]) {
  @text.add(piece)
  @end_piece()
}

pub inline fn Pieces.at(self, number: Int) -> [u8] {
  @text.bytes[@starts[number]..@starts[number + 1]]
}
