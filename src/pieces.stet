// Many short pieces of text in one buffer, from which they can be copied quickly.

// A piece of up to this many bytes is copied with one fixed move, so buffers have this much spare.
const quick_size = 64

// The bytes of a buffer that's being filled.
pub type Buffer { bytes: List<u8> = [], pub readonly size: Size = 0 }

pub fn Buffer.with_capacity(bytes: Size) -> Buffer {
  var buffer = Buffer {}
  buffer.bytes.reserve(bytes)
  buffer
}

pub inline fn Buffer.contents(self) -> [u8] { @bytes[..@size] }

pub fn Buffer.clear(edit self) { @size = 0 }

inline fn Buffer.make_room(edit self, more: Size) {
  if @size + more + quick_size > @bytes.size { @grow(more) }
}

fn Buffer.grow(edit self, more: Size) { @bytes.grow_to(@size + more + 4096, 0) }

pub inline fn Buffer.push(edit self, byte: u8) {
  @make_room(1)
  @bytes[@size] = byte
  @size += 1
}

pub fn Buffer.add(edit self, bytes: [u8]) {
  @make_room(bytes.size)
  @bytes[@size..][..bytes.size].copy_from(bytes)
  @size += bytes.size
}

pub inline fn Buffer.add_piece(edit self, piece: Piece) {
  @make_room(piece.size)
  if piece.size <= quick_size {
    @bytes[@size..@size + quick_size].copy_from(piece.padded())
  } else {
    @bytes[@size..@size + piece.size].copy_from(piece.bytes())
  }

  @size += piece.size
}

// This is quicker than adding them one by one, if the first two are at most half of `quick_size`.
pub inline fn Buffer.add_three(edit self, a: Piece, b: Piece, c: Piece) {
  half = quick_size / 2
  if a.size <= half
      and b.size <= half
      and c.size <= quick_size
      and @size + 3 * quick_size <= @bytes.size {
    edit to = @bytes[@size..@size + 2 * quick_size]
    to[..half].copy_from(a.padded()[..half])
    to[a.size..a.size + half].copy_from(b.padded()[..half])
    to[a.size + b.size..a.size + b.size + quick_size].copy_from(c.padded())
    @size += a.size + b.size + c.size
  } else {
    for piece in [a, b, c] { @add(piece.bytes()) }
  }
}

pub inline fn Buffer.add_number(edit self, number: i128) {
  if number >= 1000 { return @add("{number}") }
  @make_room(4)
  digits = small_numbers[Int(number)]
  @bytes.store_le32(@size, digits)
  @size += digits >> 24
}

// Each has a number's digits in its low bytes, and how many there are in the highest.
const small_numbers: List<u32> = List.filled_by(1000, number => {
  text = "{number}"
  var digits = u32(text.size) << 24
  for at, digit in text.bytes { digits |= u32(digit) << (8 * at) }
  digits
})

// Whatever is added to `text` becomes part of the next piece.
pub type Pieces { pub text: Buffer = Buffer {}, starts: List<Size> = [0] }

pub fn Pieces.new() -> Pieces { Pieces {} }

pub inline fn Pieces.count(self) -> Size { @starts.size - 1 }

pub inline fn Pieces.end_piece(edit self) {
  @text.make_room(0)
  @starts.push(@text.size)
}

pub fn Pieces.add(edit self, piece: [u8]) {
  @text.add(piece)
  @end_piece()
}

pub inline fn Pieces.at(self, number: Int) -> Piece {
  start = @starts[number]
  Piece { buffer: @text.bytes, start, size: @starts[number + 1] - start }
}

pub type Piece { buffer: [u8], start: Size, size: Size }

pub inline fn Piece.bytes(self) -> [u8] { @buffer[@start..@start + @size] }

inline fn Piece.padded(self) -> [u8] { @buffer[@start..@start + quick_size] }

pub inline fn Piece.last(self, size: Size) -> Piece {
  require size <= @size

  Piece { buffer: @buffer, start: @start + @size - size, size }
}

pub inline fn Piece.without_last_byte(self) -> Piece { Piece { ..self, size: @size - 1 } }

pub fn Pieces.reserve(edit self, count: Size, bytes: Size) {
  @starts.reserve(count)
  @text.bytes.reserve(bytes)
}

pub fn Pieces.clear(edit self) {
  @text.clear()
  @starts.truncate(1)
}

// A copy that takes no more memory than it needs.
pub fn Pieces.trimmed(self) -> Pieces {
  text = Buffer { bytes: copy @text.bytes.first_items(@text.size + quick_size), size: @text.size }
  Pieces { text, starts: copy @starts[..] }
}

pub inline fn Pieces.prefetch(self, number: Int) { @text.bytes.prefetch(@starts[number]) }

pub fn Pieces.prefetch_all(self) {
  prefetch_all(@text.bytes, 1)
  prefetch_all(@starts, 8)
}

pub fn prefetch_all<T: Plain>(items: [T], item_bytes: Size) {
  for at in 0..items.size by 64 / item_bytes { items.prefetch(at) }
}
