// Grows the lists that have an item for each mirror in a scene.
//
// A low sun's scene can be ten times a high one's. A list that moves leaves memory behind that the
// process keeps, while spare capacity costs nothing until it's used, so each starts with plenty.
const plenty = 20_000

pub inline fn grow<T: Plain>(edit list: List<T>, size: Size, item: T) {
  if list.is_empty() and size > 256 { list.reserve(plenty) }
  list.grow_to(size, item)
}

pub inline fn grown<T: Plain>(take list: List<T>, size: Size, item: T) -> List<T> {
  var longer = list
  grow(edit longer, size, item)
  longer
}
