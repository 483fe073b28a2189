// The slots of a hash table, each of which counts the items that were added to it.
//
// A slot holds the generation number plus its count. The whole table is emptied by advancing that
// number past every slot, so clearing it doesn't write to them.

pub type Slots { marks: List<u32> = [], generation: u32 = 0, used: u32 = 0 }

pub fn Slots.new() -> Slots { Slots {} }

// Forgets the earlier items, and adds one to each of these slots. It sets `ranks` to how many items
// were in the slot before each, and `starts` to how many there are in all the slots before each.
pub simd fn Slots.refill(edit self, slots: [u32], edit ranks: [u32], edit starts: [u32]) {
  require ranks.size == slots.size, starts.size % 16 == 0

  @clear(u32(slots.size))
  @marks.grow_to(starts.size, 0)
  edit marks = @marks[..starts.size]
  generation = @generation
  for item, slot in slots {
    mark = max(marks[slot], generation)
    marks[slot] = mark +% 1
    ranks[item] = mark -% generation
  }

  // No sum wraps, since they add up to the number of items.
  var total: u32 = 0, at = 0
  while at + 16 <= starts.size {
    var counts = [u32(0); 16]
    for k in 0..16 { counts[k] = max(marks[at + k], generation) -% generation }
    sums = add_shifted<8>(add_shifted<4>(add_shifted<2>(add_shifted<1>(counts))))
    for k in 0..16 { starts[at + k] = total +% sums[k] -% counts[k] }
    total = total +% sums[15]
    at += 16
  }
}

inline fn add_shifted<by>(row: [u32; 16]) -> [u32; 16] {
  var sums = [u32(0); 16]
  for k in 0..16 {
    sums[k] = row[k] +% (if k >= by { row[k - by] } else { 0 })
  }

  sums
}

// Starts a generation that has room for this many items.
fn Slots.clear(edit self, items: u32) {
  @generation += @used
  @used = items
  if items > u32.max_value() - @generation {
    // The numbers are about to be used again, which would bring old slots back to life.
    @marks.fill(0)
    @generation = 0
  }
}
