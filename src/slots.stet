// The slots of a hash table, each of which counts the items that were added to it.
//
// A slot holds the generation number plus its count. The whole table is emptied by advancing that
// number past every slot, so clearing it doesn't write to them.

pub type Slots { marks: List<u32> = [], generation: u32 = 0, used: u32 = 0 }
  // The next generation starts above every slot.
  claim @generation + @used <= u32.max_value()
  claim every mark in @marks { mark <= @generation + @used }

pub spec fn items_in(slots: [u32], slot: Int) -> Int { slots.count(other => other == slot) }

pub spec fn items_before(slots: [u32], slot: Int) -> Int { slots.count(other => other < slot) }

pub fn Slots.new() -> Slots { Slots {} }

// Forgets the earlier items, and adds one to each of these slots. It sets `ranks` to how many items
// were in the slot before each, and `starts` to how many there are in all the slots before each.
pub simd fn Slots.refill(edit self, slots: [u32], edit ranks: [u32], edit starts: [u32]) {
  require ranks.size == slots.size, starts.size % 16 == 0

  // Neither answer depends on what was in the table, or on the generation number.
  claim every item, slot in slots { ranks[item] == items_in(slots[..item], slot) }
  claim every slot, start in starts { start == items_before(slots, slot) }

  @clear(u32(slots.size))
  @marks.grow_to(starts.size, 0)
  edit marks = @marks[..starts.size]
  generation = @generation
  for item, slot in slots {
    invariant every other, mark in marks {
      max(mark, generation) == generation + items_in(slots[..item], other)
    }

    mark = max(marks[slot], generation)
    marks[slot] = mark +% 1
    ranks[item] = mark -% generation
  }

  // No sum wraps, since they add up to the number of items.
  var total: u32 = 0, at = 0
  while at + 16 <= starts.size {
    invariant at % 16 == 0 and total == items_before(slots, at)

    // The slots so far have their final starts.
    invariant every slot in 0..at { starts[slot] == items_before(slots, slot) }

    var counts = [u32(0); 16]
    for k in 0..16 { counts[k] = max(marks[at + k], generation) -% generation }
    prove every k in 0..16 {
      counts[k] == items_before(slots, at + k + 1) - items_before(slots, at + k)
    }

    sums = running_totals(counts)
    prove every k in 0..16 { sums[k] == items_before(slots, at + k + 1) - total }
    for k in 0..16 { starts[at + k] = total +% sums[k] -% counts[k] }
    total = total +% sums[15]
    at += 16
  }
}

inline fn running_totals(row: [u32; 16]) -> [u32; 16] {
  claim result[0] == row[0]
  claim every k in 1..16 { result[k] == result[k - 1] +% row[k] }

  add_shifted<8>(add_shifted<4>(add_shifted<2>(add_shifted<1>(row))))
}

inline fn add_shifted<by>(row: [u32; 16]) -> [u32; 16] {
  var sums = [u32(0); 16]
  for k in 0..16 {
    sums[k] = row[k] +% (if k >= by { row[k - by] } else { 0 })
  }

  sums
}

// Starts a generation that has room for this many items.
fn Slots.clear(edit self, items: u32) {
  claim @used == items
  claim every mark in @marks { mark <= @generation }

  @generation += @used
  @used = items
  if items > u32.max_value() - @generation {
    // The numbers are about to be used again, which would bring old slots back to life.
    @marks.fill(0)
    @generation = 0
  }
}
