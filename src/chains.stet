// The slots of a hash table, each of which leads to a chain of the items that were added to it.
//
// A slot counts only if it was written in the current generation, so the whole table is emptied by
// adding 1 to that number.

// A link is an entry's position plus 1, or 0 at the end of a chain.
pub type Link = u32
pub const end_of_chain: Link = 0

// No generation has the number 0, so a slot that has it is empty.
type Slot { generation: u32 = 0, newest: Link = end_of_chain }

pub data Entry<T: Plain> { item: T, older: Link, slot: ProofOnly<Int> }

pub type Chains<T: Plain> {
  pub readonly slots: List<Slot>,
  pub readonly entries: List<Entry<T>>,
  generation: u32,
}
  claim @generation >= 1 and every slot in @slots { slot.generation <= @generation }

  // A slot of this generation leads to one of this generation's entries.
  claim every slot in @slots {
    if slot.generation == @generation { slot.newest <= @entries.size }
  }

  // A chain starts at its slot's newest entry, and skips none of the older ones.
  claim every at, entry in @entries {
    0 <= entry.slot < @slots.size
      and @slots[entry.slot].generation == @generation
      and at < @slots[entry.slot].newest
      and entry.older <= at
  }
  claim every later in 0..@entries.size {
    every earlier in 0..later {
      if @entries[earlier].slot == @entries[later].slot { earlier < @entries[later].older }
    }
  }
  claim every index, slot in @slots {
    if slot.generation == @generation {
      @entries.get(slot.newest - 1) is some(entry) and entry.slot == index
    }
  }
  claim every entry in @entries {
    entry.older == end_of_chain
      or (@entries.get(entry.older - 1) is some(older) and older.slot == entry.slot)
  }

pub fn Chains.new<T: Plain>(slot_count: Size) -> Chains<T> {
  claim result.slots.size == slot_count and result.entries.is_empty()

  Chains { slots: List.filled(slot_count, Slot {}), entries: [], generation: 1 }
}

pub fn Chains.clear(edit self) {
  claim @entries.is_empty() and @slots.size == old @slots.size

  @entries.clear()
  if @generation == u32.max_value() {
    // The numbers are about to be used again, which would bring old slots back to life.
    @slots.fill(Slot {})
    @generation = 0
  }

  @generation += 1
}

pub inline fn Chains.add(edit self, slot: Int, item: T) {
  require 0 <= slot < @slots.size
  claim @slots.size == old @slots.size
  claim @entries.size == old @entries.size + 1
  claim every at in 0..old @entries.size { identical(@entries[at], (old @entries)[at]) }
  claim identical(@entries[old @entries.size].item, item)
    and @entries[old @entries.size].slot == slot

  older = @newest_in(slot)
  @entries.push(Entry { item, older, slot: proof_only(slot) })
  @slots[slot] = Slot { generation: @generation, newest: u32(@entries.size) }
}

pub inline fn Chains.newest_in(self, slot: Int) -> Link {
  require 0 <= slot < @slots.size

  if @slots[slot].generation == @generation { @slots[slot].newest } else { end_of_chain }
}
