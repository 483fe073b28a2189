// Adds up the blame of a tile's mirrors.
//
// Suns that are close together blame the same few neighbors. So each mirror has 16 running totals,
// which one vector instruction searches, and its whole list is only needed when one has to make
// way.
import masks
import ./blame { Blame, MirrorIndex }

// A total of 0 is free, whichever neighbor it last had.
type Recent { neighbors: [MirrorIndex; 16] = [0; 16], points: [u32; 16] = [0; 16] }

pub type Ledger {
  recent: List<Recent>,
  older: List<Blame>,

  // Which running total is the next to make way.
  turns: List<u8>,

  // It's 1 for each mirror that may have blame, and has a multiple of 64 items.
  touched: List<u8>,
}

pub fn Ledger.new(mirrors: Size) -> Ledger {
  Ledger {
    recent: List.filled(mirrors, Recent {}),
    older: List.filled_by(mirrors, _ => Blame.new()),
    turns: List.filled(mirrors, 0),
    touched: List.filled(mirrors.round_up(64), 0),
  }
}

pub inline fn Ledger.add(edit self, mirror: Int, neighbor: MirrorIndex, points: u16) {
  edit recent = @recent[mirror]
  @touched[mirror] = 1
  matches = masks.bitmask_x16(k => recent.neighbors[k] == neighbor)
  if matches != 0 {
    edit total = recent.points[matches.trailing_zeros()]
    if total < 1 << 31 {
      total += points
      return
    }
  }

  turn = @turns[mirror] % 16
  @turns[mirror] = turn + 1
  if recent.points[turn] > 0 {
    @older[mirror].add(recent.neighbors[turn], recent.points[turn])
  }

  (recent.neighbors[turn], recent.points[turn]) = (neighbor, points)
}

// Lets `change` add to a mirror's blame directly.
pub inline fn Ledger.edit_blame(edit self, mirror: Int, change: fn(edit Blame)) {
  @touched[mirror] = 1
  change(edit @older[mirror])
}

// Passes on the blame of each mirror that may have any, in order, and starts again from nothing.
pub inline fn Ledger.drain(edit self, visit: fn(Int, Blame)) {
  var whole = Blame.new()
  for first in 0..@touched.size by 64 {
    edit touched = @touched[first..first + 64]
    var mirrors = masks.bitmask_x64(k => touched[k] != 0)
    touched.fill(0)
    while mirrors != 0 {
      mirror = first + masks.first_set_bit(mirrors)
      mirrors = masks.clear_first_set_bit(mirrors)
      if not @older[mirror].shares.is_empty() { whole = replace(edit @older[mirror], Blame.new()) }

      edit recent = @recent[mirror]
      var totals = u64(masks.bitmask_x16(k => recent.points[k] != 0))
      while totals != 0 {
        lane = masks.first_set_bit(totals)
        totals = masks.clear_first_set_bit(totals)
        whole.add(recent.neighbors[lane], recent.points[lane])
      }

      recent.points = [0; 16]
      visit(mirror, whole)
      whole.clear()
    }
  }
}
