// Counts a mirror's shaded points by the neighbor that's to blame for them.

// A mirror's position in the field's list.
pub type MirrorIndex = u32

pub data Share { neighbor: MirrorIndex, points: Size }

// A mirror has few neighbors, so a short list is quicker than a Map.
pub type Blame { pub readonly shares: List<Share> = [] }

pub fn Blame.new() -> Blame { Blame {} }

pub fn Blame.shaded_points(self) -> Int { @shares.sum(share => share.points) }

pub fn Blame.add(edit self, neighbor: MirrorIndex, points: Size) {
  if @shares.find_where(share => share.neighbor == neighbor) is some(at) {
    @shares[at].points += points
  } else {
    @shares.push(Share { neighbor, points })
  }
}

// Returns up to `count` shares, largest first. Ties go to the neighbor that's listed first.
pub fn Blame.worst(self, count: Size) -> List<Share> {
  var ranked = @shares.sorted_by(share => (-share.points, share.neighbor))
  ranked.truncate(count)
  ranked
}
