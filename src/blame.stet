// Counts a mirror's shaded points by the neighbor that's to blame for them.

// A mirror's position in the input.
pub type MirrorIndex = u32

// A total of points. One weighted sun can add 10^11 to a mirror's, so an Int would be too small.
pub type Points = i128 where it >= 0

pub data Share { neighbor: MirrorIndex, points: Points }

// A mirror has few neighbors, so a short list is quicker than a Map.
pub type Blame { pub readonly shares: List<Share> = [] }
  // No neighbor has two shares.
  claim every later in 0..@shares.size {
    every earlier in 0..later { @shares[earlier].neighbor != @shares[later].neighbor }
  }

pub spec fn points_of(shares: [Share], neighbor: MirrorIndex) -> Int {
  shares.sum(share => if share.neighbor == neighbor { share.points } else { 0 })
}

pub spec fn total_points(shares: [Share]) -> Int { shares.sum(share => share.points) }

pub fn Blame.new() -> Blame { Blame {} }

pub fn Blame.clear(edit self) {
  claim @shares.is_empty()

  @shares.clear()
}

pub fn Blame.total(self) -> Points {
  claim result == total_points(@shares)

  @shares.sum(share => share.points)
}

pub fn Blame.add(edit self, neighbor: MirrorIndex, points: Points) {
  claim total_points(@shares) == total_points(old @shares) + points
  claim every other: MirrorIndex {
    points_of(@shares, other)
      == points_of(old @shares, other) + if other == neighbor { points } else { 0 }
  }

  if @shares.find_where(share => share.neighbor == neighbor) is some(at) {
    @shares[at].points += points
  } else {
    @shares.push(Share { neighbor, points })
  }
}

// Returns up to `count` shares, largest first. Ties go to the neighbor that's listed first.
pub fn Blame.worst(self, count: Size) -> List<Share> {
  claim result.size == min(count, @shares.size)
  claim every share in result { @shares.has(share) }
  claim every at in 1..result.size { outranks(result[at - 1], result[at]) }

  // Nobody who is left out is more to blame than somebody who is listed.
  claim every share in @shares {
    result.has(share) or every listed in result { outranks(listed, share) }
  }

  var ranked = @shares.sorted_by(share => (-share.points, share.neighbor))
  ranked.truncate(count)
  ranked
}

spec fn outranks(a: Share, b: Share) -> Bool {
  a.points > b.points or (a.points == b.points and a.neighbor < b.neighbor)
}
