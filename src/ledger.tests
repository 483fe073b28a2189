import ./fixtures { facing_sun }
import ./shadow { Caster, Shadow }

fn Ledger.take_totals(edit self) -> Map<(Int, u32), Int> {
  var totals = Map<(Int, u32), Int>()
  @drain((seat, blame) => {
    for share in blame.shares { totals[(seat, share.neighbor)] = Int(share.points) }
  })

  totals
}

test "the totals are those of what was added since the last drain" (rounds: List<List<(u8, u16)>>) {
  var ledger = Ledger.new(70)
  for additions in rounds {
    var expected = Map<(Int, u32), Int>()
    for (choice, points) in additions {
      // Each addition goes to several neighbors, so that some totals have to make way.
      seat = [0, 63, 64, 69][choice % 4]
      for step in 0..choice % 23 {
        neighbor = u32(choice / 16 + step)
        ledger.add(seat, neighbor, points)
        if points > 0 { expected.get_or_insert((seat, neighbor), 0) += points }
      }
    }

    expect ledger.take_totals() == expected
  }
}

test "a total can outgrow 32 bits, and includes what was added directly" {
  var ledger = Ledger.new(1)
  for _ in 0..70_000 { ledger.add(0, 5, 65_000) }
  var samples = Samples.new(1)
  shadow =
    Shadow.cast(facing_sun(0.0, 0.0, 9.0), facing_sun(0.0, 0.0, 0.0)) else panic("it isn't edge-on")
  var casters = [Caster { index: 5, shadow }]
  samples.add_shadows(edit casters)
  ledger.add_samples(0, edit samples, 1)
  expect ledger.take_totals() == Map.of_pairs([((0, u32(5)), 70_000 * 65_000 + 1)])
}

test "a running total makes way before the largest addition can overflow it" {
  var ledger = Ledger.new(1)
  ledger.add(0, 5, (1 << 31) - 1)
  for _ in 0..40 { ledger.add(0, 5, 1 << 31) }
  expect ledger.take_totals() == Map.of_pairs([((0, u32(5)), (41 << 31) - 1)])
}
