const ids: List<Text> = ["a", "b,c", "d"]

fn three_blames() -> List<Blame> {
  var blames = List.filled_by(3, _ => Blame.new())
  blames[0].add(2, 4)
  blames[0].add(1, 5)
  blames[1].add(2, 1)
  blames
}

fn table_of(names: [Text], top: Top) -> Table {
  var all = Pieces.new()
  for name in names { all.add(name) }
  Table.new(all, top)
}

// The mirrors are in tiles of two, in the opposite order.
fn Table.rows(self, samples: Points, blames: [Blame], sun: Sun?, blockers: [Blame] = []) -> Text {
  seatings = List.filled_by(blames.size, index => {
    place = u32(blames.size - 1 - index)
    Seating { index: u32(index), tile: place / 2, seat: place % 2 }
  })

  var rankings = Rankings.new(), tiles = List<Endings>(), out = List<u8>()
  for first in 0..blames.size by 2 {
    rankings.add_tile(first, blames, @top)
    var endings = @take_endings(edit rankings, 2, samples)
    if not blockers.is_empty() {
      rankings.add_tile(first, blockers, @top)
      @add_blocking(edit endings, edit rankings)
    }

    tiles.push(endings)
  }

  @print_rows(sun, seatings, tiles, bytes => out.extend(bytes))
  out.into_text() else panic("the report isn't UTF-8")
}

fn Rankings.add_tile(edit self, first: Int, blames: [Blame], top: Top) {
  for place in first..min(first + 2, blames.size) {
    blame = blames[blames.size - 1 - place]
    if not blame.shares.is_empty() { @add(place % 2, blame, top) }
  }
}

// The plain version writes each cell with the library.
fn plain_rows(names: [Text], top: Top, samples: Int, blames: [Blame], sun: Sun?) -> Text {
  sun_cells: List<Text> = if sun is some(one) { ["{one.azimuth}", "{one.elevation}"] } else { [] }
  var out = csv.Writer.for_programs(',', line_ending: :lf)
  for mirror, blame in blames {
    for cell in sun_cells { out.write_cell(cell) }
    out.write_cell(names[mirror])
    out.write_cell("{samples}")
    out.write_cell("{blame.total()}")

    worst = blame.worst(top)
    for share in worst {
      out.write_cell(names[share.neighbor])
      out.write_cell("{share.points}")
    }

    for _ in 2 * worst.size..2 * top { out.write_cell("") }
    out.end_row()
  }

  out.take_text()
}

test "the rows are the plain version's" (
  more_names: List<Text>,
  shares: List<(u8, u8, u16)>,
  sun: Sun?,
  top: u8,
  samples: u32,
) {
  awkward: List<Text> = [`\.`, "\u{feff}a", "b\"", "c\r", "d\n", "=é", "long".repeat(20)]
  names = more_names + awkward
  var blames = List.filled_by(names.size, _ => Blame.new())
  for (mirror, neighbor, points) in shares {
    blames[mirror % names.size].add(u32(neighbor % names.size), points)
  }

  expect table_of(names, top % 5).rows(samples, blames, sun)
    == plain_rows(names, top % 5, samples, blames, sun)
}

test "a report that's printed in several parts is whole" {
  names = List.filled_by(150, mirror => "m{mirror}")
  blames = List.filled_by(150, _ => Blame.new())
  expect table_of(names, 1000).rows(64, blames, none) == plain_rows(names, 1000, 64, blames, none)
}

test "every row has the header's columns" {
  table = table_of(ids, 2)
  expect table.header(false) == "id,samples,shaded,neighbor_1,points_1,neighbor_2,points_2\n"
  expect table.rows(16, three_blames(), none)
    == "a,16,9,\"b,c\",5,d,4\n\"b,c\",16,1,d,1,,\nd,16,0,,,,\n"
}

test "the shaded count includes neighbors that aren't listed" {
  table = table_of(ids, 0)
  expect table.header(true) == "azimuth,elevation,id,samples,shaded\n"
  expect table.rows(16, three_blames(), Sun { azimuth: 90.0, elevation: 7.5 })
    == "90,7.5,a,16,9\n90,7.5,\"b,c\",16,1\n90,7.5,d,16,0\n"
}

test "blockers are ranked by themselves, after the columns for shade" {
  table = table_of(ids, 2)
  expect table.header(false, has_blocking: true)
    == "id,samples,shaded,neighbor_1,points_1,neighbor_2,points_2,blocked,blocker_1,blocked_1,blocker_2,blocked_2\n"

  var blockers = List.filled_by(3, _ => Blame.new())
  for (mirror, blocker, points) in [(0, 1, 2), (0, 2, 3), (2, 1, 6), (2, 0, 6)] {
    blockers[mirror].add(u32(blocker), points)
  }

  expect table.rows(16, three_blames(), none, blockers).lines()
    == [`a,16,9,"b,c",5,d,4,5,d,3,"b,c",2`, `"b,c",16,1,d,1,,,0,,,,`, `d,16,0,,,,,12,a,6,"b,c",6`]

  unlisted = table_of(ids, 0)
  expect unlisted.header(true, has_blocking: true)
    == "azimuth,elevation,id,samples,shaded,blocked\n"
  expect unlisted.rows(16, three_blames(), none, blockers)
    == "a,16,9,5\n\"b,c\",16,1,0\nd,16,0,12\n"
}

fn suns_of(weights: [tracking.Weight]) -> List<Sun> {
  weights.map(weight => Sun { azimuth: 180.0, elevation: 30.0, weight })
}

test "the summary's total can outgrow 64 bits" {
  suns = suns_of([100_000; 2000])
  scope = Scope { mirrors: 50_000, suns, samples_each: 1_000_000 }
  huge: Points = 9_500_000_000_000_000_000
  expect summary(scope, Losses { shaded: huge })
    .ends_with("9500000000000000000 of 10000000000000000000 points shaded (95.000%)")
  expect summary(Scope { ..scope, has_blocking: true }, Losses { shaded: 1, blocked: huge })
    .ends_with("9500000000000000000 blocked (95.000%), 9500000000000000001 lost (95.000%)")
}

test "each of the summary's percentages is rounded by itself" {
  suns = suns_of([1])
  scope = Scope { mirrors: 3, suns, samples_each: 1, has_blocking: true }
  expect summary(scope, Losses { shaded: 1, blocked: 1 })
    == "3 mirrors, 1 sun: 1 of 3 points shaded (33.333%), 1 blocked (33.333%), 2 lost (66.667%)"
}

fn summary_of(mirrors: Size, suns: [Sun], shaded: Points, has_blocking: Bool) -> Text {
  summary(Scope { mirrors, suns, samples_each: 16, has_blocking }, Losses { shaded })
}

test summary_of {
  3, suns_of([2, 5]), 84, false => "3 mirrors, 2 suns: 84 of 336 points shaded (25.000%)"
  3, suns_of([1]), 10, false    => "3 mirrors, 1 sun: 10 of 48 points shaded (20.833%)"
  1, suns_of([]), 0, false      => "1 mirror, 0 suns: no points to test"
  1, suns_of([]), 0, true       => "1 mirror, 0 suns: no points to test"
}

test "the summary of a choice has just its points, and the noun goes with the whole field" {
  (one_sun, two_suns) = (suns_of([1]), suns_of([2, 3]))
  large = Scope { mirrors: 50_000, choice_size: 1200, suns: two_suns, samples_each: 4 }
  expect summary(Scope { ..large, has_blocking: true }, Losses { shaded: 6000, blocked: 240 })
    == "1,200 of 50,000 mirrors, 2 suns: 6000 of 24000 points shaded (25.000%), 240 blocked (1.000%), 6240 lost (26.000%)"

  small = Scope { mirrors: 6, choice_size: 1, suns: one_sun, samples_each: 4 }
  expect summary(small, Losses { shaded: 1 })
    == "1 of 6 mirrors, 1 sun: 1 of 4 points shaded (25.000%)"
  expect summary(Scope { ..small, mirrors: 1, choice_size: 0, has_blocking: true }, Losses {})
    == "0 of 1 mirror, 1 sun: no points to test"
}

test "totals that outgrow 64 bits are added, ranked and written exactly" {
  huge: Points = 10_000_000_000_000_000_000
  var blames = three_blames()
  for _ in 0..2 {
    blames[0].add(1, huge)
    blames[0].add(2, huge + 1)
  }

  expect table_of(ids, 1).rows(5 * huge, blames, none).lines()[0]
    == "a,50000000000000000000,40000000000000000011,d,20000000000000000006"
}
