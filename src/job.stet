// Shares the tiles and suns among the cores, and prints the rows in order.
import cores
import io
import ./blame { Points }
import ./blocking { Blocking }
import ./field { Field, Seating, Tile }
import ./report { Endings, Losses, Rankings, Table }
import ./samples { PerSide }
import ./sightlines { Sightlines }
import ./survey { Survey }
import ./tracking { Sun, WeightedView }

// It prints a row for each seating. Blocked points are only counted if it has sightlines.
pub data Job {
  plant: Field,
  seatings: List<Seating>,
  table: Table,
  per_side: PerSide,
  sightlines: Sightlines?,
}

// Both of these return how many points were lost in all.
pub fn Job.print_totals(self, suns: [Sun]) -> Losses {
  @print_tables([none], tracking.views_of(suns), suns.size, 1)
}

pub fn Job.print_each_sun(self, suns: [Sun]) -> Losses {
  @print_tables(
    suns.map(sun => some(sun)),
    suns.map(sun => WeightedView.from(sun)),
    1,
    max(@plant.tiles.size.ceil_div(parts_per_sun), 1),
  )
}

// Each sun is shared among this many cores, so that few suns are under way at once.
const parts_per_sun = 4

// Prints every chosen mirror's row for each label, from the next `views_each` views. One label's
// rows are printed while the other cores go on to the next, a part of this many tiles at a time.
fn Job.print_tables(
  self,
  labels: [Sun?],
  views: [WeightedView],
  views_each: Size,
  part_size: Size,
) -> Losses {
  tiles = @plant.tiles.size
  parts = tiles.ceil_div(part_size)
  with Benches = Shelf {} {
    (printed, _) = cores.fold_stream(
      0,
      (edit next) => if next < labels.size * parts { replace(edit next, next + 1) } else { none },
      :in_order,
      Printed {},
      item => {
        first = item % parts * part_size
        @survey(first, min(first + part_size, tiles), views.chunk(item / parts, views_each))
      },
      (edit printed, take endings) => {
        printed.waiting.append(endings)
        if printed.waiting.size == tiles {
          printed.losses.add(@print_rows(labels[printed.labels], printed.waiting))
          printed.labels += 1
          printed.waiting.clear()
        }
      },
    )

    printed.losses
  }
}

data Printed { labels: Size = 0, losses: Losses = Losses {}, waiting: List<Endings> = [] }

// A core's scratch space. It goes back on the shelf after each part, so it's only made once.
data Bench { survey: Survey, blocking: Blocking?, rankings: Rankings }

type Shelf { spare: List<Bench> = [] }

fn Shelf.borrow(edit self) -> Bench? { @spare.pop() }

fn Shelf.put_back(edit self, take bench: Bench) { @spare.push(bench) }

locked port Benches = Shelf { borrow, put_back }

fn Job.new_bench(self) -> Bench {
  Bench {
    survey: Survey.new(@plant, @per_side),
    blocking: if @sightlines is none { none } else { some(Blocking.new(@plant, @per_side)) },
    rankings: Rankings.new(),
  }
}

fn Job.survey(self, first_tile: Size, end_tile: Size, views: [WeightedView]) -> List<Endings> {
  var bench = Benches.borrow() else @new_bench()
  samples = views.sum(sun => i128(sun.weight)) * @per_side.pow(2)
  var done = List<Endings>()
  for tile in @plant.tiles[first_tile..end_tile] {
    done.push(@survey_tile(tile, views, samples, edit bench))
  }

  Benches.put_back(bench)
  done
}

// Returns the endings of a tile's rows, for all of these suns together.
fn Job.survey_tile(
  self,
  tile: Tile,
  views: [WeightedView],
  samples: Points,
  edit bench: Bench,
) -> Endings {
  // Nothing is left for the next tile or sun.
  claim bench.survey.is_drained()
  claim if bench.blocking is some(blocking) { blocking.is_drained() }

  for sun in views { @add_sun(tile, sun, edit bench) }

  bench.survey.drain((seat, blame) => bench.rankings.add(seat, blame, @table.top))
  var endings = @table.take_endings(edit bench.rankings, tile.size, samples)
  if edit bench.blocking is some(blocking) {
    blocking.drain((seat, blame) => bench.rankings.add(seat, blame, @table.top))
    @table.add_blocking(edit endings, edit bench.rankings)
  }

  endings
}

// Shade comes first, since only the points that it leaves lit can be blocked.
fn Job.add_sun(self, tile: Tile, sun: WeightedView, edit bench: Bench) {
  if @sightlines is some(lines) and edit bench.blocking is some(blocking) {
    bench.survey.add_and_map_sun(@plant, tile, sun, edit blocking.shade)
    blocking.add_sun(@plant, lines, tile, sun)
  } else {
    bench.survey.add_sun(@plant, tile, sun)
  }
}

// Returns how many points were lost.
fn Job.print_rows(self, sun: Sun?, tiles: [Endings]) -> Losses {
  io.with_stdout(print => @table.print_rows(sun, @seatings, tiles, print))
  var losses = Losses {}
  for endings in tiles { losses.add(endings.losses) }
  losses
}
