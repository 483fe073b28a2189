// Shares the tiles and suns among the cores, and prints the rows in order.
import cores
import io
import ./blame { Points }
import ./field { Field }
import ./report { Endings, Rankings, Table }
import ./samples { PerSide }
import ./survey { Survey, WeightedView }
import ./tracking { Sun }

pub data Job { plant: Field, table: Table, per_side: PerSide }

// Both of these return how many points were shaded in all.
pub fn Job.print_totals(self, suns: [Sun]) -> Points {
  @print_tables([none], survey.views_of(suns), suns.size, 1)
}

pub fn Job.print_each_sun(self, suns: [Sun]) -> Points {
  @print_tables(
    suns.map(sun => some(sun)),
    suns.map(sun => WeightedView.from(sun)),
    1,
    max(@plant.tiles.size.ceil_div(parts_per_sun), 1),
  )
}

// Each sun is shared among this many cores, so that few suns are under way at once.
const parts_per_sun = 4

// Prints every mirror's row for each label, from the next `views_each` views. One label's rows are
// printed while the other cores go on to the next, a part of this many tiles at a time.
fn Job.print_tables(
  self,
  labels: [Sun?],
  views: [WeightedView],
  views_each: Size,
  part_size: Size,
) -> Points {
  tiles = @plant.tiles.size
  parts = tiles.ceil_div(part_size)
  with Benches = Shelf {} {
    (printed, _) = cores.fold_stream(
      0,
      (edit next) => if next < labels.size * parts { replace(edit next, next + 1) } else { none },
      :in_order,
      Printed {},
      item => {
        first = item % parts * part_size
        @survey(first, min(first + part_size, tiles), views.chunk(item / parts, views_each))
      },
      (edit printed, take endings) => {
        printed.waiting.append(endings)
        if printed.waiting.size == tiles {
          printed.shaded += @print_rows(labels[printed.labels], printed.waiting)
          printed.labels += 1
          printed.waiting.clear()
        }
      },
    )

    printed.shaded
  }
}

data Printed { labels: Size = 0, shaded: Points = 0, waiting: List<Endings> = [] }

// A core's scratch space. It goes back on the shelf after each part, so it's only made once.
data Bench { survey: Survey, rankings: Rankings }

type Shelf { spare: List<Bench> = [] }

fn Shelf.borrow(edit self) -> Bench? { @spare.pop() }

fn Shelf.put_back(edit self, take bench: Bench) { @spare.push(bench) }

locked port Benches = Shelf { borrow, put_back }

fn Job.survey(self, first_tile: Size, end_tile: Size, views: [WeightedView]) -> List<Endings> {
  var bench = Benches.borrow()
    else Bench { survey: Survey.new(@plant, @per_side), rankings: Rankings.new() }
  samples = views.sum(sun => i128(sun.weight)) * @per_side.pow(2)
  var done = List<Endings>()
  for tile in @plant.tiles[first_tile..end_tile] {
    bench.survey.run(
      @plant,
      tile,
      views,
      (_, _) => {},
      (mirror, blame) => bench.rankings.add(mirror, blame, @table.top),
    )
    done.push(@table.take_endings(edit bench.rankings, tile.size, samples))
  }

  Benches.put_back(bench)
  done
}

// Returns how many points were shaded.
fn Job.print_rows(self, sun: Sun?, tiles: [Endings]) -> Points {
  io.with_stdout(print => @table.print_rows(sun, @plant.places, @plant.tile_size, tiles, print))
  tiles.sum(endings => endings.losses.shaded)
}
