// shadows MIRRORS SUNS --tower X,Y,Z --width METERS --height METERS
//
// Prints a row for each mirror on standard output, and the whole field's total on standard error.
import cli
import cores
import io
import parallel
import system
import ./field { Field, Tile }
import ./input { BadInput, Layout, Point }
import ./report { Endings, Table, Top }
import ./samples { PerSide }
import ./survey { Survey }
import ./tracking { Shape, Side, Sun, View }

// Finds which solar mirrors shade one another. Lengths are in meters, with x east, y north, z up.
data Options {
  mirrors: cli.File,     // a CSV file with the columns id, x, y and z, for each mirror's center
  suns: cli.File,        // a CSV file with the columns azimuth and elevation, in degrees
  tower: Point,          // the point on the tower that the mirrors aim at
  width: Side,           // the length of a mirror's level edge
  height: Side,          // the length of its other edge
  samples: PerSide = 8,  // test N by N points on each mirror
  top: Top = 3,          // list the N neighbors that are most to blame
  each_sun: Bool,        // report each sun direction by itself, in place of the totals
}

Options is cli.Cli {
  mirrors as "MIRRORS",
  suns as "SUNS",
  tower as "--tower X,Y,Z",
  width as "--width METERS",
  height as "--height METERS"
}

fn main() -> u8 {
  options = cli.read<Options>("shadows") catch e { return cli.report(e) }

  // Both files are read in full first, so bad input never leaves half a report.
  layout = input.read_layout(io.read_text(options.mirrors.path()), options.tower) catch e {
    return match e {
      BadInput(problem) => refuse("{options.mirrors.text()}: {problem.message}")
      io.Error(problem) => refuse(problem.unquoted())
    }
  }

  suns = input.read_suns(io.read_text(options.suns.path())) catch e {
    return match e {
      BadInput(problem) => refuse("{options.suns.text()}: {problem.message}")
      io.Error(problem) => refuse(problem.unquoted())
    }
  }

  mirrors = layout.ids.size
  shaded = print_report(layout, suns, options) catch e {
    return io.report(3, "shadows: the report is incomplete: {e}")
  }

  io.print_error(report.summary(mirrors, suns.size, options.samples.pow(2), shaded))
  0
}

fn refuse(message: Str) -> u8 { io.report(2, "shadows: {system.unquoted_line(message)}") }

// Returns how many points were shaded in all.
fn print_report(take layout: Layout, suns: [Sun], options: Options) -> Int {
  Layout { ids, mirrors } = take layout
  samples = options.samples.pow(2) * (if options.each_sun { 1 } else { suns.size })
  table = Table.new(ids, options.top, samples)
  plant = Field.new(Shape { width: options.width, height: options.height }, mirrors)
  job = Job { plant, table, per_side: options.samples }
  io.with_stdout(print => print(job.table.header(options.each_sun)))
  if options.each_sun { job.print_each_sun(suns) } else { job.print_totals(suns) }
}

data Job { plant: Field, table: Table, per_side: PerSide }

fn Job.print_totals(self, suns: [Sun]) -> Int {
  views = survey.views_of(suns)
  @print_rows(none, parallel.map(@plant.tiles, tile => @survey([tile], views)).flatten())
}

// Each sun is shared among this many cores, so that few suns are under way at once.
const parts_per_sun = 4

// One sun's rows are printed while the other cores go on to the next suns.
fn Job.print_each_sun(self, suns: [Sun]) -> Int {
  tiles = @plant.tiles.size
  part_size = max(tiles.ceil_div(parts_per_sun), 1)
  parts = tiles.ceil_div(part_size)
  (printed, _) = cores.fold_stream(
    0,
    (edit next) => if next < suns.size * parts { replace(edit next, next + 1) } else { none },
    :in_order,
    Printed {},
    item => {
      first = item % parts * part_size
      @survey(@plant.tiles[first..min(first + part_size, tiles)], [View.from(suns[item / parts])])
    },
    (edit printed, take endings) => {
      printed.waiting.append(endings)
      if printed.waiting.size == tiles {
        printed.shaded += @print_rows(suns[printed.suns], printed.waiting)
        printed.suns += 1
        printed.waiting.clear()
      }
    },
  )

  printed.shaded
}

data Printed { suns: Size = 0, shaded: Int = 0, waiting: List<Endings> = [] }

fn Job.survey(self, tiles: [Tile], views: [View]) -> List<Endings> {
  var work = Survey.new(@plant, @per_side), done = List<Endings>()
  for tile in tiles {
    var endings = @table.new_endings(tile.size)
    work.run(@plant, tile, views, (mirror, blame) => @table.add_ending(edit endings, mirror, blame))
    done.push(endings)
  }

  done
}

// Returns how many points were shaded.
fn Job.print_rows(self, sun: Sun?, tiles: [Endings]) -> Int {
  io.with_stdout(print => @table.print_rows(sun, @plant.places, @plant.tile_size, tiles, print))
  tiles.sum(endings => endings.shaded)
}
