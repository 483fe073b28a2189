// shadows MIRRORS SUNS --tower X,Y,Z --width METERS --height METERS
//
// Prints a row for each mirror on standard output, and their total on standard error.
import cli
import io
import system
import ./collisions
import ./field { Choice, Field }
import ./input { BadInput, Layout, Point, WeightColumn }
import ./job { Job }
import ./report { Losses, Scope, Table, Top }
import ./samples { PerSide }
import ./sightlines { Sightlines }
import ./tower
import ./tracking { Shape, Side, Sun }

// Finds which solar mirrors shade one another. Lengths are in meters, with x east, y north, z up.
//
// The tower and the mirrors must use the same coordinates. There's a warning if the tower is more
// than 10 km from every mirror, or below them all, but none for a smaller mistake.
//
// Going above --samples 31 takes ten or more times as long.
//
// With --blocking, lost points are those shaded plus those blocked on the way to the tower. They
// aren't a plant's whole loss: the slant of the mirrors, haze and light that misses the receiver
// aren't counted. A year of 50,000 mirrors then takes about 7 seconds on four cores.
//
// With --only, the rows and the summary cover just the mirrors that FILE names, in the order of
// MIRRORS. The others still shade and block them. Rows cut from an earlier report will do as FILE,
// along with its header.
data Options {
  mirrors: cli.File,      // a CSV file with the columns id, x, y and z, for each mirror's center
  suns: cli.File,         // a CSV file with the columns azimuth and elevation, in degrees
  tower: Point,           // the point on the tower that the mirrors aim at
  width: Side,            // the length of a mirror's level edge
  height: Side,           // the length of its other edge
  samples: PerSide = 8,   // test N by N points on each mirror
  top: Top = 3,           // list the N neighbors that are most to blame
  weight: WeightColumn?,  // multiply each sun's points by this column of SUNS, such as dni
  each_sun: Bool,         // report each sun direction by itself, in place of the totals
  blocking: Bool,         // also count the points whose reflected light another mirror blocks
  choice: cli.File?,      // report just the mirrors in the id column of this CSV file
}

Options is cli.Cli {
  mirrors as "MIRRORS",
  suns as "SUNS",
  tower as "--tower X,Y,Z",
  width as "--width METERS",
  height as "--height METERS",
  weight as "--weight COLUMN",
  choice as "--only FILE"
}

fn Options.shape(self) -> Shape { Shape { width: @width, height: @height } }

fn main() -> u8 {
  // There's no report unless all the files were understood, and it's about their choice.
  claim before print_report(_, _, choice, _) {
    any read_inputs(_) returned inputs { choice == inputs.choice }
  }

  claim if refuse called { print_report never called and result == 2 }

  // If they were, there is one, and it's only a success if all of it was written.
  claim after read_inputs(_) returned _ { print_report called }
  claim if print_report returned _ { result == 0 } else { print_report never called or result == 3 }

  // Refused input gets no warning. Otherwise the tower is checked first, against every mirror that
  // was read.
  claim before warn_of_tower(point, layout) {
    any read_inputs(options) returned inputs {
      identical(point, options.tower) and identical(layout, inputs.layout)
    }
  }

  claim warn_of_tower.calls.size <= 1

  // The check for collisions comes between that and the report.
  claim before warn_of_collisions(_, _) { warn_of_tower returned _ }
  claim before print_report(_, _, _, _) { warn_of_collisions returned _ }
  claim warn_of_collisions.calls.size <= 1

  options = cli.read<Options>("shadows", reject_repeats: true) catch e { return cli.report(e) }

  // The files are read in full first, so bad input never leaves half a report.
  Inputs { layout, suns, choice } = read_inputs(options) catch e { return refuse(e.message) }

  warn_of_tower(options.tower, layout)
  warn_of_collisions(layout, options.shape())

  scope = Scope {
    mirrors: layout.mirrors.size,
    choice_size: choice.map(given => field.size_of(given)),
    suns,
    samples_each: options.samples.pow(2),
    has_blocking: options.blocking,
  }

  losses = print_report(layout, suns, choice, options) catch e {
    return io.report(3, "shadows: the report is incomplete: {e}")
  }

  io.print_error(report.summary(scope, losses))
  0
}

data Inputs { layout: Layout, suns: List<Sun>, choice: Choice? }

fn read_inputs(options: Options) -> Inputs {
  // It only succeeds if every file was understood, and then it has what they say.
  claim if succeeds {
    (any input.read_layout(_, point) returned layout {
      identical(point, options.tower) and identical(layout, result.layout)
    })
      and input.read_suns returned _
      and if options.choice is none {
        result.choice is none
      } else {
        any input.read_choice(_, _) returned choice { result.choice == choice }
      }
  }

  // It only fails if a file is refused, and never once the last one has been understood.
  claim succeeds or read_file failed _
  claim if input.read_choice returned _ or (options.choice is none and input.read_suns returned _) {
    succeeds
  }

  layout = read_file(options.mirrors, text => input.read_layout(text, options.tower))
  suns = read_file(options.suns, text => input.read_suns(text, options.weight))
  choice = options.choice.map(file => read_file(file, text => input.read_choice(text, layout)))
  Inputs { layout, suns, choice }
}

// Whether the file can't be read or can't be understood, the failure names it.
fn read_file<T: Owned>(file: cli.File, parse: fn(Str) -> T fails BadInput) -> T {
  parse(io.read_text(file.path())) catch e {
    fail match e {
      BadInput(problem) => BadInput { message: "{file.text()}: {problem.message}" }
      io.Error(problem) => BadInput { message: problem.unquoted() }
    }
  }
}

fn refuse(message: Str) -> u8 { io.report(2, "shadows: {system.unquoted_line(message)}") }

fn warn_of_tower(point: Point, layout: Layout) {
  // A tower that's far from every mirror, or below them all, gets one line, and any other gets
  // none.
  spec is_far = every center in layout.centers {
    (center.vector() - point.vector()).length_squared() > 10_000.0 * 10_000.0
  }

  spec is_low = every center in layout.centers { point.z < center.z }
  claim Log.line.calls.size == if layout.centers.size > 0 and (is_far or is_low) { 1 } else { 0 }

  fault = tower.misplaced(point, layout.centers) else return
  Log.line("shadows: warning: {fault.message}")
}

fn warn_of_collisions(layout: Layout, shape: Shape) {
  claim collisions.among called
  claim Log.line.calls.size == if collisions.among returned none { 0 } else { 1 }

  found = collisions.among(layout.centers, shape) else return
  count = found.count.with_noun("mirror", "mirrors")
  pair = "{layout.id_of(found.first)} and {layout.id_of(found.partner)}"
  Log.line(system.unquoted_line("shadows: warning: {count} could collide, such as {pair}"))
}

// Returns how many points were lost in all.
fn print_report(take layout: Layout, suns: [Sun], choice: Choice?, options: Options) -> Losses {
  Layout { ids, mirrors, .. } = take layout
  table = Table.new(ids, options.top)
  plant = Field.new(options.shape(), mirrors, choice: choice)
  lines = if options.blocking { some(Sightlines.of(plant)) } else { none }
  work = Job {
    seatings: plant.seatings(),
    plant,
    table,
    per_side: options.samples,
    sightlines: lines,
  }

  io.with_stdout(print => print(work.table.header(options.each_sun, options.blocking)))
  if options.each_sun { work.print_each_sun(suns) } else { work.print_totals(suns) }
}
