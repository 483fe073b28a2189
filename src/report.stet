// Writes each mirror's shaded points, and the neighbors most to blame, as CSV.
import csv
import ./blame { Blame }
import ./tracking { Sun }

pub type Top = Int where 0 <= it <= 1000

// `top` is how many neighbors each row has room for.
pub data Table { ids: [Text], top: Top }

pub fn Table.header(self, has_sun: Bool) -> Text {
  var out = new_writer()
  if has_sun {
    out.write_cell("azimuth")
    out.write_cell("elevation")
  }

  for name in ["id", "samples", "shaded"] { out.write_cell(name) }
  for rank in 1..=@top {
    out.write_cell("neighbor_{rank}")
    out.write_cell("points_{rank}")
  }

  out.take_text()
}

// Returns a row for each mirror. `samples` is how many points were tested on each.
pub fn Table.rows(self, blames: [Blame], samples: Int, sun: Sun?) -> Text {
  require blames.size == @ids.size

  sun_cells: List<Text> = if sun is some(one) { ["{one.azimuth}", "{one.elevation}"] } else { [] }
  var out = new_writer()
  for mirror, blame in blames {
    for cell in sun_cells { out.write_cell(cell) }
    out.write_cell(@ids[mirror])
    out.write_cell("{samples}")
    out.write_cell("{blame.shaded_points()}")

    worst = blame.worst(@top)
    for share in worst {
      out.write_cell(@ids[share.neighbor])
      out.write_cell("{share.points}")
    }

    for _ in 2 * worst.size..2 * @top { out.write_cell("") }
    out.end_row()
  }

  out.take_text()
}

fn new_writer() -> csv.Writer { csv.Writer.for_programs(',', line_ending: :lf) }

// One line for the whole field, by which to compare layouts.
pub fn summary(mirrors: Size, suns: Size, samples_each: Int, shaded: Int) -> Text {
  counts = "{mirrors.with_noun("mirror", "mirrors")}, {suns.with_noun("sun", "suns")}"
  samples = mirrors * suns * samples_each
  if samples == 0 { return "{counts}: no points to test" }
  percent = 100.0 * F64(shaded) / F64(samples)
  "{counts}: {shaded} of {samples} points shaded ({percent.to_fixed(3)}%)"
}
