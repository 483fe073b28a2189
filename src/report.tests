const ids: List<Text> = ["a", "b,c", "d"]

fn three_blames() -> List<Blame> {
  var blames = List.filled_by(3, _ => Blame.new())
  blames[0].add(2, 4)
  blames[0].add(1, 5)
  blames[1].add(2, 1)
  blames
}

test "every row has the header's columns" {
  table = Table { ids, top: 2 }
  expect table.header(false) == "id,samples,shaded,neighbor_1,points_1,neighbor_2,points_2\n"
  expect table.rows(three_blames(), 16, none)
    == "a,16,9,\"b,c\",5,d,4\n\"b,c\",16,1,d,1,,\nd,16,0,,,,\n"
}

test "the shaded count includes neighbors that aren't listed" {
  table = Table { ids, top: 0 }
  expect table.header(true) == "azimuth,elevation,id,samples,shaded\n"
  expect table.rows(three_blames(), 16, Sun { azimuth: 90.0, elevation: 7.5 })
    == "90,7.5,a,16,9\n90,7.5,\"b,c\",16,1\n90,7.5,d,16,0\n"
}

test summary {
  3, 1, 16, 10 => "3 mirrors, 1 sun: 10 of 48 points shaded (20.833%)"
  1, 0, 16, 0  => "1 mirror, 0 suns: no points to test"
}
