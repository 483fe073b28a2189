import random
import vectors { vec3 }
import ./plants { heliostat, plant_of, scattered }
import ./tracking { Shape, Vector }

// Each mirror's obstacles, by their indexes.
fn indexes_for(shape: Shape, centers: [Vector], tower: Vector) -> List<List<Int>> {
  field = Field.new(shape, plant_of(shape, centers, tower).mirrors)
  lines = Sightlines.of(field)
  var all = List<List<Int>>()
  for place in field.places {
    var found = List<Obstacle>()
    lines.with_obstacles(field, place, obstacles => found.extend(obstacles))
    expect found.all(obstacle => field.places[obstacle.index] == obstacle.place)
    all.push(found.map(obstacle => Int(obstacle.index)))
  }

  all
}

fn distance_from_line(spot: Vector, start: Vector, end: Vector) -> F64 {
  if (spot - start).dot(end - start) < 0.0 { return (spot - start).length() }
  if (spot - end).dot(start - end) < 0.0 { return (spot - end).length() }
  (spot - start).cross(end - start).length() / (end - start).length()
}

// The first field is a heap, whose obstacles are too many to keep.
test "a mirror's obstacles are the others within reach of its sightline, in order" {
  var rng = random.new(1)
  centers = scattered(edit rng, 300, each(10.0, 100.0, 900.0))
  tower = vec3(20.0, -30.0, each(2.0, 80.0))
  everyone = List.filled_by(centers.size, index => index)
  for own, found in indexes_for(heliostat, centers, tower) {
    expect found == everyone.filter(
      other => other != own
        and distance_from_line(centers[other], centers[own], tower)
          <= reach_of(heliostat.diagonal())
    )
  }
}

test "a mirror that's a whole diagonal from any part of a sightline is an obstacle" (seed: u32) {
  var rng = random.new(seed)
  side = each(0.001, 1000.0)
  shape = Shape { width: side, height: side }
  own = vec3(rng.float() - 0.5, rng.float() - 0.5, rng.float() - 0.5).scale(2e8)
  tower = -own
  ahead = (tower - own).normalize_or_zero().scale(shape.diagonal())
  aside =
    ahead.cross(vec3(rng.float(), rng.float(), 1.0)).normalize_or_zero().scale(shape.diagonal())
  others = [own - ahead, own + aside, own.scale(rng.float()) - aside, tower + aside, tower + ahead]
  expect indexes_for(shape, [own, others[rng.below(5)]], tower)[0] == [1]
}

test "a heap's obstacles aren't kept" {
  var rng = random.new(1)
  heap = plant_of(heliostat, scattered(edit rng, 200, 5.0), vec3(0.0, 90.0, 50.0))
  expect Sightlines.of(Field.new(heliostat, heap.mirrors)).kept.all(found => found is none)
}

test "obstacles are only found for the chosen mirrors" {
  var rng = random.new(1)
  plant = plant_of(heliostat, scattered(edit rng, 200, 900.0), vec3(0.0, 90.0, 50.0))
  choice = List.filled_by(200, index => index % 7 == 0)
  field = Field.new(heliostat, plant.mirrors, choice: choice)
  lines = Sightlines.of(field)
  expect field.places.map(place => lines.kept[place] is not none) == choice
}
