// Notices a tower that's unlikely to be in the same coordinates as the mirrors.
import ./input { Point }

pub table Misplaced | message: LogLine {
  too_far           | "the tower is more than 10 km from every mirror"
  too_low           | "the tower is below every mirror"
}

const farthest = 10_000.0

pub fn misplaced(tower: Point, centers: [Point]) -> Misplaced? {
  if centers.is_empty() { return none }
  if centers.all(center => is_far(tower, center)) { return :too_far }
  if centers.all(center => tower.z < center.z) { return :too_low }
  none
}

fn is_far(tower: Point, center: Point) -> Bool {
  (center.vector() - tower.vector()).length_squared() > farthest * farthest
}
