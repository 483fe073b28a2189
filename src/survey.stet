// Finds the shaded points of one tile, one sun position at a time.
import ./blame { Blame }
import ./field { Field, Tile, lanes }
import ./grid { Grid, Queries, most_queries }
import ./pairs { Pairs }
import ./samples { PerSide, Samples }
import ./scene { Scene, depth_reach }
import ./shadow { Shadow }
import ./tracking { Sun, View }

// Returns each mirror's blame for all of these suns, in the order of the input.
pub fn blames_for(field: Field, per_side: PerSide, suns: [Sun]) -> List<Blame> {
  views = suns.map(sun => View.from(sun))
  var by_place = List.filled_by(field.places.size, _ => Blame.new())
  by_place.parallel_chunks(field.tile_size, (first, edit blames) => {
    var survey = Survey.new(per_side)
    for view in views {
      survey.add_sun(field, field.tiles[first / field.tile_size], view, edit blames)
    }
  })

  var blames = List.filled_by(by_place.size, _ => Blame.new())
  for index, place in field.places { swap(edit blames[index], edit by_place[place]) }
  blames
}

// Everything here is rebuilt for each sun position, and is only kept so that its memory is reused.
type Survey {
  samples: Samples,
  scene: Scene = Scene.new(),
  grid: Grid = Grid.new(),
  queries: Queries = Queries.new(),
  pairs: Pairs = Pairs.new(),
}

fn Survey.new(per_side: PerSide) -> Survey { Survey { samples: Samples.new(per_side) } }

// Adds the points that are shaded in this view to the blame of each of the tile's mirrors.
fn Survey.add_sun(edit self, field: Field, tile: Tile, view: View, edit blames: [Blame]) {
  @scene.project(field, tile, view)
  @grid.rebuild(@scene.boxes, @scene.size)

  for first in 0..tile.size by most_queries {
    @queries.size = 0
    for id in first..min(first + most_queries, tile.size) {
      @queries.push(@scene.boxes.at(id), @scene.boxes.depths[id].saturating_sub(depth_reach))
    }

    @grid.search(edit @queries, edit @pairs, pairs => {
      var has_shadow = false
      for pair in 0..pairs.size {
        (receiver, caster) = (first + pairs.receiver(pair), pairs.casters[pair])
        if caster != receiver
            and Shadow.cast(
              field.mirror(@scene.places[caster]).outline(field.shape, view),
              field.mirror(@scene.places[receiver]).outline(field.shape, view),
            ) is some(shadow)
            and not shadow.misses() {
          @samples.add_shadow(shadow, @scene.indexes[caster])
          has_shadow = true
        }

        if has_shadow and (pair + 1 == pairs.size or first + pairs.receiver(pair + 1) != receiver) {
          @samples.move_to(edit blames[receiver])
          has_shadow = false
        }
      }
    })
  }
}
