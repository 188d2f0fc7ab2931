import ./samples { Spellings, scene_from, words_of }
import ./solid { Solid, world_axes }

test "every spare piece has its own seat, inside the courtyard" (spellings: Spellings) {
  words = words_of(spellings)
  planned = plan.for_words(building.slots_of_each(words))
  yard = lay_out(planned, building.plot_count_for(words))
  for piece, kind in planned.kinds {
    is_spare = planned.stages.any(stage => stage.places[piece] is none)
    expect yard.seats[piece]?.kind == if is_spare { kind } else { none }
  }

  solids = yard.seats.filter_map(place => place).map(place => Solid.of(place))
  for index, solid in solids {
    expect solid.center.x.abs() + solid.reach(world_axes[0]) < yard.width / 2.0
    expect solid.center.z - solid.reach(world_axes[2]) > street_depth
    expect solid.center.z + solid.reach(world_axes[2]) < yard.front
    expect solids[..index].all(other => solid.is_apart_from(other))
  }
}

test "a spare ring lies flat, and a spare beam lies level" {
  seats = scene_from("아 마").yard.seats.filter_map(place => place)
  expect seats.any(place => place.kind.is_ring) and seats.any(place => not place.kind.is_ring)
  for place in seats {
    expect place.spin == 0.0 and place.tilt == if place.kind.is_ring { 90.0 } else { 0.0 }
  }
}
