// Watches an SVG play, and says what its timber spells. It measures the pieces that the player
// paints, and has the reader read them.
import vectors { vec3 }
import ./player { Mark, Painted, Player }
import ./reader
import ./timber { Kind, Piece, Point, depth }
import ./view { Spot, camera }

// Where a spot in the picture would be, if it were on the front of a letter.
fn on_facade(spot: Spot) -> Point {
  (x, y) = (camera.spot(vec3(1.0, 0.0, 0.0)), camera.spot(vec3(0.0, 1.0, 0.0)))
  offset = spot - camera.spot(vec3(0.0, 0.0, depth / 2.0))
  vec3(offset.cross(y), x.cross(offset), 0.0) / x.cross(y)
}

// Measures the front of a beam or a ring. Whatever is in the courtyard looks lower than the
// buildings' ground, and is left out.
fn standing_piece(marks: [Mark]) -> Piece? {
  is_ring = marks[2].tag == "path"
  front = marks[2].points.map(on_facade)
  (center, across) = if is_ring {
    ((front[0] + front[6]) / 2.0, front[6] - front[0])
  } else {
    ((front[0] + front[2]) / 2.0, front[1] - front[0])
  }

  if center.y < 0.0 { return none }
  kind = Kind.all.first_where(
    candidate => candidate.is_ring == is_ring and candidate.length.is_near(across.length(), 0.05)
  ) else panic("no piece of the kit has this size")
  Piece { kind, center, spin: across.y.atan2(across.x).to_degrees() }
}

// Wood has a front after its two walls, where a person has a trunk.
pub fn is_wood(thing: Painted) -> Bool { thing.marks[2].points.size > 2 }

fn timber_at(player: Player, tick: Int) -> List<Painted> {
  player.things(tick).filter(is_wood).sorted_by(thing => thing.number)
}

// Watches one loop, and reads the timber each time that it has stood still for half a second.
pub fn watch(svg: Str, plot_count: Int) -> List<Text> {
  player = Player(svg)
  var seen = List<Text>(), previous = timber_at(player, 0), still_ticks = 0
  for tick in 1..=max(player.duration, 5) {
    now = timber_at(player, tick)
    still_ticks = if now == previous { still_ticks + 1 } else { 0 }
    if still_ticks == 5 {
      seen.push(reader.read_word(now.filter_map(thing => standing_piece(thing.marks)), plot_count))
    }

    previous = now
  }

  seen
}
