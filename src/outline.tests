import vectors { vec2, vec3 }
import ./timber { Kind }
import ./view { Spot, camera, lamp }

// The area inside each of a path's outlines, taking a curve's handles as corners.
// It's positive for one that runs counterclockwise.
fn areas(path: Str) -> List<F64> {
  path.split('M').filter(part => not part.is_empty()).map(part => {
    numbers = part.replace("C", " ").replace("L", " ").replace("Z", " ")
    values = numbers.words().map(word => word.to_float() else panic("{word} isn't a number"))
    corners: List<Spot> = values.chunks(2).map(pair => vec2(pair[0], pair[1]))
    var twice = 0.0
    for index, corner in corners { twice += corners[(index + 1) % corners.size].cross(corner) }
    twice / 2.0
  })
}

fn commands(path: Str) -> List<u8> { path.bytes.filter(byte => byte.is_letter()) }

test "outlines run counterclockwise, apart from a ring's hole, and keep their commands" {
  (kind, view, angle) = (each(Kind.all), each(camera, lamp), each(0.0, 40.0, 90.0))
  level = Piece { kind, center: vec3(0.0, 0.0, 0.0) }
  piece = if kind.is_ring { Piece { ..level, tilt: angle } } else { Piece { ..level, spin: angle } }
  path = outline(piece, view).silhouette()
  signs = areas(path).map(area => area > 0.0)
  expect signs[..3] == [true, true, true]
  expect signs[3..].count(is_positive => not is_positive) == Int(kind.is_ring)
  expect commands(path) == commands(outline(level, view).silhouette())
}

test "the camera sees the top and the right end of a level beam, whichever way round it is" {
  beam = Piece { kind: :beam_5, center: vec3(0.0, 0.0, 0.0), spin: each(0.0, 180.0) }
  walls = outline(beam, camera).walls
  expect walls[0].facing.x > 0.99 and walls[1].facing.y > 0.99
}
