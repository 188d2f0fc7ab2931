import ./figure { Part }
import ./people { Stance }
import ./player { Mark, Player }
import ./samples { Spellings, scene_from, scene_of, words_of }
import ./timber { Piece, depth }
import ./view { Spot, View, lamp }

// Positions are written to a tenth of a pixel and angles to a tenth of a degree, and a point is
// the sum of a few of those.
const pixel_slack = 0.3

fn is_among(spot: Spot, spots: [Spot]) -> Bool {
  spots.any(other => (other - spot).length() < pixel_slack)
}

fn has_corners(mark: Mark, corners: [Point], seen_by: View) -> Bool {
  spots = corners.map(corner => seen_by.spot(corner))
  spots.all(spot => is_among(spot, mark.points)) and mark.points.all(spot => is_among(spot, spots))
}

// The corners of the face at one end of a beam's length (0), width (1) or depth (2).
fn face(beam: Piece, axis: Int, end: F64) -> List<Point> {
  axes = beam.axes()
  halves = [axes[0] * (beam.kind.length / 2.0), axes[1] * 0.5, axes[2] * (depth / 2.0)]
  (middle, a, b) =
    (beam.center + halves[axis] * end, halves[(axis + 1) % 3], halves[(axis + 2) % 3])
  [middle - a - b, middle + a - b, middle + a + b, middle - a + b]
}

// A beam shows its front, and of each two opposite walls the one that faces the view.
fn check_beam(beam: Piece, faces: [Mark], seen_by: View) {
  expect faces.size == 3 and has_corners(faces[2], face(beam, 2, 1.0), seen_by)
  for axis in 0..2 {
    expect [-1.0, 1.0].any(end => {
      beam.axes()[axis].dot(seen_by.toward) * end > -timber.rounding
        and has_corners(faces[axis], face(beam, axis, end), seen_by)
    })
  }
}

// Whether the curves of a path pass through points on the rim of a ring's front (1) or back (-1).
fn is_on_rim(curves: [Spot], ring: Piece, radius: F64, end: F64, seen_by: View) -> Bool {
  axes = ring.axes()
  center = seen_by.spot(ring.center + axes[2] * (end * depth / 2.0))
  (x, y) = (seen_by.spot(axes[0]), seen_by.spot(axes[1]))
  List.filled_by(curves.size / 3 + 1, index => curves[3 * index] - center).all(offset => {
    in_plane = vec2(offset.cross(y), x.cross(offset)) / x.cross(y)
    (in_plane.length() - radius).abs() < 0.1
  })
}

// A ring has two half walls of 14 points each, and then two whole rims of 13.
fn check_ring(ring: Piece, points: [Spot], seen_by: View) {
  (outer, inner) = (ring.kind.length / 2.0, ring.kind.length / 2.0 - 1.0)
  expect points.size == 54
  expect is_on_rim(points[..7], ring, inner, 1.0, seen_by)
  expect is_on_rim(points[14..21], ring, outer, 1.0, seen_by)
  expect is_on_rim(points[21..28], ring, outer, -1.0, seen_by)
  expect is_on_rim(points[28..41], ring, outer, 1.0, seen_by)
  expect is_on_rim(points[41..], ring, inner, 1.0, seen_by)
}

fn check_piece(piece: Piece, marks: [Mark], shadow: [Mark]) {
  if piece.kind.is_ring {
    check_ring(piece, marks.flat_map(mark => mark.points), camera)
    check_ring(piece, shadow[0].points, lamp)
  } else {
    check_beam(piece, marks[..3], camera)
    check_beam(piece, shadow[0].points.chunks(4).map(points => Mark { tag: "path", points }), lamp)
  }
}

fn joints(stance: Stance, parts: [Part]) -> List<Point> {
  parts.flat_map(part => figure.joints(stance, part).flat_map(line => line))
}

fn check_person(stance: Stance, marks: [Mark], shadow: [Mark]) {
  expect marks.size == Part.all.size
  for index, part in Part.all {
    expect has_corners(marks[index], joints(stance, [part]), camera)
  }

  expect has_corners(shadow[0], joints(stance, [:legs, :trunk, :head]), lamp)
}

fn check_painting_order(order: [Int], solids_at: fn(Int) -> List<Solid>, tick: Int) {
  (from, to) = (solids_at(tick), solids_at(tick + 1))
  found = layers.layers_for(List.filled_by(from.size, index => Sweep {
    from: from[index],
    to: to[index],
  }))

  expect order == List.filled_by(from.size, index => index).sorted_by(index => found[index])
}

fn check(scene: Scene) {
  (loop_film, tracks, crowd) = (scene.film, scene.film.tracks, scene.people)
  player = Player(draw(scene, has_cards: false))
  is_still = scene.entries.all(entry => entry == scene.entries[0])
  expect player.duration == if is_still { 0 } else { loop_film.duration }

  for tick in 0..loop_film.duration {
    (things, all_shadows) = (player.things(tick), player.shadows(tick))
    check_painting_order(things.map(thing => thing.number), at => {
      tracks.map(track => Solid.of(track[at]))
        + crowd.map(person => figure.space(person.stances[at]))
    }, tick)

    shadows = all_shadows.last_items(things.size)
    for thing in things {
      (number, marks) = (thing.number, thing.marks)
      expect marks.all(mark => mark.points.all(spot => player.is_in_frame(spot)))
      expect marks.any(mark => mark.tag == "circle") == (number == loop_film.marked)
      if number < tracks.size {
        check_piece(tracks[number][tick], marks, shadows[number])
      } else {
        check_person(crowd[number - tracks.size].stances[tick], marks, shadows[number])
      }
    }
  }
}

test "at every tick, the SVG shows each piece, person and shadow where the film has it" (
  spellings: Spellings,
) {
  set_time_limit(120s)
  check(scene_of(words_of(spellings)))
}

test "the SVG matches the film for a still model, a turn, a bench, and slanting legs with ponds" {
  check(scene_from(each("곰", "가 가", "곰 문", "나 다", "산 형 차")))
}

test "the SVG matches the film at the shortest rest, an odd one and the longest" {
  check(scene_from(each("곰", "나 다 아"), each(10, 125, 600)))
}
