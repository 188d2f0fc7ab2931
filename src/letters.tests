import ./solid { Solid }
import ./timber { rounding }

const full_room = Room { width: 11, height: 7 }

fn is_part_of(part: [Piece], whole: [Piece]) -> Bool {
  part.all(piece => whole.any(other => other.coincides(piece)))
}

test "a stroke's beams add up to its length" {
  length: StrokeLength = each(2, 3, 5, 6, 7, 8, 10, 11, 13, 17)
  expect beams_for(length).sum(kind => kind.length) == F64(length)
}

test "ㄴ with a roof is ㄷ" {
  room = Room { width: 11, height: each(7, 9) }
  expect is_part_of(consonant(:nieun, room), consonant(:digeut, room))
  expect consonant(:digeut, room).size == consonant(:nieun, room).size + 1
}

test "ㄱ turned over is ㄴ" {
  turned = consonant(:giyeok, full_room).map(piece => piece.turned(vec3(5.5, 3.5, 0.0), 180.0))
  expect is_part_of(turned, consonant(:nieun, full_room))
}

test "a consonant stays in its room, and its pieces don't overlap" {
  room = Room { width: each(5, 7, 11), height: each(7, 9) }
  for letter in Consonant.all {
    // These three never share a room with another consonant, apart from ㅎ in ㄶ and ㅀ.
    if letter is :ieung | :chieut | :hieut and room.width == 5 { continue }
    if letter is :ieung | :chieut and room.width == 7 { continue }

    solids = consonant(letter, room).map(piece => Solid.of(piece))
    for index, solid in solids {
      overhang = (solid.center.x - F64(room.width) / 2.0).abs() + solid.reach(vec3(1.0, 0.0, 0.0))
      expect overhang < F64(room.width) / 2.0 + 0.1
      expect solid.bottom() > -rounding
      expect solid.center.y + solid.reach(vec3(0.0, 1.0, 0.0)) < F64(room.height) + 0.5 + rounding
      for other in solids[..index] { expect solid.is_apart_from(other) }
    }
  }
}
