// Builds strokes and consonants out of pieces that butt together. The letters are designed to
// share: ㄴ is ㄷ without its roof, and ㄱ is ㄴ turned over.
import vectors { vec3 }
import ./hangul { Consonant }
import ./timber { Kind, Piece }

pub type StrokeLength = Int where it is 2 | 3 | 5..=8 | 10 | 11 | 13 | 17

// The beams that are laid end to end to make a stroke.
table beams_for(length: StrokeLength) -> List<Kind> {
  2    => [:beam_2]
  3    => [:beam_3]
  5    => [:beam_5]
  6    => [:beam_3, :beam_3]
  7    => [:beam_5, :beam_2]
  8    => [:beam_5, :beam_3]
  10   => [:beam_5, :beam_5]
  11   => [:beam_11]
  13   => [:beam_11, :beam_2]
  else => [:beam_3, :beam_11, :beam_3]
}

// (x, y) is the middle of the end where the stroke starts.
fn stroke(x: F64, y: F64, angle: F64, length: StrokeLength) -> List<Piece> {
  direction = vec3(angle.to_radians().cos(), angle.to_radians().sin(), 0.0)
  var pieces = List<Piece>(), laid = 0.0
  for kind in beams_for(length) {
    center = vec3(x, y, 0.0) + direction * (laid + kind.length / 2.0)
    pieces.push(Piece { kind, center, spin: angle })
    laid += kind.length
  }

  pieces
}

// For both of these, (x, y) is the bottom left corner.
pub fn bar(x: F64, y: F64, length: StrokeLength) -> List<Piece> { stroke(x, y + 0.5, 0.0, length) }

pub fn post(x: F64, y: F64, length: StrokeLength) -> List<Piece> {
  stroke(x + 0.5, y, 90.0, length)
}

fn ring(kind: Kind, x: F64, y: F64) -> List<Piece> { [Piece { kind, center: vec3(x, y, 0.0) }] }

// The space that a consonant has.
pub data Room { width: RoomWidth, height: RoomHeight }
pub type RoomWidth = Int where it is 5 | 7 | 11
pub type RoomHeight = Int where it is 7 | 9

// Builds a consonant with the bottom left corner of its room at the origin. The ticks of ㅊ and ㅎ,
// and the ring of ㅇ, may stand up to half a beam higher than the room.
pub fn consonant(letter: Consonant, room: Room) -> List<Piece> {
  (width, height) = (room.width, room.height)
  (right, middle) = (F64(width - 1), F64(width) / 2.0)
  wall = height - 2
  half_wall = (height - 3) / 2
  shelf = F64(half_wall + 1)
  floor = bar(0.0, 0.0, width)
  roof = bar(0.0, F64(height - 1), width)
  three_bars = floor + bar(0.0, shelf, width) + roof

  // ㅊ and ㅎ wear a hat: a bar with a tick on it.
  brim = if height == 7 { 4.5 } else { 6.0 }
  hat = bar(0.0, brim, width) + post(middle - 0.5, brim + 1.0, 2)

  match letter {
    :giyeok => roof + post(right, 1.0, wall)
    :nieun => floor + post(0.0, 1.0, wall)
    :digeut => floor + post(0.0, 1.0, wall) + roof
    :rieul => three_bars + post(0.0, 1.0, half_wall) + post(right, shelf + 1.0, half_wall)
    :mieum => floor + post(0.0, 1.0, wall) + post(right, 1.0, wall) + roof
    :bieup => floor
      + bar(0.0, 4.0, width)
      + [0.0, right].flat_map(x => post(x, 1.0, 3) + post(x, 5.0, half_wall))
    :siot => legs_for(width, height).standing(middle)
    :ieung => ring(:large_ring, middle, max(F64(height), 7.5) / 2.0)
    :jieut => roof + legs_for(width, height - 1).hanging(middle, F64(height - 1))
    :chieut => hat + legs_for(width, height - 3).hanging(middle, brim)
    :kieuk => roof
      + bar(0.0, shelf, width)
      + post(right, shelf - 3.0, 3)
      + post(right, shelf + 1.0, half_wall)
    :tieut => three_bars + post(0.0, 1.0, half_wall) + post(0.0, shelf + 1.0, half_wall)
    :pieup => {
      inset = F64((width - 3) / 4 + 1)
      floor + post(inset, 1.0, wall) + post(right - inset, 1.0, wall) + roof
    }
    :hieut => hat + ring(:small_ring, middle, if height == 7 { 2.25 } else { 2.75 })
  }
}

// The legs of ㅅ, ㅈ and ㅊ lean together like rafters, with the right one propping the left.
// Both lean by the same angle from the vertical.
data Legs { left: StrokeLength, right: StrokeLength, lean: F64 }

table legs_for(width: RoomWidth, headroom: Int) -> Legs {
  11 | 9     => Legs { left: 10, right: 8, lean: 33.0 }
  11 | 8     => Legs { left: 8, right: 7, lean: 33.0 }
  11 | 7     => Legs { left: 8, right: 7, lean: 38.0 }
  11 | 6     => Legs { left: 7, right: 5, lean: 41.0 }
  11 | _     => Legs { left: 5, right: 5, lean: 40.0 }
  7  | 8..=9 => Legs { left: 8, right: 7, lean: 21.0 }
  7  | 7     => Legs { left: 7, right: 5, lean: 30.0 }
  7  | _     => Legs { left: 6, right: 5, lean: 30.0 }
  _  | 8..=9 => Legs { left: 8, right: 5, lean: 18.0 }
  _  | 7     => Legs { left: 7, right: 5, lean: 18.0 }
  _  | _     => Legs { left: 6, right: 5, lean: 19.0 }
}

fn Legs.standing(self, middle: F64) -> List<Piece> {
  (sin, cos) = (@lean.to_radians().sin(), @lean.to_radians().cos())

  // With the feet this far apart, the right leg's top corner just touches the left leg.
  stance = 2.0 * F64(@right) * sin + cos
  stroke(middle - stance / 2.0, sin / 2.0, 90.0 - @lean, @left)
    + stroke(middle + stance / 2.0, sin / 2.0, 90.0 + @lean, @right)
}

fn Legs.hanging(self, middle: F64, ceiling: F64) -> List<Piece> {
  height = F64(@left) * @lean.to_radians().cos() + @lean.to_radians().sin()
  @standing(middle).map(piece => piece.moved(vec3(0.0, ceiling - height, 0.0)))
}
