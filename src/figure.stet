// Paints a person as a little white figure, made of thick strokes between joints.
import markup
import math { pi }
import vectors { vec3 }
import ./courtyard { seat_height }
import ./keyframes { Keys, reshape }
import ./people { Stance }
import ./solid { Solid, world_axes }
import ./timber { Point }
import ./view { View, camera, lamp }

// Each part is some lines through joints.
pub table Part | width: F64 | color: Str {
  legs         | 3.8        | "#eef2f3"
  arms         | 2.7        | "#e2e8ea"
  trunk        | 7.6        | "#ffffff"
  head         | 7.2        | "#ffffff"
}

pub fn joints(stance: Stance, part: Part) -> List<List<Point>> {
  (heading, sitting) = (stance.heading.to_radians(), stance.sitting)
  ahead = vec3(heading.sin(), 0.0, heading.cos())
  aside = vec3(heading.cos(), 0.0, -heading.sin())
  up = world_axes[1]

  // They lean forward to bow, and to get up or sit down.
  lean = (45.0 * stance.bow + 28.0 * (pi * sitting).sin()).to_radians()
  spine = up * lean.cos() + ahead * lean.sin()
  hips = stance.feet + (up * 2.1).mix(up * (seat_height + 0.35) - ahead, sitting)
  shoulders = hips + spine * 1.25

  // Even at rest one foot is ahead, or from the side they'd look like pegs.
  stride = 0.4 + stance.stride * 0.8

  match part {
    :legs => [-1.0, 1.0].map(side => {
      (out, swing) = (aside * (0.22 * side), ahead * (stride * side))
      knee = stance.feet + (up * 1.1 + swing * 0.4).mix(up * (seat_height + 0.2), sitting)
      foot = stance.feet + up * (0.2 + 0.4 * sitting) + swing * (0.65 - 0.4 * sitting)
      [hips + out, knee + out, foot + out]
    })
    :arms => [-1.0, 1.0].map(side => {
      out = aside * (0.52 * side)
      hanging = shoulders - up * 1.3 - ahead * (0.8 * stride * side)
      hand = hanging.mix(hips + ahead * 0.7 + up * 0.15, sitting)
      [shoulders + out * 0.7, shoulders - up * 0.65 + out * 1.1, hand + out]
    })
    :trunk => [[hips + spine * 0.1, shoulders - spine * 0.1]]
    :head => [[shoulders + spine * 0.72, shoulders + spine * 0.8]]
  }
}

// The space that decides what a figure is painted over. It's in front of the seat even when they
// sit.
pub fn space(stance: Stance) -> Solid {
  Solid {
    center: stance.feet + vec3(0.0, 2.3, 0.0),
    axes: world_axes,
    half_size: vec3(1.8, 2.3, 0.6),
  }
}

fn lines(stance: Stance, part: Part, view: View) -> Text {
  joints(stance, part).map(line => "M{line.map(joint => view.at(joint)).join(" ")}").join("")
}

pub fn draw(stances: Keys<Stance>) -> Html {
  parts: List<Html> = Part.all.map(part => {
    paths = stances.map(stance => lines(stance, part, camera))
    "<path stroke='{part.color}' stroke-width='{part.width}' d='{paths.first()}'>{reshape(paths)}</path>"
  })

  "<g fill='none' stroke-linecap='round' stroke-linejoin='round'>{parts}</g>"
}

pub fn shadow(stances: Keys<Stance>) -> Html {
  paths = stances.map(
    stance => lines(stance, :legs, lamp) + lines(stance, :trunk, lamp) + lines(stance, :head, lamp)
  )
  "<path fill='none' stroke='currentColor' stroke-width='5' stroke-linecap='round' d='{paths.first()}'>{reshape(paths)}</path>"
}
