// The table under the model: a blueprint of the site, taped down, with the tools that drew it.
// It's drawn flat, with x as in the model and y for the model's z.
import markup
import vectors { vec3 }
import ./building { plot_width, plot_x }
import ./courtyard { Courtyard, footprint, street_depth }
import ./ids
import ./solid { world_axes }
import ./timber { Piece, Point }
import ./view { camera, number }

data Sheet { left: F64, right: F64, back: F64, front: F64 }

// The sheet reaches far enough back to be the letters' background, and the camera sees the back of
// it shifted to the right.
fn sheet_under(yard: Courtyard) -> Sheet {
  Sheet {
    left: -yard.width / 2.0 - 14.0,
    right: yard.width / 2.0 + 13.0,
    back: -90.0,
    front: yard.front + 7.0,
  }
}

// Points that the picture should take in, so that it shows the edge of the sheet and the tools.
pub fn landmarks(yard: Courtyard) -> List<Point> {
  sheet = sheet_under(yard)
  [
    vec3(sheet.left + 5.0, 0.0, sheet.front + 2.0),
    vec3(sheet.right - 2.0, 0.0, sheet.front),
    vec3(sheet.right - 7.0, 0.0, 0.0),
  ]
}

pub fn definitions() -> Html {
  """
    <pattern id="{ids.prefix}boards" width="90" height="26" patternUnits="userSpaceOnUse">
    <rect width="90" height="26" fill="#8b6746"/><rect width="90" height="13" fill="#846041"/>
    <path d="M0 2Q22 4 45 2T90 2M0 5.5Q22 4 45 5.5T90 5.5M0 10Q22 11 45 10T90 10M0 16Q22 14 45 16T90 16M0 19Q22 18 45 19T90 19M0 23Q22 25 45 23T90 23" fill="none" stroke="#6f4e33" stroke-width=".25" opacity=".55"/>
    </pattern>

    """
}

// The z beyond the rule, from which the table is bare.
pub fn bare_from(yard: Courtyard) -> F64 { sheet_under(yard).front + 9.0 }

// `added_height` is how far the picture has grown downward, which the boards have to fill too.
pub fn draw(yard: Courtyard, plot_count: Int, added_height: F64) -> Html {
  sheet = sheet_under(yard)
  (width, length) = (sheet.right - sheet.left, sheet.front - sheet.back)
  extent = 4.0 * (width + length) + added_height / camera.down.z
  """
    <g transform="{camera.plane(vec3(0.0, 0.0, 0.0), world_axes[0], world_axes[2])}">
    <rect x="{-extent}" y="{-extent}" width="{2.0 * extent}" height="{2.0 * extent}" fill="url(#{ids.prefix}boards)"/>
    <path d="{box(sheet.left + 0.2, sheet.back, width, length + 0.3)}" fill="#3a2816" opacity=".45"/>
    <path d="{box(sheet.left, sheet.back, width, length)}" fill="#3f6488"/>
    {site_plan(sheet, yard, plot_count)}{tools(sheet)}</g>

    """
}

fn box(x: F64, y: F64, width: F64, length: F64) -> Text {
  "M{number(x, 2)} {number(y, 2)}h{number(width, 2)}v{number(length, 2)}h{number(-width, 2)}Z"
}

// Lines at every multiple of the spacing, inside a box.
fn grid(x: F64, y: F64, width: F64, length: F64, spacing: F64) -> Text {
  var lines = "", across = (x / spacing).ceil() * spacing, down = (y / spacing).ceil() * spacing
  while across < x + width {
    lines.add("M{across} {number(y, 2)}v{number(length, 2)}")
    across += spacing
  }

  while down < y + length {
    lines.add("M{number(x, 2)} {down}h{number(width, 2)}")
    down += spacing
  }

  lines
}

fn site_plan(sheet: Sheet, yard: Courtyard, plot_count: Int) -> Html {
  (x, y) = (sheet.left + 2.0, sheet.back + 2.0)
  (width, length) = (sheet.right - 2.0 - x, sheet.front - 2.0 - y)
  (yard_x, yard_y) = (-yard.width / 2.0, street_depth - 1.5)
  yard_length = yard.front + 2.0 - yard_y

  var plots = "", dimensions = ""
  for plot in 0..plot_count {
    left = plot_x(plot, plot_count) - plot_width / 2.0 + 0.5
    plots.add(box(left, -2.5, plot_width - 1.0, 5.5))
    dimensions.add("M{left} 4v3m-.6-.9 1.2-1.2m-.6.6h{plot_width - 1.0}m0-1.5v3m-.6-.9 1.2-1.2")
  }

  """
    <g fill="none" stroke="#e6f0f8" stroke-width=".12">
    <path d="{grid(x, y, width, length, 6.0)}" opacity=".1"/>
    <path d="{box(x, y, width, length)}" stroke-width=".2" opacity=".6"/>
    <path d="{box(yard_x, yard_y, yard.width, yard_length)}" fill="#4d7396" stroke-opacity=".6"/>
    <path d="{grid(yard_x, yard_y, yard.width, yard_length, 3.0)}" opacity=".13"/>
    <path d="{plots}" fill="#4d7396" stroke-opacity=".6"/>
    <path d="{dimensions}" opacity=".45"/>
    <g stroke-dasharray=".5 .4" opacity=".55">{yard.seats.filter_map(seat => seat).map(seat_mark)}</g>
    <g transform="translate({number(sheet.left + 8.0)} {number(sheet.front - 9.0)})" opacity=".6"><circle r="3"/><path d="M0-4.5 1.2 2 0 1-1.2 2Z" fill="#e6f0f8"/></g>
    </g>

    """
}

// The dashed outline that shows where a bench or a pond belongs.
fn seat_mark(seat: Piece) -> Html {
  (width, length) = (seat.kind.length, footprint(seat.kind))
  (x, y) = (number(seat.center.x - width / 2.0, 2), number(seat.center.z - length / 2.0, 2))
  radius = if seat.kind.is_ring { width / 2.0 } else { 0.0 }
  "<rect x='{x}' y='{y}' width='{width}' height='{length}' rx='{radius}'/>"
}

// Tape on the corners, a rule along the near edge, a set square and a pencil.
fn tools(sheet: Sheet) -> Html {
  (left, right, front) = (number(sheet.left), number(sheet.right), number(sheet.front))
  rule = sheet.right - sheet.left + 30.0
  marks = grid(4.0, 0.1, rule - 5.0, 0.7, 1.0) + grid(4.0, 0.1, rule - 5.0, 0.85, 5.0)
  """
    <g fill="#e9dcb8" opacity=".88">
    <rect x="-4" y="-2.6" width="8" height="2.6" transform="translate({left} {front}) rotate(42)"/>
    <rect x="-4" y="-2.6" width="8" height="2.6" transform="translate({right} {front}) rotate(-47)"/>
    </g>
    <g transform="translate({number(sheet.left - 12.0)} {number(sheet.front + 3.2)})">
    <path d="{box(0.0, 0.0, rule, 5.6)}" fill="#3a2816" opacity=".6"/>
    <path d="{box(0.0, 0.0, rule, 5.0)}" fill="#d9c59a"/><path d="{box(0.0, 1.6, rule, 3.4)}" fill="#b98d56"/>
    <path d="{marks}" stroke="#4a3620" stroke-width=".09"/>
    </g>
    <path transform="translate({number(sheet.left - 14.0)} -29) rotate(-4)" d="M0 0h21L0-21ZM3-3v-10.8L13.8-3Z" fill="#f2b45a" fill-rule="evenodd" fill-opacity=".4" stroke="#ffd99a" stroke-opacity=".8" stroke-width=".15"/>
    <g transform="translate({number(sheet.right - 7.5)} {number(sheet.front - 4.0)}) rotate(-72)">
    <path d="M.5.3 4 1.3h20V0H4Z" fill="#0b1a2c" opacity=".35"/>
    <path d="M0 0 3.5-.7v1.4Z" fill="#efd9ac"/><path d="M0 0 1.2-.24v.48Z" fill="#2b2b2e"/>
    <path d="M3.5-.7h18v1.4h-18Z" fill="#e8ac2e"/><path d="M3.5.250h18v.45h-18Z" fill="#bb831a"/>
    <path d="M21.5-.7h1.3v1.4h-1.3Z" fill="#c9ccd0"/><path d="M22.8-.7h1.4v1.4h-1.4Z" fill="#e08d84"/>
    </g>

    """
}
