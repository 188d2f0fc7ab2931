// The faces of a piece that a view can see, as SVG paths around the piece's center.
// Every outline runs counterclockwise, so that joining them fills their union. A kind's paths
// always have the same commands, so that SVG can blend one pose into the next.
import ./timber { Piece, Point, depth }
import ./view { View }

// `facing` is the direction that the wall looks out in.
pub data Wall { path: Text, facing: Point }

// The walls are drawn first, in order. A piece never tilts so far that its front is hidden.
pub data Outline { walls: [Wall; 2], front: Text }

// `flooded` is how much of a ring's inner wall is hidden by the water that it lies around.
pub fn outline(piece: Piece, view: View, flooded: F64 = 0.0) -> Outline {
  if piece.kind.is_ring { ring_outline(piece, view, flooded) } else { beam_outline(piece, view) }
}

pub fn Outline.silhouette(self) -> Text { "{@walls[0].path}{@walls[1].path}{@front}" }

fn beam_outline(piece: Piece, view: View) -> Outline {
  [along, across, through] = piece.axes()
  (half_length, half_depth) = (piece.kind.length / 2.0, through * (depth / 2.0))
  Outline {
    walls: [
      beam_wall(view, along, half_length, 0.5, through),
      beam_wall(view, across, 0.5, half_length, through),
    ],
    front: rectangle(view, half_depth, along * half_length, across * 0.5),
  }
}

// Of the two walls at either end of an axis, returns the one that the view can see.
fn beam_wall(view: View, axis: Point, distance: F64, half_span: F64, through: Point) -> Wall {
  facing = if axis.dot(view.toward) < 0.0 { -axis } else { axis }
  span = through.cross(facing) * half_span
  Wall { path: rectangle(view, facing * distance, span, through * (depth / 2.0)), facing }
}

fn rectangle(view: View, center: Point, x: Point, y: Point) -> Text {
  view.polygon([center - x - y, center + x - y, center + x + y, center - x + y])
}

fn ring_outline(piece: Piece, view: View, flooded: F64) -> Outline {
  through = piece.axes()[2]
  side = through.cross(view.toward).normalize() else panic("no view looks straight through a ring")
  near = side.cross(through)
  (outer, front) = (piece.kind.length / 2.0, through * (depth / 2.0))
  inner = outer - 1.0
  Outline {
    walls: [
      Wall {
        path: ring_wall(view, front, through * flooded - front, side * inner, near * -inner),
        facing: near,
      },
      Wall { path: ring_wall(view, front, -front, side * outer, near * outer), facing: near },
    ],
    front: circle(view, front, near * outer, side * outer)
      + circle(view, front, side * inner, near * inner),
  }
}

// The half of a cylinder that runs from `side` through `bulge` to the other side.
fn ring_wall(view: View, front: Point, back: Point, side: Point, bulge: Point) -> Text {
  "M{view.at(front + side)}{half_circle(view, front, side, bulge)}"
    + "L{view.at(back - side)}{half_circle(view, back, -side, bulge)}Z"
}

fn circle(view: View, center: Point, x: Point, y: Point) -> Text {
  "M{view.at(center + x)}{half_circle(view, center, x, y)}{half_circle(view, center, -x, -y)}Z"
}

// Two Bézier curves, from center + x through center + y to center - x.
fn half_circle(view: View, center: Point, x: Point, y: Point) -> Text {
  handle = 0.5523
  points = [x + y * handle, y + x * handle, y, y - x * handle, y * handle - x, -x]
  "C{points.map(point => view.at(center + point)).join(" ")}"
}
