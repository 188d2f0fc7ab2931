// How the model is flattened into the picture. Both views are parallel projections, so a piece
// keeps its outline wherever it's carried, and only changes it when it turns.
import vectors { Vec2, vec2, vec3 }
import ./timber { Point }

// A position in the picture, where y runs down.
pub type Spot = Vec2<F64>

// `toward` points from the model to the eye or the lamp.
pub data View { right: Point, down: Point, toward: Point }

const pixels_per_beam = 10.0

// The camera is high enough to show the courtyard, and square enough to keep the letters readable.
pub const camera = looking_from(yaw: 14.0, pitch: 27.0)

fn looking_from(yaw: F64, pitch: F64) -> View {
  (y, p) = (yaw.to_radians(), pitch.to_radians())
  View {
    right: vec3(y.cos(), 0.0, -y.sin()) * pixels_per_beam,
    down: vec3(y.sin() * p.sin(), -p.cos(), y.cos() * p.sin()) * pixels_per_beam,
    toward: vec3(y.sin() * p.cos(), p.sin(), y.cos() * p.cos()),
  }
}

// Takes a point to where the camera sees its shadow on the table.
pub const lamp = lit_from(vec3(-0.5, 1.0, 0.55))

fn lit_from(toward: Point) -> View {
  slope = toward / toward.y
  View {
    right: camera.right - vec3(0.0, camera.right.dot(slope), 0.0),
    down: camera.down - vec3(0.0, camera.down.dot(slope), 0.0),
    toward,
  }
}

pub fn View.spot(self, point: Point) -> Spot { vec2(point.dot(@right), point.dot(@down)) }

// Returns the point's coordinates in the picture, as SVG writes them.
pub fn View.at(self, point: Point) -> Text {
  spot = @spot(point)
  "{number(spot.x)} {number(spot.y)}"
}

pub fn View.polygon(self, corners: [Point]) -> Text {
  "M{corners.map(corner => @at(corner)).join(" ")}Z"
}

// Returns the SVG transform that draws on the plane with this origin and these two axes.
pub fn View.plane(self, origin: Point, x_axis: Point, y_axis: Point) -> Text {
  (x, y) = (@spot(x_axis), @spot(y_axis))
  "matrix({[x.x, x.y, y.x, y.y].map(value => number(value, 3)).join(" ")} {@at(origin)})"
}

// Adding zero turns -0 into 0, so that equal values are written alike.
pub fn number(value: F64, places: Int = 1) -> Text { "{value.round_to(places) + 0.0}" }
