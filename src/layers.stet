// Decides what is painted over what, since SVG has no depth of its own.
// Things are painted a layer at a time, and in their own order within a layer.
import vectors { Vec2, vec2 }
import ./solid { Solid, Sweep }
import ./view { camera }

// Returns the lowest layer for each thing that puts it over all that it hides during the sweep.
pub fn layers_for(sweeps: [Sweep]) -> List<Int> {
  bounds = sweeps.map(bounds_of)
  var hides = List.filled(sweeps.size, List<Int>())
  for index, sweep in sweeps {
    for other in 0..index {
      if not bounds[index].meets(bounds[other]) or looks_apart(sweep, sweeps[other]) { continue }

      // If no plane parts them, the two only come close, and their centers will do.
      direction = sweep.parting(sweeps[other]) else sweeps[other].from.center - sweep.from.center
      if direction.dot(camera.toward) > 0.0 {
        hides[other].push(index)
      } else {
        hides[index].push(other)
      }
    }
  }

  var layers = List.filled(sweeps.size, 0), is_visited = List.filled(sweeps.size, false)
  for index in 0..sweeps.size { place(index, hides, edit layers, edit is_visited) }
  layers
}

// Three things can each hide the next, and then no order is right. One of the three is ignored.
fn place(index: Int, hides: [List<Int>], edit layers: List<Int>, edit is_visited: List<Bool>) {
  if is_visited[index] { return }
  is_visited[index] = true
  for behind in hides[index] {
    place(behind, hides, edit layers, edit is_visited)
    layers[index] = max(layers[index], layers[behind] + Int(behind > index))
  }
}

// Whether the camera sees a gap between the two all through the sweep.
fn looks_apart(a: Sweep, b: Sweep) -> Bool {
  [a.from, b.from].any(solid => solid.axes.any(edge => {
    across = edge.cross(camera.toward).normalize() else return false
    [across, -across].any(way => a.from.is_before(b.from, way) and a.to.is_before(b.to, way))
  }))
}

// A rectangle in the picture.
pub data Bounds { low: Vec2<F64>, high: Vec2<F64> }

pub fn Bounds.of(solid: Solid) -> Bounds {
  reach = vec2(solid.reach(camera.right), solid.reach(camera.down))
  Bounds { low: camera.spot(solid.center) - reach, high: camera.spot(solid.center) + reach }
}

pub fn Bounds.union(self, other: Bounds) -> Bounds {
  Bounds { low: @low.min(other.low), high: @high.max(other.high) }
}

fn Bounds.meets(self, other: Bounds) -> Bool {
  @low.x < other.high.x
    and other.low.x < @high.x
    and @low.y < other.high.y
    and other.low.y < @high.y
}

fn bounds_of(sweep: Sweep) -> Bounds { Bounds.of(sweep.from).union(Bounds.of(sweep.to)) }
