// Decides what is painted over what, since SVG has no depth of its own.
// Things are painted a layer at a time, and in their own order within a layer.
import graph { Graph }
import vectors { Vec2, vec2 }
import ./solid { Solid, Sweep, direction_between }
import ./timber { rounding }
import ./view { camera }

// Returns the lowest layer for each thing that puts it over what it hides during the sweep.
pub fn layers_for(sweeps: [Sweep<Solid>]) -> List<Int> {
  var hides = hidden_by_each(sweeps)
  loop {
    order = Graph.of_lists(hides).reverse_toposort() catch cycle {
      give_up_thinnest(edit hides, cycle.nodes.map(node => Int(node)), sweeps)
      continue
    }

    var layers = List.filled(sweeps.size, 0)
    for front in order.map(node => Int(node)) {
      for back in hides[front] {
        layers[front] = max(layers[front], layers[back] + Int(back > front))
      }
    }

    return layers
  }
}

// For each thing, lists those that it hides some part of.
fn hidden_by_each(sweeps: [Sweep<Solid>]) -> List<List<Int>> {
  bounds = sweeps.map(bounds_of)
  var hides = List.filled(sweeps.size, List<Int>())
  for index, sweep in sweeps {
    for other in 0..index {
      if not bounds[index].meets(bounds[other]) or overlap(sweep, sweeps[other]) <= rounding {
        continue
      }

      // If no plane parts them, the two only come close, and their centers will do.
      direction =
        direction_between(sweep, sweeps[other]) else sweeps[other].from.center - sweep.from.center
      if direction.dot(camera.toward) > 0.0 {
        hides[other].push(index)
      } else {
        hides[index].push(other)
      }
    }
  }

  hides
}

// When each thing in a cycle hides the next, no order is right, and one has to be painted under
// what it hides. That shows least where the two overlap least.
fn give_up_thinnest(edit hides: List<List<Int>>, cycle: [Int], sweeps: [Sweep<Solid>]) {
  (front, back) = List
      .filled_by(cycle.size, at => (cycle[at], cycle[(at + 1) % cycle.size]))
      .min_by(((a, b)) => overlap(sweeps[a], sweeps[b]))
    else panic("a cycle is empty")
  hides[front].retain(other => other != back)
}

// How far the two would have to be moved for the camera to see a gap between them all through the
// sweep. It's negative if there's a gap already.
fn overlap(a: Sweep<Solid>, b: Sweep<Solid>) -> F64 {
  var least = F64.infinity()
  for solid in [a.from, b.from] {
    for edge in solid.axes {
      across = edge.cross(camera.toward).normalize() else continue
      for way in [across, -across] {
        least = min(least, -min(a.from.gap_to(b.from, way), a.to.gap_to(b.to, way)))
      }
    }
  }

  least
}

// A rectangle in the picture.
pub data Bounds { low: Vec2<F64>, high: Vec2<F64> }

pub fn Bounds.of(solid: Solid) -> Bounds {
  reach = vec2(solid.reach(camera.right), solid.reach(camera.down))
  Bounds { low: camera.spot(solid.center) - reach, high: camera.spot(solid.center) + reach }
}

pub fn Bounds.union(self, other: Bounds) -> Bounds {
  Bounds { low: @low.min(other.low), high: @high.max(other.high) }
}

fn Bounds.meets(self, other: Bounds) -> Bool {
  @low.x < other.high.x
    and other.low.x < @high.x
    and @low.y < other.high.y
    and other.low.y < @high.y
}

fn bounds_of(sweep: Sweep<Solid>) -> Bounds { Bounds.of(sweep.from).union(Bounds.of(sweep.to)) }
