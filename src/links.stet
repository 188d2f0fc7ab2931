// Chooses which pieces of one word are reused where in the next.
import graph
import vectors { vec3 }
import ./building { Slot }
import ./timber { Kind, Piece, rounding }

// The piece in slot `from` of one word fills slot `to` of the next.
pub data Link { from: Int, to: Int }

// Pieces that keep their shape while they move. They may not have to move at all.
// `worth` says how much it would be missed if it were broken up.
pub data Assembly { links: List<Link>, turn: F64, worth: F64 }

// Reuses as many pieces of each kind as both words have. It takes whole syllables and letters
// where it can, and then single pieces.
pub fn between(from: [Slot], to: [Slot]) -> List<Assembly> {
  var taken = Taken {}, chosen = List<Assembly>()
  loop {
    found = candidates(from, to, taken).sorted_by(assembly => -assembly.worth)
    if found.is_empty() { break }
    for assembly in found {
      if taken.take_all(assembly.links) { chosen.push(assembly) }
    }
  }

  chosen + Kind.all.flat_map(kind => singles(from, to, taken, kind))
}

data Taken { from: Set<Int> = Set(), to: Set<Int> = Set() }

// Takes the slots of all the links, or returns false if any is taken already.
fn Taken.take_all(edit self, links: [Link]) -> Bool {
  if links.any(link => @from.has(link.from) or @to.has(link.to)) { return false }
  for link in links {
    @from.add(link.from)
    @to.add(link.to)
  }

  true
}

fn free_slots(slots: [Slot], taken: Set<Int>) -> List<Int> {
  List.filled_by(slots.size, index => index).filter(index => not taken.has(index))
}

fn parts(slots: [Slot], indexes: [Int], part_of: fn(Slot) -> Int) -> List<List<Int>> {
  indexes.group_by(index => part_of(slots[index])).values()
}

// Clockwise comes first, to win a tie.
const turns = [0.0, -90.0, 90.0, -180.0]

fn candidates(from: [Slot], to: [Slot], taken: Taken) -> List<Assembly> {
  (sources, targets) = (free_slots(from, taken.from), free_slots(to, taken.to))
  var found = List<Assembly>()

  target_syllables = parts(to, targets, slot => slot.syllable)
  for source in parts(from, sources, slot => slot.syllable) {
    for target in target_syllables {
      if source.size != target.size { continue }
      found.extend(fits(from, source, to, target).filter(fit => fit.links.size == source.size))
    }
  }

  target_letters = parts(to, targets, slot => slot.letter)
  for source in parts(from, sources, slot => slot.letter) {
    for target in target_letters { found.extend(fits(from, source, to, target)) }
  }

  found.filter(assembly => assembly.links.size >= 2 and assembly.worth > 0.0)
}

// Returns each way to lay the source's pieces over the target's so that at least one coincides.
fn fits(from: [Slot], source: [Int], to: [Slot], target: [Int]) -> List<Assembly> {
  var found = List<Assembly>()
  for turn in turns {
    turned = source.map(index => from[index].piece.turned(vec3(0.0, 0.0, 0.0), turn))
    for anchor in turned {
      for goal in target.map(index => to[index].piece) {
        if anchor.kind != goal.kind or anchor.turn_to(goal).abs() > rounding { continue }

        var links = List<Link>()
        for position, piece in turned {
          moved = piece.moved(goal.center - anchor.center)
          if target.first_where(index => to[index].piece.coincides(moved)) is some(index) {
            links.push(Link { from: source[position], to: index })
          }
        }

        is_whole = links.size == min(source.size, target.size)
        found.push(Assembly { links, turn, worth: worth(from, to, links, turn, is_whole) })
      }
    }
  }

  found
}

// More timber is better, and so is a letter that can be followed: one that stays whole, keeps its
// role and doesn't go far.
fn worth(from: [Slot], to: [Slot], links: [Link], turn: F64, is_whole: Bool) -> F64 {
  timber = links.sum(link => from[link.from].piece.kind.length)
  drift = links.sum(link => to[link.to].piece.center.x - from[link.from].piece.center.x)
  climb = links.sum(link => to[link.to].piece.center.y - from[link.from].piece.center.y)
  distance = drift.hypot(climb) / F64(links.size)
  keeps_role = from[links[0].from].role == to[links[0].to].role
  timber + 4.0 * F64(Int(is_whole) + Int(keeps_role)) - distance / 3.0 - turn.abs() / 60.0
}

// The work of carrying one piece. Picking it up at all counts as much as a short trip.
pub fn effort(from: Piece, to: Piece) -> F64 {
  if from.coincides(to) { return 0.0 }
  10.0 + (to.center - from.center).length() + from.turn_to(to).abs() / 15.0
}

// Pairs up what's left of one kind, with the least effort.
fn singles(from: [Slot], to: [Slot], taken: Taken, kind: Kind) -> List<Assembly> {
  sources = free_slots(from, taken.from).filter(index => from[index].piece.kind == kind)
  targets = free_slots(to, taken.to).filter(index => to[index].piece.kind == kind)
  costs = sources.flat_map(source => targets.map(target => {
    cost = effort(from[source].piece, to[target].piece) * 10.0
    u32(cost.to_int() else panic("an effort is finite"))
  }))

  var found = List<Assembly>()
  for row, column in graph.min_cost_assignment(sources.size, targets.size, costs) {
    chosen = column else continue
    link = Link { from: sources[row], to: targets[Int(chosen)] }
    turn = from[link.from].piece.turn_to(to[link.to].piece)
    found.push(Assembly { links: [link], turn, worth: 0.0 })
  }

  found
}
