// Writes values that change through the loop as SVG's own animation elements, which need no script.
import markup
import ./timing { ticks_per_second }
import ./view { number }

pub data Key<T> { tick: Int, value: T }

// The first key is at tick 0, and the last is at the end of the loop.
pub data Keys<T> { keys: List<Key<T>> }

// Takes a value for each tick.
pub fn Keys.of<T: Equal + Copy>(values: [T]) -> Keys<T> {
  without_holds(List.filled_by(values.size, tick => Key { tick, value: values[tick] }))
}

pub fn Keys.map<T, U: Equal + Copy>(self, f: fn(T) -> U) -> Keys<U> {
  without_holds(@keys.map(key => Key { tick: key.tick, value: f(key.value) }))
}

// Keeps only the two ends of each run of equal values.
fn without_holds<T: Equal + Copy>(keys: [Key<T>]) -> Keys<T> {
  var kept = List<Key<T>>()
  for index, key in keys {
    is_held = 0 < index < keys.size - 1
      and keys[index - 1].value == key.value
      and keys[index + 1].value == key.value
    if not is_held { kept.push(key) }
  }

  Keys { keys: kept }
}

// The value at the start, which is what a viewer that doesn't animate shows.
pub fn Keys.first<T>(self) -> read T { @keys[0].value }

// Returns an animation element, or nothing if the value never changes.
fn animation(start_of_tag: Str, track: Keys<Text>) -> Html {
  if track.keys.all(key => key.value == track.first()) { return "" }
  duration = track.keys[track.keys.size - 1].tick
  seconds = number(F64(duration) / F64(ticks_per_second))

  // Two more digits than the duration has put each key within a hundredth of a tick.
  places = "{duration}".size + 2
  times = track.keys.map(key => number(F64(key.tick) / F64(duration), places)).join(";")
  values = track.keys.map(key => key.value).join(";")

  // Html won't take data in an animation's attributes. This is all worked out from the geometry,
  // and none of it is the user's text.
  markup.any_html(
    "<{start_of_tag} dur='{seconds}s' repeatCount='indefinite' keyTimes='{times}' values='{values}'/>"
  )
}

// These two go inside the element that they animate.
pub fn reshape(paths: Keys<Text>) -> Html { animation("animate attributeName='d'", paths) }

pub fn recolor(colors: Keys<Text>) -> Html { animation("animate attributeName='fill'", colors) }

pub type Transform = translate | rotate

// Wraps the content in a group that moves or turns.
pub fn transformed(kind: Transform, amounts: Keys<Text>, content: Html) -> Html {
  motion = animation("animateTransform attributeName='transform' type='{kind.name}'", amounts)
  "<g transform='{kind.name}({amounts.first()})'>{motion}{content}</g>"
}

// Goes inside an element, and displays it during the ticks that begin with a true value.
pub fn show_when(is_shown: Keys<Bool>) -> Html {
  displays: Keys<Text> = is_shown.map(shown => display(shown))
  animation("animate attributeName='display' calcMode='discrete'", displays)
}

pub fn display(is_shown: Bool) -> Literal {
  if is_shown { "inline" } else { "none" }
}
