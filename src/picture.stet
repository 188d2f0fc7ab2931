// Puts the whole SVG together.
import markup
import vectors { vec2 }
import ./cards
import ./drafting_table
import ./figure
import ./fixtures
import ./ids
import ./keyframes { Keys }
import ./layers { Bounds }
import ./marker
import ./scene { Scene }
import ./solid { Solid, Sweep }
import ./timber { Point }
import ./view { camera, number }
import ./woodwork

// Something that moves: how it's drawn, and the space that it fills at each tick.
data Thing { drawing: Html, shadow: Html, solids: List<Solid> }

pub fn draw(scene: Scene, has_cards: Bool) -> Text {
  Scene { entries, plot_count, yard, film, people } = scene
  var things = List.filled_by(film.tracks.size, index => {
    track = film.tracks[index]
    keys = Keys.of(track)
    Thing {
      drawing: woodwork.draw(keys, is_marked: index == film.marked),
      shadow: woodwork.shadow(keys),
      solids: track.map(piece => Solid.of(piece)),
    }
  })

  for person in people {
    keys = Keys.of(person.stances)
    things.push(Thing {
      drawing: figure.draw(keys),
      shadow: figure.shadow(keys),
      solids: person.stances.map(figure.space),
    })
  }

  frame = frame_around(things, drafting_table.landmarks(yard) + fixtures.landmarks(plot_count))
  var foreground: Html = "", added_height = 0.0
  if has_cards {
    spread = cards.lay_out(entries, frame, drafting_table.bare_from(yard))
    spots = marker.track(film.rests, film.rest_ticks, spread.stations())
    foreground = "{spread.draw()}{marker.draw(spots, spread.pixel)}"
    added_height = max(spread.bottom() - frame.high.y, 0.0)
  }

  (corner, size) = (frame.low, frame.high - frame.low + vec2(0.0, added_height))
  var drawings = List<Html>()
  for index, thing in things { drawings.push(definition_of(index, thing)) }

  title = entries.map(entry => entry.word.text).join(" → ")
  page: Html = """
    <svg xmlns="http://www.w3.org/2000/svg" viewBox="{number(corner.x)} {number(corner.y)} {number(size.x)} {number(size.y)}">
    <title>{title}</title>
    <defs>
    <filter id="{ids.prefix}soft"><feGaussianBlur stdDeviation="2.6"/></filter>
    {drafting_table.definitions()}{fixtures.definitions()}{woodwork.definitions()}{drawings}</defs>
    {drafting_table.draw(yard, plot_count, added_height)}
    <g color="#0b1a2c" fill="currentColor" opacity=".36" filter="url(#{ids.prefix}soft)">{fixtures.shadows(plot_count)}{things.map(thing => thing.shadow)}</g>
    {fixtures.draw(yard, plot_count)}
    {stack(things, film.duration)}{foreground}</svg>
    """
  ids.fill_in(page.xml() + "\n")
}

// Only these two functions know what a thing's id is.
fn definition_of(index: Int, thing: Thing) -> Html {
  "<g id='{ids.prefix}thing-{index}'>{thing.drawing}</g>\n"
}

fn use_of(index: Int, is_shown: Keys<Bool>) -> Html {
  (at_first, switching) = (keyframes.display(is_shown.first()), keyframes.show_when(is_shown))
  "<use href='#{ids.prefix}thing-{index}' display='{at_first}'>{switching}</use>\n"
}

// Takes in the landmarks, and everything that moves wherever it goes.
fn frame_around(things: [Thing], landmarks: [Point]) -> Bounds {
  var bounds = Bounds.of(things[0].solids[0])
  for thing in things {
    for solid in thing.solids { bounds = bounds.union(Bounds.of(solid)) }
  }

  for spot in landmarks.map(point => camera.spot(point)) {
    bounds = bounds.union(Bounds { low: spot, high: spot })
  }

  margin = vec2(35.0, 35.0)
  Bounds { low: bounds.low - margin, high: bounds.high + margin }
}

// SVG can't reorder its elements as it plays. So each thing is defined once and has a `use` in
// every layer that it ever needs, and exactly one of those is displayed at a time.
fn stack(things: [Thing], duration: Int) -> List<Html> {
  var by_tick = List<List<Int>>(), previous = List<Sweep<Solid>>()
  for tick in 0..duration {
    sweeps = things.map(thing => Sweep { from: thing.solids[tick], to: thing.solids[tick + 1] })
    by_tick.push(if sweeps == previous { by_tick[tick - 1] } else { layers.layers_for(sweeps) })
    previous = sweeps
  }

  by_tick.push(by_tick[0])
  var entries = List<(Int, Html)>()
  for index in 0..things.size {
    history = Keys.of(by_tick.map(tick_layers => tick_layers[index]))
    for layer in Set.of(history.keys.map(key => key.value)) {
      entries.push((layer, use_of(index, history.map(current => current == layer))))
    }
  }

  entries.sorted_by(entry => entry.0).map(entry => entry.1)
}
