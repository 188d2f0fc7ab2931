// Plays the SVG as a browser would, and says what's painted where. It only knows the part of SVG
// that moving things and cards are drawn with, and shares no code with what writes them.
import vectors { vec2 }
import ./view { Spot }

// A path, a rectangle, a circle or a line of text, with its points where the transforms put them.
pub data Mark { tag: Text, points: List<Spot> }

// `number` is the one in the thing's id.
pub data Painted { number: Int, marks: List<Mark> }

// The picture is looked at ten times a second.
pub type Player { root: Element, by_id: Map<Text, Element>, pub readonly duration: Int }

// `earlier` has the pictures that come before it on a web page, where an id means the first element
// that has it.
pub fn Player.new(svg: Str, earlier: [Text] = []) -> Player {
  root = parse(svg)
  var by_id = Map<Text, Element>()
  for picture in earlier { parse(picture).add_ids(edit by_id) }
  root.add_ids(edit by_id)
  Player { root, by_id, duration: root.last_tick() }
}

// The pieces and people that are displayed, in the order that they're painted.
pub fn Player.things(self, tick: Int) -> List<Painted> {
  @root.children.filter_map(element => {
    if element.tag != "use" or element.display(tick) == "none" { return none }
    number = element.attribute("href").cut_text("-thing-").1?.to_int() else panic("not a thing")
    Painted { number, marks: @marks(element, tick) }
  })
}

// What's in the blurred group, which has the trees' shadows and then each thing's.
pub fn Player.shadows(self, tick: Int) -> List<List<Mark>> {
  group = @root.children.first_where(element => element.attribute("filter").ends_with("-soft)"))
    else panic("there are no shadows")
  group.children.map(element => @marks(element, tick))
}

// `size` is the font's, in the direction where it's squashed most.
pub data Lettering { text: Text, corners: List<Spot>, size: F64 }
pub data PaperCard { corners: List<Spot>, lines: List<Lettering> }

pub fn Player.cards(self) -> List<PaperCard> {
  group =
    @root.children.first_where(element => element.attribute("id").ends_with("cards")) else return []
  expect group.last_tick() == 0 and group.attribute("text-anchor") == "middle"
  group.children.map(card => {
    matrix = card.numbers_at("transform", 0)
    squash = List
        .filled_by(180, degrees => {
          angle = F64(degrees).to_radians()
          (
            vec2(matrix[0], matrix[1]) * angle.cos() + vec2(matrix[2], matrix[3]) * angle.sin()
          ).length()
        })
        .min()
      else panic("there are angles")

    lines = card.children.filter(child => child.tag == "text").map(line => Lettering {
      text: line.text,
      corners: line.points(0).map(point => transformed("matrix", matrix, point)),
      size: line.numbers_at("font-size", 0)[0] * squash,
    })

    // The paper is painted over its shadow.
    paper = @marks(card, 0).last_where(mark => mark.tag == "rect") else panic("there's no paper")
    PaperCard { corners: paper.points, lines }
  })
}

// Where the marker's foot is, and a box around it and its shadow.
pub fn Player.marker(self, tick: Int) -> (Spot, List<Spot>) {
  group = @root.children.first_where(element => element.attribute("id").ends_with("marker"))
    else panic("there's no marker")
  foot = transformed("translate", group.children[0].numbers_at("transform", tick), vec2(0.0, 0.0))
  var low = foot, high = foot
  for point in @marks(group, tick).flat_map(mark => mark.points) {
    (low, high) = (low.min(point), high.max(point))
  }

  (foot, corners(low.x, low.y, high.x - low.x, high.y - low.y))
}

// The id of each element that has one, and the id that each link in the picture leads to.
pub fn Player.ids_and_links(self) -> (List<Text>, List<Text>) {
  attributes = @root.all_attributes()
  ids = attributes.filter(((name, _)) => name == "id").map(((_, id)) => id)
  links: List<Text> = attributes.filter_map(((name, value)) => {
    if name.ends_with("href") { return "{value.trim_prefix("#")}" }
    "{(try value.cut_text("url(").1).trim_prefix("#").cut(')').0}"
  })

  (ids, links)
}

pub fn Player.width(self) -> F64 { numbers(@root.attribute("viewBox"))[2] }

pub fn Player.is_in_frame(self, spot: Spot) -> Bool {
  [left, top, width, height] = numbers(@root.attribute("viewBox")) else panic("there's no frame")
  left < spot.x < left + width and top < spot.y < top + height
}

fn Player.marks(self, element: Element, tick: Int) -> List<Mark> {
  var marks: List<Mark> = match element.tag {
    "g" => element.children.flat_map(child => @marks(child, tick))
    "use" => @marks(@by_id.get(element.attribute("href")) else panic("a link is broken"), tick)
    else => [Mark { tag: element.tag, points: element.points(tick) }]
  }

  transform = element.attribute("transform").cut('(').0
  if transform == "" { return marks }
  amounts = element.numbers_at("transform", tick)
  for edit mark in marks {
    mark.points = mark.points.map(point => transformed(transform, amounts, point))
  }

  marks
}

fn transformed(kind: Str, amounts: [F64], point: Spot) -> Spot {
  match (kind, amounts) {
    ("translate", [x, y]) => point + vec2(x, y)
    ("rotate", [angle]) => point.rotate(vec2(angle.to_radians().cos(), angle.to_radians().sin()))
    ("matrix", [a, b, c, d, e, f]) => vec2(a, b) * point.x + vec2(c, d) * point.y + vec2(e, f)
    else => panic("{kind} isn't known")
  }
}

data Key { tick: Int, value: Text }

// An element's animations are kept by the attribute that they change, and not among its children.
type Element {
  tag: Text,
  attributes: Map<Text, Text>,
  animations: Map<Text, List<Key>> = Map(),
  children: List<Element> = [],
  text: Text = "",
}

fn Element.attribute(self, name: Str) -> Str { @attributes.get(name) else "" }

fn Element.add_ids(self, edit by_id: Map<Text, Element>) {
  if @attributes.get("id") is some(id) and not by_id.has("#{id}") { by_id["#{id}"] = self }
  for child in @children { child.add_ids(edit by_id) }
}

fn Element.all_attributes(self) -> List<(Text, Text)> {
  @attributes.map((name, value) => (name, value))
    + @children.flat_map(child => child.all_attributes())
}

fn Element.child_where(self, tag: Str) -> read Element {
  @children.first_where(child => child.tag == tag) else panic("there's no {tag}")
}

fn Element.last_tick(self) -> Int {
  own = @animations.map((_, keys) => keys[keys.size - 1].tick)
  (own + @children.map(child => child.last_tick())).max() else 0
}

fn Element.display(self, tick: Int) -> Str {
  keys = @animations.get("display") else return @attribute("display")
  keys[keys.partition_point(key => key.tick <= tick) - 1].value
}

// Between two keys, each number is blended in a straight line.
fn Element.numbers_at(self, name: Str, tick: Int) -> List<F64> {
  keys = @animations.get(name) else return numbers(@attribute(name))
  at = keys.partition_point(key => key.tick <= tick) - 1
  from = numbers(keys[at].value)
  next = keys.get(at + 1) else return from
  (to, share) = (numbers(next.value), F64(tick - keys[at].tick) / F64(next.tick - keys[at].tick))
  List.filled_by(from.size, index => from[index] + (to[index] - from[index]) * share)
}

fn Element.points(self, tick: Int) -> List<Spot> {
  if @tag == "path" {
    return @numbers_at("d", tick).chunks(2).map(pair => vec2(pair[0], pair[1]))
  }

  // A font is taken to reach its whole size above the baseline, and 0.3 of it below.
  if @tag == "text" {
    [x, y, size, length] = ["x", "y", "font-size", "textLength"].flat_map(
      name => @numbers_at(name, tick)
    ) else panic("a line has no size")
    return corners(x - length / 2.0, y - size, length, 1.3 * size)
  }

  if @tag == "ellipse" {
    [x, y, rx, ry] = ["cx", "cy", "rx", "ry"].map(name => @numbers_at(name, tick).first() else 0.0)
      else panic("there are four")
    return corners(x - rx, y - ry, 2.0 * rx, 2.0 * ry)
  }

  if @tag != "rect" { return [vec2(0.0, 0.0)] }

  [x, y] =
    ["x", "y"].map(name => @numbers_at(name, tick).first() else 0.0) else panic("there are two")
  [width, height] = ["width", "height"].flat_map(name => @numbers_at(name, tick))
    else panic("a rectangle has no size")
  corners(x, y, width, height)
}

fn corners(x: F64, y: F64, width: F64, height: F64) -> List<Spot> {
  [vec2(x, y), vec2(x + width, y), vec2(x + width, y + height), vec2(x, y + height)]
}

const separators = ascii_set_where(c => not (c is '0'..='9' | '.' | '-'))

fn numbers(text: Str) -> List<F64> {
  text.split_in(separators)
    .filter(part => part != "")
    .map(part => { part.to_float() else panic("{part} isn't a number") })
}

// test/playback.py gives the picture to a real XML parser, so this one takes it on trust.
fn parse(svg: Str) -> Element {
  var open: List<Element> = [Element { tag: "", attributes: Map() }]
  for part in svg.split('<') {
    (inside, some(text)) = part.cut('>') else continue
    if not inside.starts_with("/") {
      open.push(Element { ..start_tag(inside), text: unescaped(text) })
    }

    if not inside.starts_with("/") and not inside.ends_with("/") { continue }

    closed = open.pop() else panic("nothing is open")
    edit parent = open[open.size - 1]
    if closed.tag.starts_with("animate") {
      name = closed.attribute("attributeName")
      if name == "transform" {
        expect parent.attribute(name).starts_with(closed.attribute("type") + "(")
      }

      parent.animations[name] = keys_of(closed)
    } else {
      parent.children.push(closed)
    }
  }

  open[0].child_where("svg")
}

fn unescaped(text: Str) -> Text {
  text
    .replace("&lt;", "<")
    .replace("&gt;", ">")
    .replace("&quot;", "\"")
    .replace("&#39;", "'")
    .replace("&amp;", "&")
}

// Whether two convex shapes have a gap between them.
pub fn are_apart(a: [Spot], b: [Spot]) -> Bool { has_parting_edge(a, b) or has_parting_edge(b, a) }

fn has_parting_edge(shape: [Spot], other: [Spot]) -> Bool {
  List.filled_by(shape.size, at => at).any(at => other.all(spot => is_beyond(spot, shape, at)))
}

// A shape's corners go clockwise, as a rectangle's do.
fn is_beyond(spot: Spot, shape: [Spot], edge: Int) -> Bool {
  (shape[(edge + 1) % shape.size] - shape[edge]).cross(spot - shape[edge]) < 0.0
}

pub fn PaperCard.has(self, spot: Spot) -> Bool { not has_parting_edge(@corners, [spot]) }

fn start_tag(inside: Str) -> Element {
  quoted = inside.replace("\"", "'")
  (tag, rest) = quoted.cut(' ')
  var attributes = Map<Text, Text>()
  for pair in (rest else "").split('\'').list().chunks(2) {
    if pair is [name, value] { attributes[name.trim().trim_suffix("=")] = value }
  }

  Element { tag, attributes }
}

fn keys_of(animation: Element) -> List<Key> {
  ticks = numbers(animation.attribute("dur"))[0] * 10.0
  (times, values) =
    (numbers(animation.attribute("keyTimes")), animation.attribute("values").split(';').list())
  List.filled_by(times.size, index => {
    time = times[index] * ticks
    expect (time - time.round()).abs() < 0.01
    Key { tick: time.round().to_int() else panic("a time is finite"), value: values[index] }
  })
}
