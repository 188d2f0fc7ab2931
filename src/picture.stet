// Puts the whole SVG together.
import markup
import vectors { vec2 }
import ./layers { Bounds }
import ./solid { Solid, Sweep }
import ./timber { Piece }
import ./view { number }
import ./woodwork

pub fn draw(title: Str, pieces: [Piece]) -> Text {
  solids = pieces.map(piece => Solid.of(piece))
  var bounds = Bounds.of(solids[0])
  for solid in solids { bounds = bounds.union(Bounds.of(solid)) }
  (corner, size) = (bounds.low - vec2(40.0, 40.0), bounds.high - bounds.low + vec2(80.0, 80.0))

  piece_layers = layers.layers_for(solids.map(solid => Sweep.still(solid)))
  order = List.filled_by(pieces.size, index => index).sorted_by(index => piece_layers[index])
  wood = order.map(index => woodwork.draw(pieces[index]))

  page: Html = """
    <svg xmlns="http://www.w3.org/2000/svg" viewBox="{number(corner.x)} {number(corner.y)} {number(size.x)} {number(size.y)}">
    <title>{title}</title>
    <defs>{woodwork.definitions()}</defs>
    <rect x="{number(corner.x)}" y="{number(corner.y)}" width="100%" height="100%" fill="#5d8079"/>
    {wood}
    </svg>
    """
  page.xml() + "\n"
}
