// Draws the wheel as an SVG file.
import colors { Color }
import markup
import ./angles { Angles, Span }
import ./crossings
import ./folding { Arc, Wheel }
import ./ledger { Ledger }
import ./shapes { number }
import ./slices { End, points_going }

// Sizes are in pixels. The rings are measured outward from the rim, where the ribbons end.
const tip_length = 26.0
const arc_inner = 2.0
const arc_outer = 18.0
const category_inner = 21.0
const category_outer = 24.0
const margin = 28.0

type Drawing {
  supplied: read Ledger,
  wheel: read Wheel,
  order: [Size],
  divided: List<List<End>>,
  angles: Angles,
  rim: F64,
  names: List<Text>,    // by arc
  shades: List<Color>,  // by arc
}

// The first few hues are picked by eye, and the rest are spaced by the golden angle.
fn tint(category: Size, lightness: F64, chroma: F64) -> Color {
  degrees =
    [255.0, 55.0, 165.0, 355.0, 305.0, 105.0, 210.0].get(category) else F64(category) * 137.5
  colors.oklab(lightness, chroma * degrees.to_radians().cos(), chroma * degrees.to_radians().sin())
}

fn category_color(category: Size) -> Color { tint(category, 0.6, 0.14) }

// Neighbors get different shades of their category's hue, and a folded arc is grayer.
fn arc_color(arc: Arc, place: Size) -> Color {
  if arc.partners.size > 1 { return tint(arc.category, 0.7, 0.045) }
  tint(arc.category, [0.56, 0.73, 0.64][place % 3], 0.135)
}

fn arc_name(supplied: Ledger, arc: Arc) -> Text {
  if arc.partners is [only] { return supplied.partners[only].name }
  "Other {supplied.categories[arc.category]} ({arc.partners.size})"
}

fn Drawing.new(supplied: Ledger, wheel: Wheel, order: [Size]) -> Drawing {
  divided = slices.divide(wheel.ribbons, order)
  place_of = crossings.places(order)
  Drawing {
    supplied,
    wheel,
    order,
    angles: angles.measure(wheel, order, divided),
    divided,
    rim: max(290.0, 3.5 * F64(order.size)),  // A wheel with many names grows to keep up with them.
    names: wheel.arcs.map(arc => arc_name(supplied, arc)),
    shades: List.filled_by(order.size, arc => arc_color(wheel.arcs[arc], place_of[arc])),
  }
}

// The heaviest are drawn first, so that they don't hide the thin ones.
fn Drawing.ribbons(self) -> List<Html> {
  @wheel.ribbons.sorted_indexes((a, b) => a.points > b.points).map(index => @ribbon(index))
}

fn Drawing.ribbon(self, index: Size) -> Html {
  ribbon = @wheel.ribbons[index]
  path = shapes.ribbon(@angles.tails[index], @angles.heads[index], @rim - tip_length, @rim)
  color = @shades[ribbon.from]
  tip = "{@names[ribbon.from]} → {@names[ribbon.to]}: {ribbon.points.with_commas()}"
  "<path d=\"{path}\" fill=\"{color}\" stroke=\"{color}\"><title>{tip}</title></path>\n"
}

fn Drawing.arc(self, arc: Size) -> Html {
  path = shapes.band(@angles.arcs[arc], @rim + arc_inner, @rim + arc_outer)
  color = @shades[arc]
  outgoing = points_going(@divided[arc], :outgoing).with_commas()
  incoming = points_going(@divided[arc], :incoming).with_commas()
  var tip = "{@names[arc]}: {outgoing} out, {incoming} in"
  partners = @wheel.arcs[arc].partners
  if partners.size > 1 {
    for partner in partners { tip.add("\n{@supplied.partners[partner].name}") }
  }

  "<path d=\"{path}\" fill=\"{color}\" stroke=\"{color}\"><title>{tip}</title></path>\n"
}

// A thin ring joins each category's arcs.
fn Drawing.category_rings(self) -> List<Html> {
  var rings = List<Html>()
  for arcs in @order.chunks_by(arc => @wheel.arcs[arc].category) {
    category = @wheel.arcs[arcs[0]].category
    span = Span { start: @angles.arcs[arcs[0]].start, end: @angles.arcs[arcs[arcs.size - 1]].end }
    path = shapes.band(span, @rim + category_inner, @rim + category_outer)
    name = @supplied.categories[category]
    rings.push(
      "<path d=\"{path}\" fill=\"{category_color(category)}\"><title>{name}</title></path>\n"
    )
  }

  rings
}

pub fn draw(supplied: Ledger, wheel: Wheel, order: [Size]) -> Text {
  drawing = Drawing.new(supplied, wheel, order)
  reach = drawing.rim + category_outer + margin
  (corner, size) = (number(-reach), number(2.0 * reach))
  svg: Html = """
    <svg xmlns="http://www.w3.org/2000/svg" viewBox="{corner} {corner} {size} {size}">
    <rect x="{corner}" y="{corner}" width="{size}" height="{size}" fill="#fff"/>
    <g id="ribbons" fill-opacity="0.66" stroke-width="0.4" stroke-linejoin="round">
    {drawing.ribbons()}</g>
    <g id="arcs" stroke-width="0.4">
    {order.map(arc => drawing.arc(arc))}</g>
    <g id="categories">
    {drawing.category_rings()}</g>
    </svg>

    """
  svg.xml()
}
