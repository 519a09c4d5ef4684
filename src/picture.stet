// Draws the wheel as an SVG file. With two periods, it's drawn for each, side by side.
import colors { Color }
import markup
import math { tau }
import ./angles { Layout, Span }
import ./change
import ./folding { Wheel }
import ./labels { Label }
import ./ledger { Ledger }
import ./lettering { as_shown }
import ./ordering
import ./palette { category_color }
import ./shapes { number }
import ./slices { End, points_going, total_points }

// Sizes are in pixels. The rings are measured outward from the rim, where the ribbons end.
const shortest_tip = 26.0
const arc_inner = 2.0
const arc_outer = 18.0
const category_inner = 21.0
const category_outer = 24.0
const margin = 28.0
const name_size = 13.0
const note_size = 11.0
const heading_size = 17.0
const title_size = 22.0
const label_padding = 5.0
const key_row_height = 22.0

const explanation =
  "Ribbons have the color of the partner that the points leave, and point to where they go."

// What a wheel on the page shows. `index` is its place in a list that's by period.
table Period | index: Size | id_prefix: Str {
  only       | 0           | ""
  earlier    | 0           | "earlier-"
  later      | 1           | "later-"
}

fn periods_of(wheel: Wheel) -> List<Period> {
  if wheel.is_comparison() { [:earlier, :later] } else { [:only] }
}

fn Period.id(self, group: Str) -> Text { "{@id_prefix}{group}" }

type Drawing {
  supplied: read Ledger,
  wheel: read Wheel,
  order: [Size],
  divided: List<List<List<End>>>,  // by period, and then by arc
  layout: Layout,
  rim: F64,
  shoulder: F64,
  names: List<Text>,    // by arc
  shades: List<Color>,  // by arc
}

// A wide ribbon needs a long tip to look pointed. All tips are as long as the widest one needs,
// since ribbons only stay apart if they cross the same circle.
fn tip_length(heads: [Span], rim: F64) -> F64 {
  widest = heads.map(span => span.end - span.start).max() else panic("a wheel has ribbons")
  max(shortest_tip, rim * min(0.25 * widest, 0.3))
}

expect tip_length([Span { start: 0.0, end: 0.1 }], 300.0) == shortest_tip
expect tip_length([Span { start: 0.0, end: 0.1 }, Span { start: 1.0, end: 2.0 }], 300.0) == 75.0

fn Drawing.new(supplied: Ledger, wheel: Wheel, order: [Size]) -> Drawing {
  divided = wheel.periods.map(ribbons => slices.divide(ribbons, order))
  layout = angles.measure(wheel, order, divided)
  rim = max(290.0, 3.5 * F64(order.size))  // A wheel with many names grows to keep up with them.
  shoulder = rim - tip_length(layout.periods.flat_map(period => period.heads), rim)
  Drawing {
    supplied,
    wheel,
    order,
    layout,
    divided,
    rim,
    shoulder,
    names: wheel.arcs.map(arc => arc.name(supplied, as_shown)),
    shades: palette.arc_colors(wheel, order),
  }
}

// The heaviest are drawn first, so that they don't hide the thin ones.
fn Drawing.ribbons(self, period: Period) -> List<Html> {
  @wheel.periods[period.index]
    .sorted_indexes((a, b) => a.points > b.points)
    .map(index => @ribbon(period, index))
}

fn Drawing.ribbon(self, period: Period, index: Size) -> Html {
  ribbon = @wheel.periods[period.index][index]
  measured = @layout.periods[period.index]
  path = shapes.ribbon(measured.tails[index], measured.heads[index], @shoulder, @rim)
  color = @shades[ribbon.from]
  tip = "{@names[ribbon.from]} → {@names[ribbon.to]}: {ribbon.points.with_commas()}"
  "<path d=\"{path}\" fill=\"{color}\" stroke=\"{color}\"><title>{tip}</title></path>\n"
}

// The later period's totals end in the arc's change.
fn Drawing.change_note(self, period: Period, arc: Size) -> Text {
  if period is not :later { return "" }
  (before, after) = (@divided[Period.earlier.index][arc], @divided[Period.later.index][arc])
  " ({change.describe(total_points(before), total_points(after))})"
}

fn Drawing.arc(self, period: Period, arc: Size) -> Html {
  path = shapes.band(@layout.periods[period.index].arcs[arc], @rim + arc_inner, @rim + arc_outer)
  color = @shades[arc]
  outgoing = points_going(@divided[period.index][arc], :outgoing).with_commas()
  incoming = points_going(@divided[period.index][arc], :incoming).with_commas()
  var tip = "{@names[arc]}: {outgoing} out, {incoming} in{@change_note(period, arc)}"
  partners = @wheel.arcs[arc].partners
  if partners.size > 1 {
    for partner in partners { tip.add("\n{as_shown(@supplied.partners[partner].name)}") }
  }

  "<path d=\"{path}\" fill=\"{color}\" stroke=\"{color}\"><title>{tip}</title></path>\n"
}

// A thin ring joins each category's arcs.
fn Drawing.category_rings(self, period: Period) -> List<Html> {
  spans = @layout.periods[period.index].arcs
  var rings = List<Html>()
  for stretch in ordering.stretches(@wheel, @order) {
    category = stretch.category
    var span = Span {
      start: spans[@order[stretch.first]].start,
      end: spans[@order[stretch.last]].end,
    }

    if span.start > span.end { span.start -= tau }  // It stretches across the top.
    path = shapes.band(span, @rim + category_inner, @rim + category_outer)
    name = as_shown(@supplied.categories[category])
    rings.push(
      "<path d=\"{path}\" fill=\"{category_color(category)}\"><title>{name}</title></path>\n"
    )
  }

  rings
}

fn Drawing.totals(self, period: Period, arc: Size) -> Text {
  outgoing = lettering.short_count(points_going(@divided[period.index][arc], :outgoing))
  incoming = lettering.short_count(points_going(@divided[period.index][arc], :incoming))
  "{outgoing} out · {incoming} in{@change_note(period, arc)}"
}

// How far the label reaches to the left or right of the center.
fn Drawing.label_reach(self, period: Period, arc: Size, label: Label) -> F64 {
  label.anchor.x.abs()
    + 2.0 * label_padding
    + lettering.width(@names[arc], name_size)
    + lettering.width(@totals(period, arc), note_size)
}

// The name is next to the leader on either side, with the totals beyond it.
fn Drawing.label(self, period: Period, arc: Size, label: Label) -> Html {
  points = label.leader.map(point => point.pair()).join(" ")
  x = number(label.anchor.x + label.side.sign() * label_padding)
  y = number(label.anchor.y + 0.35 * name_size)
  name: Html = "<tspan>{@names[arc]}</tspan>"
  totals: Html = "<tspan font-size=\"{note_size}\" fill=\"#667\">{@totals(period, arc)}</tspan>"
  text: Html = match label.side {
    :right => "<text x=\"{x}\" y=\"{y}\">{name}\u{2002}{totals}</text>"
    :left => "<text x=\"{x}\" y=\"{y}\" text-anchor=\"end\">{totals}\u{2002}{name}</text>"
  }

  "<polyline points=\"{points}\" fill=\"none\" stroke=\"{@shades[arc]}\"/>{text}\n"
}

// A period's name and its total points. `y` is the total's baseline.
fn Drawing.heading(self, period: Period, name: Str, y: F64) -> Html {
  total = @wheel.periods[period.index].sum(ribbon => ribbon.points).with_noun("point", "points")
  name_y = number(y - heading_size - label_padding)
  """
    <g id="{period.id("heading")}" text-anchor="middle">
    <text y="{name_y}" font-size="{heading_size}">{as_shown(name)}</text>
    <text y="{number(y)}" fill="#667">{total}</text></g>

    """
}

// Moves the earlier period's part of the picture to the left, and the later one's to the right.
fn Drawing.side_by_side(self, offset: F64, part: fn(Period) -> Html) -> List<Html> {
  if not @wheel.is_comparison() { return [part(:only)] }
  var parts = List<Html>()
  for (period, x) in [(Period.earlier, -offset), (Period.later, offset)] {
    parts.push("<g transform=\"translate({number(x)} 0)\">\n{part(period)}</g>\n")
  }

  parts
}

fn Drawing.rings_and_ribbons(self, period: Period) -> Html {
  """
    <g id="{period.id("ribbons")}" fill-opacity="0.66" stroke-width="0.4" stroke-linejoin="round">
    {@ribbons(period)}</g>
    <g id="{period.id("arcs")}" stroke-width="0.4">
    {@order.map(arc => @arc(period, arc))}</g>
    <g id="{period.id("categories")}">
    {@category_rings(period)}</g>

    """
}

fn Drawing.all_labels(self, period: Period, placed: [Label]) -> Html {
  labeled = @order.map(arc => @label(period, arc, placed[arc]))
  "<g id=\"{period.id("names")}\">\n{labeled}</g>\n"
}

// Lists the categories in centered rows, from `top` down. Returns the key and where it ends.
fn Drawing.key(self, top: F64, max_width: F64) -> (List<Html>, F64) {
  widths = @supplied.categories.map(name => 30.0 + lettering.width(name, name_size))
  var rows = List<List<Size>>(), used = 0.0
  for category, width in widths {
    if rows.is_empty() or used + width > max_width {
      rows.push([])
      used = 0.0
    }

    rows[rows.size - 1].push(category)
    used += width
  }

  var entries = List<Html>(), y = top
  for row in rows {
    var x = -row.sum(category => widths[category]) / 2.0
    for category in row {
      entries.push("""
        <g transform="translate({number(x)} {number(y)})">
        <rect width="12" height="12" rx="2" fill="{category_color(category)}"/>
        <text x="18" y="11">{as_shown(@supplied.categories[category])}</text></g>

        """)
      x += widths[category]
    }

    y += key_row_height
  }

  (entries, y)
}

// The periods' names are only shown if there are two to compare.
pub fn draw(
  supplied: Ledger,
  wheel: Wheel,
  order: [Size],
  title: Str,
  period_names: [Text],
) -> Text {
  // What becomes angles is this wheel, in this order, with its arcs exactly divided.
  claim before angles.measure(measured, around, divided) {
    measured == wheel
      and around == order
      and divided.size == wheel.periods.size
      and every period, ends in divided { ends == slices.divide(wheel.periods[period], order) }
  }

  claim angles.measure.calls.size == 1

  drawing = Drawing.new(supplied, wheel, order)
  radius = drawing.rim + category_outer
  placed = labels.place(drawing.layout.rooms.map(room => room.middle()), radius)

  // Each wheel gets the same room, which holds all of its text.
  var wheel_reach = radius, top = -radius, bottom = radius
  if wheel.is_comparison() {
    for name in period_names {
      wheel_reach = max(wheel_reach, lettering.width(name, heading_size) / 2.0)
    }
  }

  for arc, label in placed {
    for period in periods_of(wheel) {
      wheel_reach = max(wheel_reach, drawing.label_reach(period, arc, label))
    }

    for point in label.leader {
      wheel_reach = max(wheel_reach, point.x.abs())
      top = min(top, point.y)
      bottom = max(bottom, point.y)
    }
  }

  // The page grows to hold everything, and keeps the wheels around its middle.
  offset = if wheel.is_comparison() { wheel_reach + margin / 2.0 } else { 0.0 }
  var reach = max(offset + wheel_reach, lettering.width(title, title_size) / 2.0)
  for name in supplied.categories { reach = max(reach, lettering.width(name, name_size) / 2.0) }

  heading_y = top - margin
  title_y = if wheel.is_comparison() { heading_y - 2.0 * heading_size - margin } else { heading_y }
  wheels = drawing.side_by_side(offset, period => drawing.rings_and_ribbons(period))
  lettered = drawing.side_by_side(offset, period => {
    names = drawing.all_labels(period, placed)
    if period is :only { return names }
    "{drawing.heading(period, period_names[period.index], heading_y)}{names}"
  })

  (key, key_end) = drawing.key(bottom + margin, 2.0 * reach)
  explanation_y = key_end + note_size
  page_top = title_y - title_size - margin
  (x, y) = (number(-reach - margin), number(page_top))
  (width, height) = (number(2.0 * (reach + margin)), number(explanation_y + margin - page_top))
  svg: Html = """
    <svg xmlns="http://www.w3.org/2000/svg" width="{width}" height="{height}" viewBox="{x} {y} {width} {height}">
    <title>{as_shown(title)}</title>
    <rect x="{x}" y="{y}" width="{width}" height="{height}" fill="#fff"/>
    {wheels}<g font-family="Helvetica, Arial, sans-serif" font-size="{name_size}" fill="#223">
    <text y="{number(title_y)}" text-anchor="middle" font-size="{title_size}">{as_shown(title)}</text>
    {lettered}<g id="key">
    {key}</g>
    <text y="{number(explanation_y)}" text-anchor="middle" font-size="{note_size}" fill="#667">{explanation}</text>
    </g>
    </svg>

    """
  svg.xml()
}
