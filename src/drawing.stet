// Draws each period's wheel around the origin, with its ribbons, arcs, rings and names.
import colors { Color }
import markup
import math { tau }
import ./angles { Layout, Span }
import ./change
import ./folding { Wheel }
import ./labels { Label }
import ./ledger { Ledger }
import ./lettering { as_shown }
import ./ordering
import ./palette { category_color }
import ./shapes { number }
import ./slices { End, points_going, total_points }

// Sizes are in pixels. The rings are measured outward from the rim, where the ribbons end.
const shortest_tip = 26.0
const arc_inner = 2.0
const arc_outer = 18.0
const category_inner = 21.0
const category_outer = 24.0
pub const name_size = 13.0
pub const note_size = 11.0
const label_padding = 5.0

// What a wheel on the page shows. `index` is its place in a list that's by period.
pub table Period | index: Size | id_prefix: Str {
  only           | 0           | ""
  earlier        | 0           | "earlier-"
  later          | 1           | "later-"
}

fn periods_of(wheel: Wheel) -> List<Period> {
  if wheel.is_comparison() { [:earlier, :later] } else { [:only] }
}

pub fn Period.id(self, group: Str) -> Text { "{@id_prefix}{group}" }

pub type Drawing {
  supplied: read Ledger,
  wheel: read Wheel,
  order: [Size],
  divided: List<List<List<End>>>,  // by period, and then by arc
  layout: Layout,
  rim: F64,
  shoulder: F64,
  names: List<Text>,         // by arc
  shades: List<Color>,       // by arc
  placed: List<Label>,       // by arc
  totals: List<List<Text>>,  // by period, and then by arc
}

// A wide ribbon needs a long tip to look pointed. All tips are as long as the widest one needs,
// since ribbons only stay apart if they cross the same circle.
fn tip_length(heads: [Span], rim: F64) -> F64 {
  widest = heads.map(span => span.end - span.start).max() else panic("a wheel has ribbons")
  max(shortest_tip, rim * min(0.25 * widest, 0.3))
}

expect tip_length([Span { start: 0.0, end: 0.1 }], 300.0) == shortest_tip
expect tip_length([Span { start: 0.0, end: 0.1 }, Span { start: 1.0, end: 2.0 }], 300.0) == 75.0

// The later period's totals end in the arc's change.
fn change_note(divided: [List<List<End>>], period: Period, arc: Size) -> Text {
  if period is not :later { return "" }
  (before, after) = (divided[Period.earlier.index][arc], divided[Period.later.index][arc])
  " ({change.describe(total_points(before), total_points(after))})"
}

fn short_totals(divided: [List<List<End>>], period: Period, arc: Size) -> Text {
  outgoing = lettering.short_count(points_going(divided[period.index][arc], :outgoing))
  incoming = lettering.short_count(points_going(divided[period.index][arc], :incoming))
  "{outgoing} out · {incoming} in{change_note(divided, period, arc)}"
}

pub fn Drawing.new(supplied: Ledger, wheel: Wheel, order: [Size]) -> Drawing {
  divided = wheel.periods.map(ribbons => slices.divide(ribbons, order))
  layout = angles.measure(wheel, order, divided)
  rim = max(290.0, 3.5 * F64(order.size))  // A wheel with many names grows to keep up with them.
  shoulder = rim - tip_length(layout.periods.flat_map(period => period.heads), rim)
  Drawing {
    supplied,
    wheel,
    order,
    rim,
    shoulder,
    names: wheel.arcs.map(arc => arc.name(supplied, as_shown)),
    shades: palette.arc_colors(wheel, order),
    placed: labels.place(layout.rooms.map(room => room.middle()), rim + category_outer),
    totals: periods_of(wheel).map(period => {
      List.filled_by(order.size, arc => short_totals(divided, period, arc))
    }),
    layout,
    divided,
  }
}

// A box that reaches equally far to the left and to the right of a wheel's center.
pub data Extent { reach: F64, top: F64, bottom: F64 }

// The box that holds any period's wheel, with its leaders and all of its text.
pub fn Drawing.extent(self) -> Extent {
  radius = @rim + category_outer
  var reach = radius, top = -radius, bottom = radius
  for arc, label in @placed {
    name_end = label.anchor.x.abs() + 2.0 * label_padding + lettering.width(@names[arc], name_size)
    for totals in @totals {
      reach = max(reach, name_end + lettering.width(totals[arc], note_size))
    }

    for point in label.leader {
      reach = max(reach, point.x.abs())
      top = min(top, point.y)
      bottom = max(bottom, point.y)
    }
  }

  Extent { reach, top, bottom }
}

// The heaviest are drawn first, so that they don't hide the thin ones.
fn Drawing.ribbons(self, period: Period) -> List<Html> {
  @wheel.periods[period.index]
    .sorted_indexes((a, b) => a.points > b.points)
    .map(index => @ribbon(period, index))
}

fn Drawing.ribbon(self, period: Period, index: Size) -> Html {
  ribbon = @wheel.periods[period.index][index]
  measured = @layout.periods[period.index]
  path = shapes.ribbon(measured.tails[index], measured.heads[index], @shoulder, @rim)
  color = @shades[ribbon.from]
  tip = "{@names[ribbon.from]} → {@names[ribbon.to]}: {ribbon.points.with_commas()}"
  "<path d=\"{path}\" fill=\"{color}\" stroke=\"{color}\"><title>{tip}</title></path>\n"
}

fn Drawing.arc(self, period: Period, arc: Size) -> Html {
  path = shapes.band(@layout.periods[period.index].arcs[arc], @rim + arc_inner, @rim + arc_outer)
  color = @shades[arc]
  outgoing = points_going(@divided[period.index][arc], :outgoing).with_commas()
  incoming = points_going(@divided[period.index][arc], :incoming).with_commas()
  var tip = "{@names[arc]}: {outgoing} out, {incoming} in{change_note(@divided, period, arc)}"
  partners = @wheel.arcs[arc].partners
  if partners.size > 1 {
    for partner in partners { tip.add("\n{as_shown(@supplied.partners[partner].name)}") }
  }

  "<path d=\"{path}\" fill=\"{color}\" stroke=\"{color}\"><title>{tip}</title></path>\n"
}

// A thin ring joins each category's arcs.
fn Drawing.category_rings(self, period: Period) -> List<Html> {
  spans = @layout.periods[period.index].arcs
  var rings = List<Html>()
  for stretch in ordering.stretches(@wheel, @order) {
    category = stretch.category
    var span = Span {
      start: spans[@order[stretch.first]].start,
      end: spans[@order[stretch.last]].end,
    }

    if span.start > span.end { span.start -= tau }  // It stretches across the top.
    path = shapes.band(span, @rim + category_inner, @rim + category_outer)
    name = as_shown(@supplied.categories[category])
    rings.push(
      "<path d=\"{path}\" fill=\"{category_color(category)}\"><title>{name}</title></path>\n"
    )
  }

  rings
}

// The name is next to the leader on either side, with the totals beyond it.
fn Drawing.label(self, period: Period, arc: Size) -> Html {
  label = @placed[arc]
  points = label.leader.map(point => point.pair()).join(" ")
  x = number(label.anchor.x + label.side.sign() * label_padding)
  y = number(label.anchor.y + 0.35 * name_size)
  name: Html = "<tspan>{@names[arc]}</tspan>"
  totals: Html =
    "<tspan font-size=\"{note_size}\" fill=\"#667\">{@totals[period.index][arc]}</tspan>"
  text: Html = match label.side {
    :right => "<text x=\"{x}\" y=\"{y}\">{name}\u{2002}{totals}</text>"
    :left => "<text x=\"{x}\" y=\"{y}\" text-anchor=\"end\">{totals}\u{2002}{name}</text>"
  }

  "<polyline points=\"{points}\" fill=\"none\" stroke=\"{@shades[arc]}\"/>{text}\n"
}

pub fn Drawing.rings_and_ribbons(self, period: Period) -> Html {
  """
    <g id="{period.id("ribbons")}" fill-opacity="0.66" stroke-width="0.4" stroke-linejoin="round">
    {@ribbons(period)}</g>
    <g id="{period.id("arcs")}" stroke-width="0.4">
    {@order.map(arc => @arc(period, arc))}</g>
    <g id="{period.id("categories")}">
    {@category_rings(period)}</g>

    """
}

pub fn Drawing.all_labels(self, period: Period) -> Html {
  labeled = @order.map(arc => @label(period, arc))
  "<g id=\"{period.id("names")}\">\n{labeled}</g>\n"
}
