// Makes the SVG file: one wheel, or two side by side, with a title above and a key below.
import markup
import ./angles
import ./drawing { Drawing, Extent, Period, name_size, note_size }
import ./folding { Wheel }
import ./ledger { Ledger }
import ./lettering { as_shown }
import ./palette { category_color }
import ./shapes { Point, number }
import ./slices

// Sizes are in pixels.
const margin = 28.0
const title_size = 22.0
const heading_size = 17.0
const heading_line_gap = 5.0
const key_row_height = 22.0
const key_entry_padding = 30.0  // An entry's swatch, and the space on both sides of its name.

const explanation =
  "Ribbons have the color of the partner that the points leave, and point to where they go."

// Where everything goes. The origin is the center of an only wheel, or halfway between two. The y
// of a text is its baseline.
data Page {
  top_left: Point,
  width: F64,
  height: F64,
  wheel_offset: F64,  // how far each wheel is from the origin
  title_y: F64,
  heading_y: F64,    // of a heading's lower line
  key: List<Point>,  // the top left of each category's entry
  explanation_y: F64,
}

// Puts the key's entries in centered rows, from `top` down. Returns their places, and where the key
// ends.
fn lay_out_key(name_widths: [F64], top: F64, max_width: F64) -> (List<Point>, F64) {
  var rows = List<List<F64>>(), used = 0.0
  for name_width in name_widths {
    width = key_entry_padding + name_width
    if rows.is_empty() or used + width > max_width {
      rows.push([])
      used = 0.0
    }

    rows[rows.size - 1].push(width)
    used += width
  }

  var places = List<Point>(), y = top
  for row in rows {
    var x = -row.sum() / 2.0
    for width in row {
      places.push(Point { x, y })
      x += width
    }

    y += key_row_height
  }

  (places, y)
}

// The page grows to hold everything. `extent` is the room that one wheel needs.
fn Page.fit(
  extent: Extent,
  wheel: Wheel,
  title: Str,
  period_names: [Text],
  categories: [Text],
) -> Page {
  heading_y = extent.top - margin
  var reach = extent.reach, wheel_offset = 0.0, title_y = heading_y
  if wheel.is_comparison() {
    // Both wheels get the same room, which holds either one's heading too.
    for name in period_names {
      reach = max(reach, lettering.width(name, heading_size) / 2.0)
    }

    wheel_offset = reach + margin / 2.0
    reach += wheel_offset
    title_y = heading_y - 2.0 * heading_size - margin
  }

  reach = max(reach, lettering.width(title, title_size) / 2.0)
  category_widths = categories.map(name => lettering.width(name, name_size))
  for width in category_widths { reach = max(reach, width / 2.0) }

  (key, key_end) = lay_out_key(category_widths, extent.bottom + margin, 2.0 * reach)
  explanation_y = key_end + note_size
  top = title_y - title_size - margin
  Page {
    top_left: Point { x: -reach - margin, y: top },
    width: 2.0 * (reach + margin),
    height: explanation_y + margin - top,
    wheel_offset,
    title_y,
    heading_y,
    key,
    explanation_y,
  }
}

// Moves the earlier period's part of the picture to the left, and the later one's to the right.
fn Page.side_by_side(self, wheel: Wheel, part: fn(Period) -> Html) -> List<Html> {
  if not wheel.is_comparison() { return [part(:only)] }
  var parts = List<Html>()
  for (period, x) in [(Period.earlier, -@wheel_offset), (Period.later, @wheel_offset)] {
    parts.push("<g transform=\"translate({number(x)} 0)\">\n{part(period)}</g>\n")
  }

  parts
}

// A period's name, over its total points.
fn Page.heading(self, wheel: Wheel, period: Period, name: Str) -> Html {
  total = wheel.periods[period.index].sum(ribbon => ribbon.points).with_noun("point", "points")
  name_y = number(@heading_y - heading_size - heading_line_gap)
  """
    <g id="{period.id("heading")}" text-anchor="middle">
    <text y="{name_y}" font-size="{heading_size}">{as_shown(name)}</text>
    <text y="{number(@heading_y)}" fill="#667">{total}</text></g>

    """
}

fn Page.key_entries(self, categories: [Text]) -> List<Html> {
  var entries = List<Html>()
  for category, place in @key {
    entries.push("""
      <g transform="translate({number(place.x)} {number(place.y)})">
      <rect width="12" height="12" rx="2" fill="{category_color(category)}"/>
      <text x="18" y="11">{as_shown(categories[category])}</text></g>

      """)
  }

  entries
}

// `wheels` has the wheels' shapes, and `lettered` their headings and names.
fn Page.to_svg(self, title: Str, wheels: [Html], lettered: [Html], key: [Html]) -> Html {
  (x, y) = (number(@top_left.x), number(@top_left.y))
  (width, height) = (number(@width), number(@height))
  """
    <svg xmlns="http://www.w3.org/2000/svg" width="{width}" height="{height}" viewBox="{x} {y} {width} {height}">
    <title>{as_shown(title)}</title>
    <rect x="{x}" y="{y}" width="{width}" height="{height}" fill="#fff"/>
    {wheels}<g font-family="Helvetica, Arial, sans-serif" font-size="{name_size}" fill="#223">
    <text y="{number(@title_y)}" text-anchor="middle" font-size="{title_size}">{as_shown(title)}</text>
    {lettered}<g id="key">
    {key}</g>
    <text y="{number(@explanation_y)}" text-anchor="middle" font-size="{note_size}" fill="#667">{explanation}</text>
    </g>
    </svg>

    """
}

// The periods' names are only shown if there are two to compare.
pub fn draw(
  supplied: Ledger,
  wheel: Wheel,
  order: [Size],
  title: Str,
  period_names: [Text],
) -> Text {
  // What becomes angles is this wheel, in this order, with its arcs exactly divided.
  claim before angles.measure(measured, around, divided) {
    measured == wheel
      and around == order
      and divided.size == wheel.periods.size
      and every period, ends in divided { ends == slices.divide(wheel.periods[period], order) }
  }

  claim angles.measure.calls.size == 1

  drawn = Drawing.new(supplied, wheel, order)
  page = Page.fit(drawn.extent(), wheel, title, period_names, supplied.categories)
  wheels = page.side_by_side(wheel, period => drawn.rings_and_ribbons(period))
  lettered = page.side_by_side(wheel, period => {
    names = drawn.all_labels(period)
    if period is :only { return names }
    "{page.heading(wheel, period, period_names[period.index])}{names}"
  })

  svg = page.to_svg(title, wheels, lettered, page.key_entries(supplied.categories))
  svg.xml()  // This copies the picture, so it's done here, once the parts have been freed.
}
