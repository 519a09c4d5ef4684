// The colors of the categories and of their arcs.
import colors { Color }
import ./crossings
import ./folding { Arc, Wheel }
import ./ordering

// The first ten categories' hues are picked by eye. Each further ten are the same ones, turned by a
// different part of the smallest gap between them, so that they fall on none of the earlier ones.
const hues = [255.0, 55.0, 165.0, 355.0, 305.0, 105.0, 210.0, 25.0, 135.0, 280.0]
const smallest_hue_gap = 25.0
const golden_fraction = 0.618034

fn tint(category: Size, lightness: F64, chroma: F64) -> Color {
  turn = F64(category / hues.size) * golden_fraction
  degrees = hues[category % hues.size] + (turn - turn.floor()) * smallest_hue_gap
  colors.oklab(lightness, chroma * degrees.to_radians().cos(), chroma * degrees.to_radians().sin())
}

pub fn category_color(category: Size) -> Color { tint(category, 0.6, 0.14) }

test "no two of the first fifty categories share a color" {
  expect Set.of(List.filled_by(50, category => "{category_color(category)}")).size == 50
}

// Neighbors get different shades of their category's hue, and a folded arc is grayer.
fn arc_color(arc: Arc, place: Size) -> Color {
  if arc.partners.size > 1 { return tint(arc.category, 0.7, 0.045) }
  tint(arc.category, [0.56, 0.73, 0.64][place % 3], 0.135)
}

// Returns each arc's color. Places are counted from where the first category starts, so that its
// shades run on across the top.
pub fn arc_colors(wheel: Wheel, order: [Size]) -> List<Color> {
  start = ordering.stretches(wheel, order)[0].first
  place_of = crossings.places(order)
  List.filled_by(order.size, arc => {
    arc_color(wheel.arcs[arc], (place_of[arc] - start).floor_mod(order.size))
  })
}
