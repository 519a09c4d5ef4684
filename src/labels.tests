const wheel_radius = 300.0

// Some arcs that are next to each other, starting at one of 64 places around the wheel.
data Crowd { place: Place, extra: Extra }
type Place = Int where 0 <= it < 64
type Extra = Int where 0 <= it <= 12

fn turn(a: Point, b: Point, c: Point) -> F64 {
  (b.x - a.x) * (c.y - a.y) - (b.y - a.y) * (c.x - a.x)
}

fn lines_cross(a: [Point], b: [Point]) -> Bool {
  for i in 1..a.size {
    for j in 1..b.size {
      if turn(a[i - 1], a[i], b[j - 1]) * turn(a[i - 1], a[i], b[j]) < 0.0
          and turn(b[j - 1], b[j], a[i - 1]) * turn(b[j - 1], b[j], a[i]) < 0.0 {
        return true
      }
    }
  }

  false
}

// A name is taken to be 13 pixels high, and of any length.
fn covers(label: Label, point: Point) -> Bool {
  (point.y - label.anchor.y).abs() < 6.5 and (point.x - label.anchor.x) * label.side.sign() > 0.0
}

fn expect_readable(angles: [F64]) {
  labels = place(angles, wheel_radius)
  expect labels.size == angles.size
  for index, label in labels {
    expect label.leader[0] == polar(wheel_radius, angles[index])
    expect label.leader.last() == label.anchor
    expect label.leader.all(point => point.x.hypot(point.y) > wheel_radius - 1e-6)
    expect label.anchor.x * label.side.sign() > 0.0
    expect label.anchor.x.hypot(label.anchor.y) > wheel_radius + line_height / 2.0
    for other in labels[..index] {
      expect other.side != label.side
        or (other.anchor.y - label.anchor.y).abs() > line_height - 1e-6
      expect not lines_cross(label.leader, other.leader)
      expect not other.leader.any(point => covers(label, point))
      expect not label.leader.any(point => covers(other, point))
    }
  }
}

test "a name with room stays beside its arc" {
  angle = each(0.1, 1.0, 3.0, 4.5, 6.1)
  end = place([angle], wheel_radius)[0].leader.reversed()[1]
  expect (end.x.atan2(-end.y) - angle).cos() > 1.0 - 1e-9
}

test "a crowd spreads evenly around its middle" {
  expect spread([-90.0, 0.0, 0.0, 0.0, 99.0, 100.0], 100.0)
    == [-90.0, -17.0, 0.0, 17.0, 83.0, 100.0]
}

test "names and leaders keep clear of each other and the wheel" (crowds: [Crowd?; 4]) {
  var slots = Set<Int>()
  for crowd in crowds.filter_map(crowd => crowd) {
    for offset in 0..=crowd.extra { slots.add((crowd.place * 10 + offset) % 640) }
  }

  expect_readable(slots.map(slot => (F64(slot) + 0.5) * tau / 640.0))
}

test "more names in one spot than fit beside the wheel" {
  start = each(0.001, 1.5, 3.1, 6.1)
  expect_readable(List.filled_by(90, index => start + F64(index) * 0.002))
}
