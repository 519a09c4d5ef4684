// Places the names in two columns that bend around the wheel, and leads a line from each arc to its
// name. Names keep their arcs' order, so the lines don't cross.
import math { pi, tau }
import ./shapes { Point, polar }

pub const line_height = 17.0

// The level stroke at the end of a leader, which keeps the name clear of its neighbors' leaders.
const tick_length = 14.0
const shortest_leader = 14.0

// A leader may run this many times as far sideways as outward.
const max_slant = 2.2

// The columns follow a circle, but leave it along a tangent this many radians from its top and
// bottom. On the circle itself, names there would have to move far sideways to gain one line.
const peak_angle = 0.5

pub type Side = left | right

// The name starts at `anchor` and runs away from the wheel. The leader goes from the arc to there.
pub data Label { side: Side, anchor: Point, leader: List<Point> }

fn Side.of_angle(angle: F64) -> Side {
  if angle < pi { :right } else { :left }
}

pub fn Side.sign(self) -> F64 {
  if self is :right { 1.0 } else { -1.0 }
}

// The curve that the names line up on.
data Guide { radius: F64 }

fn Guide.peak(self) -> F64 { @radius / peak_angle.cos() }

fn Guide.radius_at(self, angle: F64) -> F64 {
  from_pole = angle.cos().abs().acos()
  @radius / max(peak_angle - from_pole, 0.0).cos()
}

fn Guide.angle_at(self, y: F64, side: Side) -> F64 {
  x = if y.abs() < @radius * peak_angle.cos() {
    (@radius * @radius - y * y).sqrt()
  } else {
    (@peak() - y.abs()).abs() / peak_angle.tan()
  }

  from_top = x.atan2(-y)
  if side is :right { from_top } else { tau - from_top }
}

// Neighboring names that have been pushed into one block.
data Block { count: Int, total_top: F64 }

fn Block.top(self) -> F64 { @total_top / F64(@count) }

// Moves ascending heights as little as possible, so that they're a line apart and within `limit` of
// zero. This is the pool-adjacent-violators algorithm. The heights have to fit.
fn spread(wanted: [F64], limit: F64) -> List<F64> {
  // With a line taken off for each name above it, no height may be less than the one before.
  var blocks = List<Block>()
  for index, y in wanted {
    var block = Block { count: 1, total_top: y - F64(index) * line_height }
    while blocks.last() is some(above) and above.top() > block.top() {
      block = Block {
        count: block.count + above.count,
        total_top: block.total_top + above.total_top,
      }

      _ = blocks.pop()
    }

    blocks.push(block)
  }

  lowest_top = limit - F64(wanted.size - 1) * line_height
  var heights = List<F64>()
  for block in blocks {
    top = max(min(block.top(), lowest_top), -limit)
    for _ in 0..block.count { heights.push(top + F64(heights.size) * line_height) }
  }

  heights
}

// Returns the angle of each arc's name, or none if one side has too many to fit.
fn Guide.fit(self, angles: [F64]) -> List<F64>? {
  var moved = copy angles
  for side in Side.all {
    var column = List.filled_by(angles.size, index => index)
    column.retain(index => Side.of_angle(angles[index]) == side)
    column.sort_by(index => side.sign() * angles[index])
    if F64(column.size) * line_height > 2.0 * @peak() { return none }
    wanted = column.map(index => polar(@radius_at(angles[index]), angles[index]).y)
    for row, y in spread(wanted, @peak() - 1.0) { moved[column[row]] = @angle_at(y, side) }
  }

  moved
}

// The leader leaves the wheel straight outward, and then eases around it to the name.
fn Guide.label(self, wheel_radius: F64, from: F64, to: F64) -> Label {
  steps = 16
  var leader = List.filled_by(steps + 1, step => {
    part = F64(step) / F64(steps)
    angle = from + (to - from) * part * part * (3.0 - 2.0 * part)
    polar(wheel_radius + (@radius_at(angle) - wheel_radius) * part, angle)
  })

  side = Side.of_angle(from)
  anchor = Point { x: leader[steps].x + side.sign() * tick_length, y: leader[steps].y }
  leader.push(anchor)
  Label { side, anchor, leader }
}

// Returns a label for each angle. The columns move outward until the names fit, and no leader
// slants too much to follow.
pub fn place(angles: [F64], wheel_radius: F64) -> List<Label> {
  var clearance = shortest_leader
  loop {
    guide = Guide { radius: wheel_radius + clearance }
    if guide.fit(angles) is some(moved) {
      furthest = List.filled_by(angles.size, i => (moved[i] - angles[i]).abs()).max() else 0.0
      if furthest * wheel_radius <= max_slant * clearance {
        return List.filled_by(angles.size, i => guide.label(wheel_radius, angles[i], moved[i]))
      }
    }

    clearance *= 1.1
  }
}
