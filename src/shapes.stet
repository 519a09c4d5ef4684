// SVG paths around a wheel whose center is the origin.
import math { pi }
import ./angles { Span }

// Curves that SVG has no command for are drawn as lines of about this length.
const step_length = 6.0

pub data Point { x: F64, y: F64 }

pub fn polar(radius: F64, angle: F64) -> Point {
  Point { x: radius * angle.sin(), y: -radius * angle.cos() }
}

pub fn number(value: F64) -> Text {
  text = value.to_fixed(2)
  if text == "-0.00" { "0.00" } else { text }
}

pub fn Point.pair(self) -> Text { "{number(@x)},{number(@y)}" }

// Follows a circle. It goes in two halves, as one command is ill-defined for nearly a whole turn.
fn along(radius: F64, from: F64, to: F64) -> Text {
  command = "A{number(radius)},{number(radius)} 0 0 {if to > from { 1 } else { 0 }}"
  halfway = if (to - from).abs() > pi / 2.0 {
    "{command} {polar(radius, (from + to) / 2.0).pair()}"
  } else {
    ""
  }

  "{halfway}{command} {polar(radius, to).pair()}"
}

// A piece of a ring.
pub fn band(span: Span, inner: F64, outer: F64) -> Text {
  "M{polar(outer, span.start).pair()}{along(outer, span.start, span.end)}"
    + "L{polar(inner, span.end).pair()}{along(inner, span.end, span.start)}Z"
}

// Crosses the wheel on nearly the circle that meets its rim at right angles. Two such circles only
// cross if their ends alternate, so the picture has no crossings that the score doesn't count.
fn across(radius: F64, from: F64, to: F64) -> Text {
  apart = (to - from).cos().acos()
  handle = radius * (1.0 - 2.0 / 3.0 * (1.0 - ((pi - apart) / 4.0).tan().powi(2)))
  "C{polar(handle, from).pair()} {polar(handle, to).pair()} {polar(radius, to).pair()}"
}

// One side of a ribbon's point. It bends with the wheel, where a straight line would cut into it.
fn spiral(from_radius: F64, from: F64, to_radius: F64, to: F64) -> Text {
  steps = 1 + ((to - from).abs() * to_radius / step_length).to_int_clamped(0, 100)
  var path = ""
  for step in 1..=steps {
    part = F64(step) / F64(steps)
    point = polar(from_radius + (to_radius - from_radius) * part, from + (to - from) * part)
    path.add("L{point.pair()}")
  }

  path
}

// The tail is square on the rim. The head narrows from the shoulder, to a point on the rim.
pub fn ribbon(tail: Span, head: Span, shoulder: F64, rim: F64) -> Text {
  "M{polar(rim, tail.start).pair()}{along(rim, tail.start, tail.end)}"
    + "L{polar(shoulder, tail.end).pair()}{across(shoulder, tail.end, head.start)}"
    + spiral(shoulder, head.start, rim, head.middle())
    + spiral(rim, head.middle(), shoulder, head.end)
    + "{across(shoulder, head.end, tail.start)}Z"
}
