// How a partner's or an arc's points have changed since the earlier period.
import ./ledger { max_points }

// The points out plus the points in.
type Traffic = Int where 0 <= it <= 2 * max_points

// The change as a whole percentage of `before`, without its sign. Halves round up.
fn percent_moved(before: Traffic, after: Traffic) -> i128 {
  require before > 0
  claim (2 * result - 1) * before <= 200 * (after - before).abs() < (2 * result + 1) * before

  (200 * i128((after - before).abs()) + before) / (2 * i128(before))
}

pub fn describe(before: Traffic, after: Traffic) -> Text {
  // A fall is never shown as a rise, nor a rise as a fall.
  claim if result.starts_with("+") { after > before }
  claim if result.starts_with("-") { after < before }

  if before == 0 {
    return if after == 0 { "0%" } else { "new" }
  }

  percent = percent_moved(before, after)
  sign = if percent == 0 { "" } else if after > before { "+" } else { "-" }
  "{sign}{percent}%"
}
