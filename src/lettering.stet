// Helps to fit text in the picture.
import unicode

// The viewer picks the font, so this is a generous guess. It only decides how much room is left.
pub fn width(text: Str, font_size: F64) -> F64 {
  var ems = 0.0
  for char in text.chars {
    ems += match char {
      ' ' | '.' | ',' | 'i' | 'l' => 0.35
      'M' | 'W' | 'm' | 'w' | '@' | '%' => 1.05
      'a'..='z' | '0'..='9' => 0.64
      else => if unicode.char_width(char) == 2 { 1.3 } else { 0.85 }
    }
  }

  ems * font_size
}

// Rounds to three digits, as in 12.3M. Thousands of trillions get more.
pub fn short_count(points: Int) -> Text {
  if points < 1000 { return "{points}" }
  suffixes = ["k", "M", "B", "T"]
  var amount = F64(points) / 1000.0, scale = 0
  while amount >= 999.5 and scale < suffixes.size - 1 {
    amount /= 1000.0
    scale += 1
  }

  decimals = if amount < 9.995 { 2 } else if amount < 99.95 { 1 } else { 0 }
  "{amount.to_fixed(decimals)}{suffixes[scale]}"
}

expect [0, 999, 1000, 12_345, 999_499, 999_500, 9_996_000].map(points => short_count(points))
  == ["0", "999", "1.00k", "12.3k", "999k", "1.00M", "10.0M"]

expect short_count(1_000_000_000_000_000_000) == "1000000T"
