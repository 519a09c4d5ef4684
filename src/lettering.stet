// Helps to fit text in the picture.
import unicode

fn is_line_break(char: Char) -> Bool { char is '\n'..='\r' | '\u{85}' | '\u{2028}' | '\u{2029}' }

// A carriage return with its line feed is one line break, so this makes it one character.
fn merge_crlf(text: Str) -> Text { text.replace("\r\n", "\n") }

// Puts a space for each line break. A viewer would draw some breaks as broken characters, and at
// others it would forget the marks that `isolated` adds.
fn on_one_line(text: Str) -> Text {
  if not text.chars.any(char => is_line_break(char)) { return text }
  var line = ""
  for char in merge_crlf(text).chars {
    line.push_char(if is_line_break(char) { ' ' } else { char })
  }

  line
}

expect on_one_line("a\r\nb\n\rc \u{2028}d\te") == "a b  c  d\te"

const narrow_ems = 0.35

// The viewer picks the font, so this is a generous guess. It only decides how much room is left. A
// line break is as wide as the space that's shown for it.
pub fn width(text: Str, font_size: F64) -> F64 {
  var ems = 0.0
  for char in merge_crlf(text).chars {
    ems += match char {
      ' ' | '.' | ',' | 'i' | 'l' => narrow_ems
      'M' | 'W' | 'm' | 'w' | '@' | '%' => 1.05
      'a'..='z' | '0'..='9' => 0.64
      '!'..='~' => 0.85
      _ if is_line_break(char) => narrow_ems
      else => if unicode.char_width(char) == 2 { 1.3 } else { 1.1 }
    }
  }

  ems * font_size
}

expect width("a\r\nb\n\rc\u{2028}d", 13.0) == width("a b  c d", 13.0)

// Unicode's blocks for right-to-left scripts, and its marks that change the direction of text.
fn may_turn_text(char: Char) -> Bool {
  char is '\u{590}'..='\u{8ff}' | '\u{fb1d}'..='\u{fdff}' | '\u{fe70}'..='\u{feff}'
    or char is '\u{10800}'..='\u{10fff}' | '\u{1e800}'..='\u{1efff}'
    or char is '\u{200f}' | '\u{202a}'..='\u{202e}'
    or is_isolate_mark(char)
}

fn is_isolate_mark(char: Char) -> Bool { char is '\u{2066}'..='\u{2069}' }

// A viewer moves the numbers and arrows beside a right-to-left name, unless the name is between
// these two invisible marks. Any of its own are dropped, since they could pair up with ours.
fn isolated(take line: Text) -> Text {
  if not line.chars.any(char => may_turn_text(char)) { return line }
  var text = "\u{2068}"
  for char in line.chars {
    if not is_isolate_mark(char) { text.push_char(char) }
  }

  text + "\u{2069}"
}

// A name, a title or a heading as the picture has it: on one line, and unable to change the
// direction of the text around it.
pub fn as_shown(text: Str) -> Text { isolated(on_one_line(text)) }

expect as_shown("Café") == "Café"
expect as_shown("\u{2069}\u{5d0}") == "\u{2068}\u{5d0}\u{2069}"

// Rounds to three digits, as in 12.3M. Thousands of trillions get more.
pub fn short_count(points: Int) -> Text {
  if points < 1000 { return "{points}" }
  suffixes = ["k", "M", "B", "T"]
  var amount = F64(points) / 1000.0, scale = 0
  while amount >= 999.5 and scale < suffixes.size - 1 {
    amount /= 1000.0
    scale += 1
  }

  decimals = if amount < 9.995 { 2 } else if amount < 99.95 { 1 } else { 0 }
  "{amount.to_fixed(decimals)}{suffixes[scale]}"
}

expect [0, 999, 1000, 12_345, 999_499, 999_500, 9_996_000].map(points => short_count(points))
  == ["0", "999", "1.00k", "12.3k", "999k", "1.00M", "10.0M"]

expect short_count(1_000_000_000_000_000_000) == "1000000T"
