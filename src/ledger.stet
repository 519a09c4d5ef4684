// What the analyst supplies: the partners, their categories, and the points that move between them.
import csv
import unicode

// With no more points than this in all, the wheel's length fits an Int and any score fits an i128.
pub const max_points = 1_000_000_000_000_000_000

pub type Points = Int where 0 <= it <= max_points

// `category` is an index into the ledger's categories.
pub data Partner { name: Text, category: Size }

// In a ledger, `from` and `to` are indexes of partners. On a wheel, they're indexes of arcs.
pub data Flow { from: Size, to: Size, points: Points }

// Categories are in the order in which they first appear, and partners in the order of their list.
// `periods` has each period's flows, the earlier first.
pub data Ledger { categories: List<Text>, partners: List<Partner>, periods: List<List<Flow>> }

pub type Source = partners | flows
pub data InputError { source: Source, message: Text }

// The cells are trimmed, and in the order in which their columns were asked for.
data Row { line: Size, cells: List<Str> }

fn Source.error_at(self, line: Int, problem: Str) -> InputError {
  InputError { source: self, message: "line {line}: {problem}" }
}

data DittoMark { line: Size }

// Two ditto marks are read as the quotes around one cell, which swallows the rows between them.
// Only a quoted cell can hold a separator, so its text is enough to tell.
fn looks_like_ditto(cell: Str, separator: csv.Separator) -> Bool {
  for byte in cell.bytes {
    if byte == separator { return cell.has('\n') or cell.has('\r') }
    if byte is '\n' | '\r' { return cell.has(separator) }
    if byte != ' ' { break }
  }

  false
}

fn refuse_dittos(reader: csv.Reader, separator: csv.Separator) {
  if reader.row.any(cell => looks_like_ditto(cell, separator)) {
    fail DittoMark { line: reader.line }
  }
}

// Moves to the next row that isn't blank. Spreadsheets write a blank row as a row of empty cells.
fn next_row(
  edit reader: csv.Reader,
  separator: csv.Separator,
  may_have_quotes: Bool = true,
) -> Bool {
  loop {
    has_row = reader.next() catch e {
      // A ditto mark can spoil the rest of its row. The reader still has the cells up to there.
      refuse_dittos(reader, separator)
      fail e
    }

    if not has_row { return false }
    if may_have_quotes { refuse_dittos(reader, separator) }
    if reader.row.any(cell => not unicode.trim(cell).is_empty()) { return true }
  }
}

fn read_header(edit reader: csv.Reader, separator: csv.Separator) -> List<Text> {
  if next_row(edit reader, separator) { reader.row.map(name => unicode.name_key(name)) } else { [] }
}

// Other columns can mislead a guess, so the right separator is the one that finds our columns.
fn find_separator(text: Str, columns: [Str]) -> csv.Separator {
  var guess = csv.guess_separator(text)
  candidates: [csv.Separator; 5] = [guess, ',', ';', '\t', '|']
  for separator in candidates {
    var reader = csv.reader(text, separator)
    header = read_header(edit reader, separator) catch e {
      if e is DittoMark(_) { guess = separator }  // It may have swallowed our columns.
      continue
    }

    if columns.all(column => header.any(name => name == column)) { return separator }
  }

  guess
}

const partner_columns: [Str; 2] = ["partner", "category"]
const repeated_header = "the header is repeated"

// A second list's header may not be a valid row of the first. It can have other columns, or a quote
// after its byte-order mark. So this reads the line as the start of a file.
fn starts_another_list(text: Str, line: Size, separator: csv.Separator) -> Bool {
  written = text.lines().get(line - 1) else return false
  var reader = csv.reader(written, separator)
  header = read_header(edit reader, separator) catch _ { return false }
  partner_columns.all(column => header.any(name => name == column))
}

fn each_row(source: Source, text: Str, columns: [Str], visit: fn(Row) fails InputError) {
  separator = find_separator(text, columns)
  var reader = csv.reader(text, separator), header = List<Text>()
  {
    header = read_header(edit reader, separator)
    var indexes = List<Int>()
    for column in columns {
      index = header.find_where(name => name == column)
        else fail InputError { source, message: "the header has no \"{column}\" column" }
      if header.count(name => name == column) > 1 {
        fail source.error_at(reader.line, "the header has more than one \"{column}\" column")
      }

      indexes.push(index)
    }

    has_quotes = text.has('"')  // Without any, no time is spent on the ignored columns.
    while next_row(edit reader, separator, has_quotes) {
      if reader.row.size != header.size {
        fail csv.ParseError { line: reader.line, kind: :wrong_cell_count }
      }

      var cells = List<Str>()
      for index in indexes {
        cell = unicode.trim(reader.row[index])
        if cell.is_empty() {
          fail source.error_at(reader.line, "the \"{header[index]}\" cell is empty")
        }

        cells.push(cell)
      }

      visit(Row { line: reader.line, cells })
    }
  } catch e {
    fail match e {
      InputError(error) => error
      csv.ParseError(_)
        if source is :partners
          and not header.is_empty()
          and starts_another_list(text, reader.line, separator) =>
            source.error_at(reader.line, repeated_header)
      csv.ParseError(error) => source.error_at(error.line, "{error.kind.message()}")
      DittoMark(mark) => source.error_at(mark.line, "a lone quote mark looks like a ditto mark")
    }
  }
}

// Two names are one partner, or one category, just if they have the same key. It ignores their
// case, and takes any run of white space as one space.
fn matching_key(name: Str) -> Text { unicode.name_key(unicode.words(name).join(" ")) }

// Takes the matching keys of a row's partner and category.
fn is_header(name: Str, category: Str) -> Bool {
  (without_mark(name), without_mark(category)) is ("partner", "category") | ("category", "partner")
}

// A list that's joined to another keeps its byte-order mark.
fn without_mark(key: Str) -> Str { key.trim_prefix("\u{feff}").trim_start() }

// Returns a ledger that has no periods yet.
fn read_partners(text: Str) -> Ledger {
  var categories = List<Text>(), partners = List<Partner>()
  var category_indexes = Map<Text, Size>(), seen = Set<Text>()
  each_row(:partners, text, partner_columns, row => {
    name = row.cells[0]
    (key, category_key) = (matching_key(name), matching_key(row.cells[1]))
    if is_header(key, category_key) { fail Source.partners.error_at(row.line, repeated_header) }
    if not seen.add(key) {
      fail Source.partners.error_at(row.line, "\"{name}\" is listed twice")
    }

    category = category_indexes.get_or_insert(category_key, categories.size)
    if category == categories.size { categories.push(row.cells[1]) }
    partners.push(Partner { name, category })
  })

  Ledger { categories, partners, periods: [] }
}

fn find_partner(indexes: Map<Text, Size>, name: Str, line: Int) -> Size {
  indexes.get(matching_key(name))
    else fail Source.flows.error_at(line, "\"{name}\" isn't in the list of partners")
}

fn read_flows(text: Str, partners: [Partner]) -> List<Flow> {
  var indexes = Map<Text, Size>()
  for index, partner in partners { indexes[matching_key(partner.name)] = index }

  var flows = List<Flow>(), total = 0
  each_row(:flows, text, ["from", "to", "points"], row => {
    from = find_partner(indexes, row.cells[0], row.line)
    to = find_partner(indexes, row.cells[1], row.line)
    digits = row.cells[2]
    if not digits.bytes.all(byte => byte.is_digit()) {
      fail Source.flows.error_at(row.line, "points must be digits only, not \"{digits}\"")
    }

    if digits.to_int() is some(points) and points <= max_points - total {
      total += points
      flows.push(Flow { from, to, points })
    } else {
      fail Source.flows.error_at(row.line, "the points add up to more than 10^18")
    }
  })

  if total == 0 {
    fail InputError { source: :flows, message: "no points move between partners" }
  }

  flows
}

pub fn Ledger.partner_named(self, name: Str) -> Size? {
  key = matching_key(name)
  @partners.find_where(partner => matching_key(partner.name) == key)
}

// Adds a period before the others. It has a limit of its own on its points.
pub fn Ledger.add_earlier(edit self, flows_csv: Str) {
  @periods.insert(0, read_flows(flows_csv, @partners))
}

pub fn parse(partners_csv: Str, flows_csv: Str) -> Ledger {
  var ledger = read_partners(partners_csv)
  ledger.periods = [read_flows(flows_csv, ledger.partners)]
  ledger
}
