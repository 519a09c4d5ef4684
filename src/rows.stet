// Reads the columns that we need from a CSV file, as a person or a spreadsheet may have written it.
import csv
import unicode

pub data Mistake { message: Text }

fn mistake_at(line: Size, problem: Str) -> Mistake { Mistake { message: "line {line}: {problem}" } }

// Why a row can't be divided into its cells.
type Flaw = ditto_mark(line: Size) | invalid(csv.ParseError)

fn Flaw.mistake(self) -> Mistake {
  match self {
    :ditto_mark(line) => mistake_at(line, "a lone quote mark looks like a ditto mark")
    :invalid(error) => mistake_at(error.line, "{error.kind.message()}")
  }
}

// Two ditto marks are read as the quotes around one cell, which swallows the rows between them.
// Only a quoted cell can hold a separator, so its text is enough to tell.
fn looks_like_ditto(cell: Str, separator: csv.Separator) -> Bool {
  for byte in cell.bytes {
    if byte == separator { return cell.has('\n') or cell.has('\r') }
    if byte is '\n' | '\r' { return cell.has(separator) }
    if byte != ' ' { break }
  }

  false
}

// Splits a text into rows, and knows nothing of its columns.
type Scanner {
  parser: csv.Reader,
  separator: csv.Separator,
  may_have_quotes: Bool = true,  // Without any, no time is spent looking for ditto marks.
}

fn Scanner.new(text: Str, separator: csv.Separator) -> Scanner {
  Scanner { parser: csv.reader(text, separator), separator }
}

fn Scanner.refuse_dittos(self) {
  if @may_have_quotes and @parser.row.any(cell => looks_like_ditto(cell, @separator)) {
    fail Flaw.ditto_mark(@parser.line)
  }
}

// Moves to the next row that isn't blank. Spreadsheets write a blank row as a row of empty cells.
fn Scanner.next(edit self) -> Bool {
  loop {
    has_row = @parser.next() catch e {
      // A ditto mark can spoil the rest of its row. The parser still has the cells up to there.
      @refuse_dittos()
      fail Flaw.invalid(e)
    }

    if not has_row { return false }
    @refuse_dittos()
    if @parser.row.any(cell => not unicode.trim(cell).is_empty()) { return true }
  }
}

fn Scanner.read_header(edit self) -> List<Text> {
  if @next() { @parser.row.map(name => unicode.name_key(name)) } else { [] }
}

type HeaderFit = has_columns | has_ditto_mark | lacks_columns

// Says what the header would be like, if this were the text's separator.
fn try_header(text: Str, separator: csv.Separator, columns: [Str]) -> HeaderFit {
  var scanner = Scanner.new(text, separator)
  header = scanner.read_header() catch flaw {
    return if flaw is :ditto_mark(_) { :has_ditto_mark } else { :lacks_columns }
  }

  if columns.all(column => header.any(name => name == column)) {
    :has_columns
  } else {
    :lacks_columns
  }
}

// Other columns can mislead a guess, so the right separator is the one that finds our columns.
// Failing that, it's one that shows a ditto mark, which may have swallowed them.
fn find_separator(text: Str, columns: [Str]) -> csv.Separator {
  guess = csv.guess_separator(text)
  candidates: [csv.Separator; 5] = [guess, ',', ';', '\t', '|']
  var showing_ditto: csv.Separator? = none
  for separator in candidates {
    match try_header(text, separator, columns) {
      :has_columns => return separator
      :has_ditto_mark => showing_ditto = separator
      :lacks_columns => {}
    }
  }

  showing_ditto else guess
}

fn find_column(header: [Text], line: Size, column: Str) -> Size {
  index = header.find_where(name => name == column)
    else fail Mistake { message: "the header has no \"{column}\" column" }
  if header.count(name => name == column) > 1 {
    fail mistake_at(line, "the header has more than one \"{column}\" column")
  }

  index
}

// Goes through the rows under a header, and gives `n` of their columns.
pub type Reader<n> {
  text: Str,
  scanner: Scanner,
  columns: [Str; n],
  indexes: [Size; n],  // where the header has each of those
  header_size: Size,
  flaw: Flaw? = none,  // of the current row
}

// Reads the header, which has to have each of the columns once. Give their names in lower case.
pub fn open<n>(text: Str, columns: [Str; n]) -> Reader<n> {
  var scanner = Scanner.new(text, find_separator(text, columns))
  header = scanner.read_header() catch flaw { fail flaw.mistake() }
  var indexes: [Size; n] = [0; n]
  for at, column in columns {
    indexes[at] = find_column(header, scanner.parser.line, column)
  }

  scanner.may_have_quotes = text.has('"')
  Reader { text, scanner, columns, indexes, header_size: header.size }
}

// Moves to the next row, even if it's flawed. It's `cells` that refuses such a row, so that the
// caller can first ask whether it's a header.
pub fn Reader.next(edit self) -> Bool {
  require @flaw is none

  has_row = @scanner.next() catch flaw {
    @flaw = flaw
    return true
  }

  if has_row and @scanner.parser.row.size != @header_size {
    @flaw = :invalid(csv.ParseError { line: @line(), kind: :wrong_cell_count })
  }

  has_row
}

fn Reader.line(self) -> Size { @scanner.parser.line }

fn Reader.cell(self, index: Size) -> Str { unicode.trim(@scanner.parser.row[index]) }

// Returns the row's cells, trimmed, in the order in which their columns were asked for.
pub fn Reader.cells(self) -> [Str; n] {
  if @flaw is some(flaw) { fail flaw.mistake() }
  var cells: [Str; n] = [""; n]
  for at, index in @indexes {
    cells[at] = @cell(index)
    if cells[at].is_empty() { fail @mistake("the \"{@columns[at]}\" cell is empty") }
  }

  cells
}

// A file that's joined to another keeps its byte-order mark.
fn names_column(cell: Str, column: Str) -> Bool {
  unicode.trim(cell.trim_prefix("\u{feff}")).equals_no_case_ascii(column)
}

// Says whether the row is the header of another file, which was joined to this one. It may have
// our columns in another order.
pub fn Reader.is_at_header(self) -> Bool {
  match @flaw {
    none => @columns.all(column => @indexes.any(index => names_column(@cell(index), column)))
    // A header isn't a valid row if it has more or fewer cells, or a quote after its mark. So this
    // reads the line again, as the start of a file.
    some(:invalid(_)) => {
      written = @text.lines().get(@line() - 1) else return false
      try_header(written, @scanner.separator, @columns) is :has_columns
    }
    some(:ditto_mark(_)) => false
  }
}

// Names the line on which the row starts.
pub fn Reader.mistake(self, problem: Str) -> Mistake { mistake_at(@line(), problem) }
