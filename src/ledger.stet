// What the analyst supplies: the partners, their categories, and the points that move between them.
import unicode
import ./rows { Mistake }

// With no more points than this in all, the wheel's length fits an Int and any score fits an i128.
pub const max_points = 1_000_000_000_000_000_000

pub type Points = Int where 0 <= it <= max_points

// `category` is an index into the ledger's categories.
pub data Partner { name: Text, category: Size }

// In a ledger, `from` and `to` are indexes of partners. On a wheel, they're indexes of arcs.
pub data Flow { from: Size, to: Size, points: Points }

// Categories are in the order in which they first appear, and partners in the order of their list.
// `periods` has each period's flows, the earlier first.
pub data Ledger { categories: List<Text>, partners: List<Partner>, periods: List<List<Flow>> }

pub type Source = partners | flows
pub data InputError { source: Source, message: Text }

// Two names are one partner, or one category, just if they have the same key. It ignores their
// case, and takes any run of white space as one space.
fn matching_key(name: Str) -> Text { unicode.name_key(unicode.words(name).join(" ")) }

// Returns a ledger that has no periods yet.
fn read_partners(text: Str) -> Ledger {
  var categories = List<Text>(), partners = List<Partner>()
  var category_indexes = Map<Text, Size>(), seen = Set<Text>()
  var reader = rows.open(text, ["partner", "category"])
  while reader.next() {
    if reader.is_at_header() { fail reader.mistake("the header is repeated") }
    [name, category_name] = reader.cells()
    if not seen.add(matching_key(name)) { fail reader.mistake("\"{name}\" is listed twice") }

    category = category_indexes.get_or_insert(matching_key(category_name), categories.size)
    if category == categories.size { categories.push(category_name) }
    partners.push(Partner { name, category })
  }

  Ledger { categories, partners, periods: [] }
}

fn not_listed(name: Str) -> Text { "\"{name}\" isn't in the list of partners" }

fn read_flows(text: Str, partners: [Partner]) -> List<Flow> {
  var indexes = Map<Text, Size>()
  for index, partner in partners { indexes[matching_key(partner.name)] = index }

  var flows = List<Flow>(), total = 0
  var reader = rows.open(text, ["from", "to", "points"])
  while reader.next() {
    [sender, receiver, digits] = reader.cells()
    from = indexes.get(matching_key(sender)) else fail reader.mistake(not_listed(sender))
    to = indexes.get(matching_key(receiver)) else fail reader.mistake(not_listed(receiver))
    if not digits.bytes.all(byte => byte.is_digit()) {
      fail reader.mistake("points must be digits only, not \"{digits}\"")
    }

    if digits.to_int() is some(points) and points <= max_points - total {
      total += points
      flows.push(Flow { from, to, points })
    } else {
      fail reader.mistake("the points add up to more than 10^18")
    }
  }

  if total == 0 { fail Mistake { message: "no points move between partners" } }
  flows
}

pub fn Ledger.partner_named(self, name: Str) -> Size? {
  key = matching_key(name)
  @partners.find_where(partner => matching_key(partner.name) == key)
}

// Adds a period before any others. It has a limit of its own on its points.
pub fn Ledger.add_earlier(edit self, flows_csv: Str) {
  flows = read_flows(flows_csv, @partners) catch e {
    fail InputError { source: :flows, message: e.message }
  }

  @periods.insert(0, flows)
}

pub fn parse(partners_csv: Str, flows_csv: Str) -> Ledger {
  var ledger = read_partners(partners_csv) catch e {
    fail InputError { source: :partners, message: e.message }
  }

  ledger.add_earlier(flows_csv)
  ledger
}
