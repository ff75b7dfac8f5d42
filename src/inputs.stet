// Reads the catalog of floods and the offers of cover from CSV.
import csv
import unicode
import ./amounts { Money, Rate, Share, has_extra_places, is_digits, rate_out_of_range }
import ./contract { Contract, Offer, no_cover }
import ./pool { Flood }
import ./stacks { StackSize }

pub data BadInput { message: Text }

pub BadInput is Shown {
  fn text(self) -> Text { @message }
}

// Returns what a reader sees of a name in the report's table.
fn appearance(name: Str) -> Text {
  var seen = ""
  for char in unicode.format_table([[name]], []).chars {
    if not unicode.is_default_ignorable(char) {
      seen.push_char(if char.is_space() { ' ' } else { char })
    }
  }

  unicode.nfc(seen.trim())
}

type Name = Text where not it.is_blank() and not appearance(it).is_empty(), "can't be blank"

data OfferRow { name: Name, premium: Money, retention: Money, limit: Money, share: Share }
OfferRow is csv.Csv

const trimming_cells = csv.RecordOptions { trim_cells: true }

// How many rows a file has after its header, by the CSV library's own definition.
spec fn row_count(text: Str) -> Int { csv.table_of(csv.without_bom(text, true), ',').size - 1 }

spec fn rows_left(reader: csv.Reader) -> Int { csv.table_of(reader.remaining(), ',').size }

// Returns the first line that has an odd number of quotes, and its number. A lone CR ends a line
// here, since CSV allows one inside quotes and editors show it as a line end. But it doesn't add to
// the number, which is the one that the CSV reader would give.
fn first_unpaired_line(text: Str) -> (Int, Str)? {
  for at, line in text.lines() {
    if line.split('\r').first_where(part => part.count("\"") % 2 == 1) is some(part) {
      return (at + 1, part)
    }
  }

  none
}

// Whether a line that starts outside quotes is valid CSV up to its end, and ends inside them.
fn ends_inside_quotes(line: Str) -> Bool {
  _ = csv.rows(line, ',') catch e { return e.kind is :unclosed_quote }
  false
}

// CSV takes all that's between two stray quotes, such as ditto marks, for one cell, which would
// hide the rows there. Only the first line with an unpaired quote has to be looked at:
// - The quotes in a valid cell come in pairs. So each line before that one ends outside quotes, or
//   else isn't valid, and the reader will refuse the file there.
// - If that line doesn't end inside quotes, it has a misplaced one. The reader will refuse the file
//   for that, in its own words, so no later line is ever read.
fn refuse_cells_over_lines(text: Str) {
  if first_unpaired_line(text) is some((number, line)) and ends_inside_quotes(line) {
    fail BadInput {
      message: "line {number}: a quote isn't closed on this line, "
        + "and a cell can't run over more than one, so look for a stray quotation mark",
    }
  }
}

// Returns a reader whose header has all of T's columns, in any order and any case.
fn open_table<T: csv.Csv>(text: Str) -> csv.Reader {
  claim if succeeds { result.separator_byte() == ',' and not result.is_exact() }
  claim if succeeds { rows_left(result) == max(row_count(text), 0) }

  refuse_cells_over_lines(text)
  var reader = csv.named_reader(text, ',')
  proof csv.table_splits_at_first_record(reader.names, csv.without_bom(text, true), ',')
  reader.rename_columns(name => name.trim().lower_ascii())
  for column in csv.column_names<T>() {
    if not reader.names.has(column) { fail BadInput { message: "there's no column \"{column}\"" } }
  }

  reader
}

fn refuse_extra_places(reader: csv.Reader, columns: [Str]) {
  for column in columns {
    if has_extra_places(reader.get(column) else panic("the row was just decoded")) {
      fail csv.RecordError {
        column,
        line: reader.line,
        message: "must be a number with at most 2 decimal places",
      }
    }
  }
}

// Whether two cells could be one amount, such as 250,000 or 9,500.50, that was split at its comma.
fn could_be_one_amount(first: Str, second: Str) -> Bool {
  if first.size > 3 or not is_digits(first) { return false }
  (whole, places) = second.cut('.')
  if places is some(digits) and not is_digits(digits) { return false }
  whole.size == 3 and is_digits(whole)
}

// Returns a cell without the spaces of any kind, and the invisible characters, that are around it.
fn trim_unseen(cell: Str) -> Str {
  unicode.trim_where(cell, char => char.is_space() or unicode.is_default_ignorable(char))
}

// A comma in a cost makes its row too long, unless the row also leaves out a later cell. It can't
// leave out its rate, so that takes some other column after the cost.
fn refuse_split_cost(reader: csv.Reader) {
  at = reader.names.find("cost") else panic("the header was checked")
  if reader.names[at + 1..].any(name => name != "rate")
      and could_be_one_amount(reader.row[at].trim(), trim_unseen(reader.row[at + 1])) {
    fail csv.RecordError {
      column: "cost",
      line: reader.line,
      message: "may be split at a comma",
      hint: "write the cost without a comma, or with its cents, as in 250.00, "
        + "if it's right as it stands",
    }
  }
}

// A rate such as 1e-400 is too small for a float, and parses as 0, which would mean no risk at all.
// This gives it the smallest float instead, which the optimistic bound still rounds down to 0.
fn rate_without_underflow(parsed: Rate, reader: csv.Reader) -> Rate {
  if parsed != 0.0 { return parsed }

  written = (reader.get("rate") else panic("the rate was just parsed")).trim().lower_ascii()
  (digits, _) = written.cut('e')
  if not digits.bytes.any(byte => byte is '1'..='9') { return parsed }
  if digits.starts_with("-") {
    fail csv.RecordError { column: "rate", line: reader.line, message: rate_out_of_range }
  }

  5e-324
}

// Other columns, such as a flood's name or its river, are only looked at to spot a split cost.
pub fn read_catalog(text: Str) -> List<Flood> {
  claim if succeeds { result.size == row_count(text) }

  var reader = open_table<Flood>(text), floods = List<Flood>()
  while reader.next() {
    invariant floods.size + rows_left(reader) == max(row_count(text), 0)

    refuse_split_cost(reader)
    flood = reader.decode<Flood>(trimming_cells)
    refuse_extra_places(reader, ["cost"])
    floods.push(Flood { ..flood, rate: rate_without_underflow(flood.rate, reader) })
  }

  // An export that failed would otherwise pass every offer.
  if floods.is_empty() { fail BadInput { message: "the catalog has no floods" } }
  floods
}

// The report identifies its choice by name alone, so this says why a name that looks like `seen`
// could be taken for another row's. `taken` has how the earlier offers' names look.
fn name_problem(seen: Str, taken: Set<Text>, stack_size: StackSize) -> Text? {
  if seen == no_cover.name {
    "\"{seen}\" is the row for the pool alone"
  } else if stack_size > 1 and seen.words().has("+") {
    "\"{seen}\" could be taken for a stack, since its plus sign stands alone"
  } else if taken.has(seen) {
    "there's already an offer named \"{seen}\""
  } else {
    none
  }
}

// Ignoring a term, such as a yearly cap, would overstate the cover.
fn refuse_unknown_terms(reader: csv.Reader) {
  if reader.names.first_where(name => not csv.column_names<OfferRow>().has(name)) is some(name) {
    fail BadInput { message: "the column \"{name}\" isn't a term that can be modeled" }
  }
}

pub fn read_offers(text: Str, stack_size: StackSize = 1) -> List<Offer> {
  var reader = open_table<OfferRow>(text), offers = List<Offer>(), names = Set<Text>()

  refuse_unknown_terms(reader)
  while reader.next() {
    OfferRow { name, premium, retention, limit, share } = reader.decode<OfferRow>(trimming_cells)
    refuse_extra_places(reader, ["premium", "retention", "limit"])

    seen = appearance(name)
    if name_problem(seen, names, stack_size) is some(problem) {
      fail BadInput { message: "line {reader.line}: {problem}" }
    }

    names.add(seen)
    offers.push(Offer { name, contract: Contract { premium, retention, limit, share } })
  }

  offers
}
