// Reads the catalog of floods.
import csv
import unicode
import ../amounts { Rate, is_digits, rate_out_of_range }
import ../pool { Flood }
import ./csv_file {
  BadInput, open_table, refuse_extra_places, row_count, rows_left, trimming_cells,
}

// Whether two cells could be one amount, such as 250,000 or 9,500.50, that was split at its comma.
fn could_be_one_amount(first: Str, second: Str) -> Bool {
  if first.size > 3 or not is_digits(first) { return false }
  (whole, places) = second.cut('.')
  if places is some(digits) and not is_digits(digits) { return false }
  whole.size == 3 and is_digits(whole)
}

// Returns a cell without the spaces of any kind, and the invisible characters, that are around it.
fn trim_unseen(cell: Str) -> Str {
  unicode.trim_where(cell, char => char.is_space() or unicode.is_default_ignorable(char))
}

// A comma in a cost makes its row too long, unless the row also leaves out a later cell. It can't
// leave out its rate, so that takes some other column after the cost.
fn refuse_split_cost(reader: csv.Reader) {
  at = reader.names.find("cost") else panic("the header was checked")
  if reader.names[at + 1..].any(name => name != "rate")
      and could_be_one_amount(reader.row[at].trim(), trim_unseen(reader.row[at + 1])) {
    fail csv.RecordError {
      column: "cost",
      line: reader.line,
      message: "may be split at a comma",
      hint: "write the cost without a comma, or with its cents, as in 250.00, "
        + "if it's right as it stands",
    }
  }
}

// A rate such as 1e-400 is too small for a float, and parses as 0, which would mean no risk at all.
// This gives it the smallest float instead, which the optimistic bound still rounds down to 0.
fn rate_without_underflow(parsed: Rate, reader: csv.Reader) -> Rate {
  if parsed != 0.0 { return parsed }

  written = (reader.get("rate") else panic("the rate was just parsed")).trim().lower_ascii()
  (digits, _) = written.cut('e')
  if not digits.bytes.any(byte => byte is '1'..='9') { return parsed }
  if digits.starts_with("-") {
    fail csv.RecordError { column: "rate", line: reader.line, message: rate_out_of_range }
  }

  5e-324
}

// Other columns, such as a flood's name or its river, are only looked at to spot a split cost.
pub fn read_catalog(text: Str) -> List<Flood> {
  claim if succeeds { result.size == row_count(text) }

  var reader = open_table<Flood>(text), floods = List<Flood>()
  while reader.next() {
    invariant floods.size + rows_left(reader) == max(row_count(text), 0)

    refuse_split_cost(reader)
    flood = reader.decode<Flood>(trimming_cells)
    refuse_extra_places(reader, ["cost"])
    floods.push(Flood { ..flood, rate: rate_without_underflow(flood.rate, reader) })
  }

  // An export that failed would otherwise pass every offer.
  if floods.is_empty() { fail BadInput { message: "the catalog has no floods" } }
  floods
}
