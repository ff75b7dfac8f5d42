import unicode

const header = "name,premium,retention,limit,share\n"

fn catalog_error(text: Str) -> Text {
  _ = read_catalog(text) catch e { return "{e}" }
  "accepted"
}

fn offers_error(text: Str, stack_size: StackSize = 1) -> Text {
  _ = read_offers(text, stack_size) catch e { return "{e}" }
  "accepted"
}

test "a catalog is read as a spreadsheet exports it" {
  text = "\u{feff}River, Cost ,RATE\r\n\"Ouse, upper\", 1200.50 ,1.23456789012345E-07\r\nDon,3000000,2\r\n"
  expect read_catalog(text)
    == [Flood { rate: 1.23456789012345e-7, cost: 1200.50 }, Flood { rate: 2.0, cost: 3_000_000 }]
}

test "offers are read in order, and there may be none" {
  expect read_offers(header + "B,1,2,3,0.5\nA,4,5,6.07,1\n") == [
    Offer { name: "B", contract: Contract { premium: 1, retention: 2, limit: 3, share: 0.5 } },
    Offer { name: "A", contract: Contract { premium: 4, retention: 5, limit: 6.07, share: 1 } },
  ]
  expect read_offers(header) == []
}

test "a catalog with no floods or a missing column is refused" {
  expect catalog_error("rate,cost\n") == "the catalog has no floods"
  expect catalog_error(each("", "cost\n1\n")) == `there's no column "rate"`
}

test "a bad rate is refused, with its line" {
  rate = each("-0.1", "-1e-400", "1.1e12", "1e999", "nan", "inf", "1%", "")
  expect read_catalog("rate,cost\n1,1\n{rate},1\n") fails csv.RecordError {
    column: "rate",
    line: 3,
    ..,
  }
}

test "a rate is out of range in the same words, even if it's too small for a float" {
  expect catalog_error("rate,cost\n{each("-0.1", "-1e-400", "1.1e12")},1\n")
    == "rate: must be from 0 to 1e12, on line 2"
}

test "a rate is only read as zero if it was written as zero" {
  zero = each("0", "0.000", "-0", "0e5", " 0.00E-12 ")
  expect read_catalog("rate,cost\n{zero},1\n")[0].rate == 0.0

  tiny = each("1e-400", " +2.4E-324 ", "0.{"0".repeat(400)}1")
  expect read_catalog("cost, Rate\n1,{tiny}\n")[0].rate == 5e-324
}

test "a bad cost is refused, and never rounded" {
  // A spreadsheet writes an amount with an exponent when it has dropped some of its digits.
  cost = each("-1", "0.001", "100000000000000000", "1.23E+11", "$5", `"1,000"`, "")
  expect read_catalog("rate,cost\n1,{cost}\n") fails csv.RecordError { column: "cost", line: 2, .. }
}

// Returns what each of the files' four columns of money makes of a cell, or none if it's refused.
fn amounts_read(cell: Str) -> List<Money?> {
  [
    (read_catalog("rate,cost\n1,{cell}\n").first()?.cost) catch _ { none },
    (read_offers(header + "A,{cell},1,1,1\n").first()?.contract.premium) catch _ { none },
    (read_offers(header + "A,1,{cell},1,1\n").first()?.contract.retention) catch _ { none },
    (read_offers(header + "A,1,1,{cell},1\n").first()?.contract.limit) catch _ { none },
  ]
}

test "in any country's style, an amount is read as what it means, or refused" (
  digits: u16,
  cents: u8,
) {
  whole = Int(digits) * each(1, 10, 1000)
  separator = each("", ",", ".", " ", "\u{a0}", "'")
  mark = if separator == "." { "," } else { "." }
  (fraction, extra) = each(("", 0), ("{mark}{(Int(cents) % 100).zero_pad(2)}", Int(cents) % 100))
  written = whole.with_commas().replace(",", separator) + fraction

  is_plain = (whole < 1000 or separator == "") and not fraction.has(',')
  for amount in amounts_read("\" {written} \"") {
    expect amount == if is_plain { Money.units(whole * 100 + extra) } else { none }
  }
}

test "a thousands separator can't shift the cells" {
  expect read_catalog("rate,cost\n0.1,250,000\n") fails csv.ParseError { line: 2, .. }
}

// Returns the catalog's columns in every order, with up to two others, which may have no name.
fn each_layout() -> List<Text> {
  var columns: List<Text> = ["cost"]
  others: List<Text> = each([], ["note"], [""], ["note", "river"])
  for name in ["rate"] + others { columns.insert(each(0..=columns.size), name) }
  columns
}

// Rows are picked from a few floods, so that they often repeat, or share a rate or a cost.
type Pick = Int where 0 <= it <= 2
type Picks = List<(Pick, Pick)> where 1 <= it.size <= 12

test "every row of a catalog counts, at the rate and cost in its cells" (
  rate: Rate,
  cost: Money,
  picks: Picks,
) {
  rates: List<Rate> = [rate, 0.003, 0.0]
  costs: List<Money> = [cost, 250_000, 0]
  floods = picks.map(((i, j)) => Flood { rate: rates[i], cost: costs[j] })

  columns = each_layout()
  rows = floods.map(flood => {
    columns
      .map(column => match column {
        "rate" => "{flood.rate}"
        "cost" => "{flood.cost}"
        else => "101"
      })
      .join(",")
  })

  expect read_catalog(([columns.join(",")] + rows).join(each("\n", "\r\n\r\n"))) == floods
}

// Ways to write a note or a name, where # stands for a number, and whether each leaves a quote
// open.
table Label | written: Str      | is_valid: Bool | is_open: Bool {
  plain     | "Don #"           | true           | false
  quoted    | `"Ouse, upper #"` | true           | false
  doubled   | `"#"" of rain"`   | true           | false
  ditto     | `"`               | false          | true
  opening   | `"big #`          | false          | true
  reopening | `"#"" of rain`    | false          | true
  inches    | `#"`              | false          | false
}

type Labels = List<Label> where 1 <= it.size <= 5

test "a file is refused, or each line after its header that isn't empty is a flood or an offer" (
  labels: Labels,
) {
  is_catalog = each(true, false)
  (heading, columns, numbers): (Label, Str, Str) = if is_catalog {
    (each(Label.all), "rate,cost", "0.5,1000")
  } else {
    (:plain, "premium,retention,limit,share", "1,1,1,1")
  }

  all = [heading] + labels
  is_first = each(true, false)
  lines = List.filled_by(all.size, at => {
    label = if at == 0 and not is_catalog { "name" } else { all[at].written.replace("#", "{at}") }
    rest = if at == 0 { columns } else { numbers }
    if is_first { "{label},{rest}" } else { "{rest},{label}" }
  })

  ending = each("\n", "\r\n", "\n\r\n")
  text = each("", "\u{feff}") + lines.join(ending) + each("", ending)
  fault = all.find_where(label => not label.is_valid)
  count = (if is_catalog { read_catalog(text).size } else { read_offers(text).size }) catch e {
    at = fault else panic("a good file was refused")
    message = "{e}"
    expect message.contains("line {at * ending.count("\n") + 1}")
    expect message.contains("stray quotation mark") == all[at].is_open
    return
  }

  expect count == labels.size and fault is none
}

test "a cell can't run over a line end of any kind, even if it was meant to" {
  note = "\"upper{each("\n", "\r\n", "\r", "\n\n")}reach\""
  expect catalog_error("note,rate,cost\n\nDon,1,1\n{note},1,1\n").starts_with("line 4: a quote")
}

test "a cost with commas is read as what it means, or refused, whichever notes are left out" (
  digits: u16,
  cents: u8,
) {
  cost = Money.units(Int(digits) * each(100, 100_000) + Int(cents))
  written = cost.text().with_commas().trim_suffix(".00")

  columns = each_layout()
  var row = columns.map(column => match column {
    "rate" => "2"
    "cost" => written
    else => "7"
  })

  for _ in 0..each(0..=2) {
    if columns[row.size - 1] is not ("rate" | "cost") { _ = row.pop() }
  }

  floods = read_catalog("{columns.join(",")}\n{row.join(",")}\n") catch _ {
    expect written.has(',') or row.size < columns.size
    return
  }

  expect floods == [Flood { rate: 2.0, cost }]
}

fn split_cost_error(line: Int) -> Text {
  "cost: may be split at a comma (write the cost without a comma, or with its cents, as in 250.00, "
    + "if it's right as it stands), on line {line}"
}

// Cells that are valid as a cost and as a rate, and which side of a thousands comma each could be.
table Numeral   | written: Str | value: Money | could_lead: Bool | could_follow: Bool {
  one_digit     | "9"          | 9            | true             | false
  two_digits    | "75"         | 75           | true             | false
  three_digits  | "250"        | 250          | true             | true
  zeros         | "000"        | 0            | true             | true
  padded        | " 500\t"     | 500          | true             | true
  quoted        | `" 125 "`    | 125          | true             | true
  four_digits   | "1030"       | 1030         | false            | false
  signed        | "+25"        | 25           | false            | false
  short_point   | "2.5"        | 2.5          | false            | false
  one_place     | "500.5"      | 500.5        | false            | true
  with_cents    | "250.00"     | 250          | false            | true
  long_and_cent | "1000.01"    | 1000.01      | false            | false
}

test "a row is refused just when its cost and the next cell could be one number" {
  columns = each_layout()
  (cost, rest) = (each(Numeral.all), each(Numeral.all))
  at = columns.find("cost") else panic("every layout has it")
  row = List.filled_by(columns.size, i => if i == at {
    cost.written
  } else if i == at + 1 {
    rest.written
  } else {
    "100.0"
  })

  text = "{columns.join(",")}\n\n{row.join(",")}\n"

  has_room = columns[at..] != ["cost"] and columns[at..] != ["cost", "rate"]
  if has_room and cost.could_lead and rest.could_follow {
    expect catalog_error(text) == split_cost_error(line: 3)
  } else {
    rate = if columns.get(at + 1) == "rate" { F64(rest.value) } else { 100.0 }
    expect read_catalog(text) == [Flood { rate, cost: cost.value }]
  }
}

test "a note is only taken for the rest of a cost if it's all number" {
  note = each("", "104 north", "abc", "1e3", "500.", "500.x", "500.5.5", ".500", "50.50", "-500")
  expect read_catalog("rate,cost,note\n1,250,{note}\n") == [Flood { rate: 1.0, cost: 250 }]
}

// Every kind of space and every invisible character, other than a line end.
fn unseen_chars() -> List<Char> {
  List
    .filled_by(0xe1000, code => u32(code))
    .filter_map(code => Char.of(code))
    .filter(char => char.is_space() or unicode.is_default_ignorable(char))
    .filter(char => char is not ('\n' | '\r'))
}

test "no space or invisible character around a cell can get a split cost accepted" {
  for char in unseen_chars() {
    for (before, after) in [("{char}", ""), ("", "{char}"), ("\t{char} ", "\u{200b}{char}\t")] {
      for rest in ["000", "500.50"] {
        expect catalog_error("rate,cost,note\n1,250,{before}{rest}{after}\n")
          == split_cost_error(line: 2)
        expect catalog_error("rate,cost,note\n1,{before}250{after},{rest}\n") != "accepted"
      }

      // Nor can one make any other note look like the rest of a cost.
      for note in ["", "00", "0000", "104 north", "1{char}04"] {
        expect catalog_error("rate,cost,note\n1,250,{before}{note}{after}\n") == "accepted"
      }
    }
  }
}

test "a split cost is reported before any cell that it spoiled, and however many places it has" {
  text = each("Cost ,note,rate,river\n250,000,Don,0.01\n", "rate,cost,note\n1,250,000.12345\n")
  expect catalog_error(text) == split_cost_error(line: 2)
}

test "an offer with a bad term is refused" {
  (column, row) = each(
    ("name", " ,1,1,1,1"),
    ("premium", "A,-1,1,1,1"),
    ("retention", "A,1,-1,1,1"),
    ("limit", "A,1,1,,1"),
    ("share", "A,1,1,1,75"),
  )
  expect offers_error(header + row).contains(column)
}

test "an unknown term and a repeated name are refused" {
  expect offers_error("name,premium,retention,limit,share,cap\n")
    == `the column "cap" isn't a term that can be modeled`
  expect offers_error(header + "A,1,1,1,1\nA ,2,2,2,1\n")
    == `line 3: there's already an offer named "A"`
}

test "a name that the report would show as another row's, or as nothing, is refused" {
  name = each("Harbor\u{a0}", "Har\u{200b}bor", "(no cover)", "\u{200e}")
  expect offers_error(header + "Harbor,1,1,1,1\n{name},2,2,2,1\n") != "accepted"
}

// Pieces of a name, and what a reader of the report sees of each.
table Piece          | written: Str | seen: Str {
  lower              | "a"          | "a"
  upper              | "A"          | "A"
  accented           | "\u{e9}"     | "\u{e9}"
  combining          | "e\u{301}"   | "\u{e9}"
  space              | " "          | " "
  no_break_space     | "\u{a0}"     | " "
  zero_width_space   | "\u{200b}"   | ""
  soft_hyphen        | "\u{ad}"     | ""
  direction_mark     | "\u{200e}"   | ""
  direction_override | "\u{202e}"   | "\u{fffd}"
  escape             | "\u{1b}"     | "\u{fffd}"
  no_cover           | "(no cover)" | "(no cover)"
}

type Pieces = List<Piece> where it.size <= 3

test "offers are accepted just when a reader can tell every row's name from the others" (
  common: Pieces,
) {
  names = [common + [each(Piece.all)], each(common + [each(Piece.all)], [each(Piece.all)] + common)]
  rows = names.map(name => "{name.map(piece => piece.written).join("")},1,1,1,1\n")
  seen = names.map(name => "{name.map(piece => piece.seen).join("").trim()}")

  are_distinct = Set.of(seen + ["", "(no cover)"]).size == 4
  expect (offers_error(header + rows.join("")) == "accepted") == are_distinct
}

test "a plus sign that stands alone in a name is refused, but only if offers are stacked" {
  (name, seen) = each(
    ("A + B", "A + B"),
    ("+", "+"),
    ("+ B", "+ B"),
    ("A+ Re +", "A+ Re +"),
    ("A\u{a0}+\u{2003}B", "A + B"),
    ("A \u{200b}+\u{200e} B", "A + B"),
  )
  text = header + "Harbor,1,1,1,1\n{name},2,2,2,1\n"
  expect offers_error(text, stack_size: each(2, 10))
    == "line 3: \"{seen}\" could be taken for a stack, since its plus sign stands alone"
  expect offers_error(text, stack_size: 1) == "accepted"
}

test "a plus sign may be part of a word in a name" {
  // The report shows a tab as U+FFFD, and not as a space.
  name = each("A+ Re", "A +B", "A+B", "A ++ B", "A\u{200b}+\u{200b}B", "A\t+\tB")
  expect offers_error(header + "{name},1,1,1,1\n", stack_size: 2) == "accepted"
}

test "a column that's given twice is refused, whatever its case" {
  expect read_catalog(
    each("rate,cost,cost\n1,1,2\n", "rate,cost,Cost\n1,1,2\n")
  ) fails csv.ParseError { kind: :duplicate_column, .. }
}
