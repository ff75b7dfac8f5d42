import ../amounts { Money }

pub fn catalog_error(text: Str) -> Text {
  _ = read_catalog(text) catch e { return "{e}" }
  "accepted"
}

test "a catalog is read as a spreadsheet exports it" {
  text = "\u{feff}River, Cost ,RATE\r\n\"Ouse, upper\", 1200.50 ,1.23456789012345E-07\r\nDon,3000000,2\r\n"
  expect read_catalog(text)
    == [Flood { rate: 1.23456789012345e-7, cost: 1200.50 }, Flood { rate: 2.0, cost: 3_000_000 }]
}

test "a catalog with no floods or a missing column is refused" {
  expect catalog_error("rate,cost\n") == "the catalog has no floods"
  expect catalog_error(each("", "cost\n1\n")) == `there's no column "rate"`
}

test "a bad rate is refused, with its line" {
  rate = each("-0.1", "-1e-400", "1.1e12", "1e999", "nan", "inf", "1%", "")
  expect read_catalog("rate,cost\n1,1\n{rate},1\n") fails csv.RecordError {
    column: "rate",
    line: 3,
    ..,
  }
}

test "a rate is out of range in the same words, even if it's too small for a float" {
  expect catalog_error("rate,cost\n{each("-0.1", "-1e-400", "1.1e12")},1\n")
    == "rate: must be from 0 to 1e12, on line 2"
}

test "a rate is only read as zero if it was written as zero" {
  zero = each("0", "0.000", "-0", "0e5", " 0.00E-12 ")
  expect read_catalog("rate,cost\n{zero},1\n")[0].rate == 0.0

  tiny = each("1e-400", " +2.4E-324 ", "0.{"0".repeat(400)}1")
  expect read_catalog("cost, Rate\n1,{tiny}\n")[0].rate == 5e-324
}

test "a bad cost is refused, and never rounded" {
  // A spreadsheet writes an amount with an exponent when it has dropped some of its digits.
  cost = each("-1", "0.001", "100000000000000000", "1.23E+11", "$5", `"1,000"`, "")
  expect read_catalog("rate,cost\n1,{cost}\n") fails csv.RecordError { column: "cost", line: 2, .. }
}

// Returns the catalog's columns in every order, with up to two others, which may have no name.
fn each_layout() -> List<Text> {
  var columns: List<Text> = ["cost"]
  others: List<Text> = each([], ["note"], [""], ["note", "river"])
  for name in ["rate"] + others { columns.insert(each(0..=columns.size), name) }
  columns
}

// Rows are picked from a few floods, so that they often repeat, or share a rate or a cost.
type Pick = Int where 0 <= it <= 2
type Picks = List<(Pick, Pick)> where 1 <= it.size <= 12

test "every row of a catalog counts, at the rate and cost in its cells" (
  rate: Rate,
  cost: Money,
  picks: Picks,
) {
  rates: List<Rate> = [rate, 0.003, 0.0]
  costs: List<Money> = [cost, 250_000, 0]
  floods = picks.map(((i, j)) => Flood { rate: rates[i], cost: costs[j] })

  columns = each_layout()
  rows = floods.map(flood => {
    columns
      .map(column => match column {
        "rate" => "{flood.rate}"
        "cost" => "{flood.cost}"
        else => "101"
      })
      .join(",")
  })

  expect read_catalog(([columns.join(",")] + rows).join(each("\n", "\r\n\r\n"))) == floods
}

test "a thousands separator can't shift the cells" {
  expect read_catalog("rate,cost\n0.1,250,000\n") fails csv.ParseError { line: 2, .. }
}

test "a cost with commas is read as what it means, or refused, whichever notes are left out" (
  digits: u16,
  cents: u8,
) {
  cost = Money.units(Int(digits) * each(100, 100_000) + Int(cents))
  written = cost.text().with_commas().trim_suffix(".00")

  columns = each_layout()
  var row = columns.map(column => match column {
    "rate" => "2"
    "cost" => written
    else => "7"
  })

  for _ in 0..each(0..=2) {
    if columns[row.size - 1] is not ("rate" | "cost") { _ = row.pop() }
  }

  floods = read_catalog("{columns.join(",")}\n{row.join(",")}\n") catch _ {
    expect written.has(',') or row.size < columns.size
    return
  }

  expect floods == [Flood { rate: 2.0, cost }]
}

fn split_cost_error(line: Int) -> Text {
  "cost: may be split at a comma (write the cost without a comma, or with its cents, as in 250.00, "
    + "if it's right as it stands), on line {line}"
}

// Cells that are valid as a cost and as a rate, and which side of a thousands comma each could be.
table Numeral   | written: Str | value: Money | could_lead: Bool | could_follow: Bool {
  one_digit     | "9"          | 9            | true             | false
  two_digits    | "75"         | 75           | true             | false
  three_digits  | "250"        | 250          | true             | true
  zeros         | "000"        | 0            | true             | true
  padded        | " 500\t"     | 500          | true             | true
  quoted        | `" 125 "`    | 125          | true             | true
  four_digits   | "1030"       | 1030         | false            | false
  signed        | "+25"        | 25           | false            | false
  short_point   | "2.5"        | 2.5          | false            | false
  one_place     | "500.5"      | 500.5        | false            | true
  with_cents    | "250.00"     | 250          | false            | true
  long_and_cent | "1000.01"    | 1000.01      | false            | false
}

test "a row is refused just when its cost and the next cell could be one number" {
  columns = each_layout()
  (cost, rest) = (each(Numeral.all), each(Numeral.all))
  at = columns.find("cost") else panic("every layout has it")
  row = List.filled_by(columns.size, i => if i == at {
    cost.written
  } else if i == at + 1 {
    rest.written
  } else {
    "100.0"
  })

  text = "{columns.join(",")}\n\n{row.join(",")}\n"

  has_room = columns[at..] != ["cost"] and columns[at..] != ["cost", "rate"]
  if has_room and cost.could_lead and rest.could_follow {
    expect catalog_error(text) == split_cost_error(line: 3)
  } else {
    rate = if columns.get(at + 1) == "rate" { F64(rest.value) } else { 100.0 }
    expect read_catalog(text) == [Flood { rate, cost: cost.value }]
  }
}

test "a note is only taken for the rest of a cost if it's all number" {
  note = each("", "104 north", "abc", "1e3", "500.", "500.x", "500.5.5", ".500", "50.50", "-500")
  expect read_catalog("rate,cost,note\n1,250,{note}\n") == [Flood { rate: 1.0, cost: 250 }]
}

// Every kind of space and every invisible character, other than a line end.
fn unseen_chars() -> List<Char> {
  List
    .filled_by(0xe1000, code => u32(code))
    .filter_map(code => Char.of(code))
    .filter(char => char.is_space() or unicode.is_default_ignorable(char))
    .filter(char => char is not ('\n' | '\r'))
}

test "no space or invisible character around a cell can get a split cost accepted" {
  for char in unseen_chars() {
    for (before, after) in [("{char}", ""), ("", "{char}"), ("\t{char} ", "\u{200b}{char}\t")] {
      for rest in ["000", "500.50"] {
        expect catalog_error("rate,cost,note\n1,250,{before}{rest}{after}\n")
          == split_cost_error(line: 2)
        expect catalog_error("rate,cost,note\n1,{before}250{after},{rest}\n") != "accepted"
      }

      // Nor can one make any other note look like the rest of a cost.
      for note in ["", "00", "0000", "104 north", "1{char}04"] {
        expect catalog_error("rate,cost,note\n1,250,{before}{note}{after}\n") == "accepted"
      }
    }
  }
}

test "a split cost is reported before any cell that it spoiled, and however many places it has" {
  text = each("Cost ,note,rate,river\n250,000,Don,0.01\n", "rate,cost,note\n1,250,000.12345\n")
  expect catalog_error(text) == split_cost_error(line: 2)
}
