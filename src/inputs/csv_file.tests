import ../amounts { Money }
import ./catalog_file { catalog_error, read_catalog }
import ./offers_file { header, read_offers }

test "a column that's given twice is refused, whatever its case" {
  expect read_catalog(
    each("rate,cost,cost\n1,1,2\n", "rate,cost,Cost\n1,1,2\n")
  ) fails csv.ParseError { kind: :duplicate_column, .. }
}

// Returns what each of the files' four columns of money makes of a cell, or none if it's refused.
fn amounts_read(cell: Str) -> List<Money?> {
  [
    (read_catalog("rate,cost\n1,{cell}\n").first()?.cost) catch _ { none },
    (read_offers(header + "A,{cell},1,1,1\n").first()?.contract.premium) catch _ { none },
    (read_offers(header + "A,1,{cell},1,1\n").first()?.contract.retention) catch _ { none },
    (read_offers(header + "A,1,1,{cell},1\n").first()?.contract.limit) catch _ { none },
  ]
}

test "in any country's style, an amount is read as what it means, or refused" (
  digits: u16,
  cents: u8,
) {
  whole = Int(digits) * each(1, 10, 1000)
  separator = each("", ",", ".", " ", "\u{a0}", "'")
  mark = if separator == "." { "," } else { "." }
  (fraction, extra) = each(("", 0), ("{mark}{(Int(cents) % 100).zero_pad(2)}", Int(cents) % 100))
  written = whole.with_commas().replace(",", separator) + fraction

  is_plain = (whole < 1000 or separator == "") and not fraction.has(',')
  for amount in amounts_read("\" {written} \"") {
    expect amount == if is_plain { Money.units(whole * 100 + extra) } else { none }
  }
}

// Ways to write a note or a name, where # stands for a number, and whether each leaves a quote
// open.
table Label | written: Str      | is_valid: Bool | is_open: Bool {
  plain     | "Don #"           | true           | false
  quoted    | `"Ouse, upper #"` | true           | false
  doubled   | `"#"" of rain"`   | true           | false
  ditto     | `"`               | false          | true
  opening   | `"big #`          | false          | true
  reopening | `"#"" of rain`    | false          | true
  inches    | `#"`              | false          | false
}

type Labels = List<Label> where 1 <= it.size <= 5

test "a file is refused, or each line after its header that isn't empty is a flood or an offer" (
  labels: Labels,
) {
  is_catalog = each(true, false)
  (heading, columns, numbers): (Label, Str, Str) = if is_catalog {
    (each(Label.all), "rate,cost", "0.5,1000")
  } else {
    (:plain, "premium,retention,limit,share", "1,1,1,1")
  }

  all = [heading] + labels
  is_first = each(true, false)
  lines = List.filled_by(all.size, at => {
    label = if at == 0 and not is_catalog { "name" } else { all[at].written.replace("#", "{at}") }
    rest = if at == 0 { columns } else { numbers }
    if is_first { "{label},{rest}" } else { "{rest},{label}" }
  })

  ending = each("\n", "\r\n", "\n\r\n")
  text = each("", "\u{feff}") + lines.join(ending) + each("", ending)
  fault = all.find_where(label => not label.is_valid)
  count = (if is_catalog { read_catalog(text).size } else { read_offers(text).size }) catch e {
    at = fault else panic("a good file was refused")
    message = "{e}"
    expect message.contains("line {at * ending.count("\n") + 1}")
    expect message.contains("stray quotation mark") == all[at].is_open
    return
  }

  expect count == labels.size and fault is none
}

test "a cell can't run over a line end of any kind, even if it was meant to" {
  note = "\"upper{each("\n", "\r\n", "\r", "\n\n")}reach\""
  expect catalog_error("note,rate,cost\n\nDon,1,1\n{note},1,1\n").starts_with("line 4: a quote")
}
