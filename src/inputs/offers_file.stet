// Reads the offers of cover.
import csv
import unicode
import ../amounts { Money, Share }
import ../contract { Contract, Offer, no_cover }
import ../stacks { StackSize }
import ./csv_file { BadInput, open_table, refuse_extra_places, trimming_cells }

// Returns what a reader sees of a name in the report's table.
fn appearance(name: Str) -> Text {
  var seen = ""
  for char in unicode.format_table([[name]], []).chars {
    if not unicode.is_default_ignorable(char) {
      seen.push_char(if char.is_space() { ' ' } else { char })
    }
  }

  unicode.nfc(seen.trim())
}

type Name = Text where not it.is_blank() and not appearance(it).is_empty(), "can't be blank"

// The report identifies its choice by name alone, so this says why a name that looks like `seen`
// could be taken for another row's. `taken` has how the earlier offers' names look.
fn name_problem(seen: Str, taken: Set<Text>, stack_size: StackSize) -> Text? {
  if seen == no_cover.name {
    "\"{seen}\" is the row for the pool alone"
  } else if stack_size > 1 and seen.words().has("+") {
    "\"{seen}\" could be taken for a stack, since its plus sign stands alone"
  } else if taken.has(seen) {
    "there's already an offer named \"{seen}\""
  } else {
    none
  }
}

data OfferRow { name: Name, premium: Money, retention: Money, limit: Money, share: Share }
OfferRow is csv.Csv

// Ignoring a term, such as a yearly cap, would overstate the cover.
fn refuse_unknown_terms(reader: csv.Reader) {
  if reader.names.first_where(name => not csv.column_names<OfferRow>().has(name)) is some(name) {
    fail BadInput { message: "the column \"{name}\" isn't a term that can be modeled" }
  }
}

pub fn read_offers(text: Str, stack_size: StackSize = 1) -> List<Offer> {
  var reader = open_table<OfferRow>(text), offers = List<Offer>(), names = Set<Text>()

  refuse_unknown_terms(reader)
  while reader.next() {
    OfferRow { name, premium, retention, limit, share } = reader.decode<OfferRow>(trimming_cells)
    refuse_extra_places(reader, ["premium", "retention", "limit"])

    seen = appearance(name)
    if name_problem(seen, names, stack_size) is some(problem) {
      fail BadInput { message: "line {reader.line}: {problem}" }
    }

    names.add(seen)
    offers.push(Offer { name, contract: Contract { premium, retention, limit, share } })
  }

  offers
}
