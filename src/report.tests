import ./bounds { Bracket, Estimate, certain_ruin }
import ./comparison { compare }
import ./contract { Contract, Offer, no_cover }
import ./cover { Cover }
import ./pool { Flood }
import ./samples { Floods, SmallAmount, catalog_of }

fn assessed(take name: Text, premium: Money, low: Chance, high: Chance) -> Assessment {
  cover = Cover(Offer { name, contract: Contract { ..no_cover.contract, premium } })
  stage: bounds.Stage = :finished(step: 250_000, is_finest: false)
  Assessment { cover, estimate: Estimate { bracket: Bracket { low, high }, stage } }
}

const bare = assessed("(no cover)", 0, 0.02, 0.03)
const safe = assessed("Safe", 1200, 0.004, 0.005)
const close = assessed("Close", 900, 0.004999999, 0.005000001)

test "the report has a row for each offer, and names the choice" {
  pool = Pool { catalog: [Flood { rate: 0.1, cost: 1 }], reserves: 1_000_000, target: 0.005 }
  ruinous = Assessment { ..assessed("Ruinous", 1_000_000, 1, 1), estimate: certain_ruin }
  comparison = Comparison { uncovered: bare, offers: [close, safe, ruinous], cheapest: safe }
  expect render(pool, comparison) == """
    Catalog:  1 flood
    Reserves: 1,000,000.00
    Target:   at most a 0.005000000 chance of exhausting the reserves in a year

    Offer            Premium   Optimistic  Pessimistic  Grid step  Verdict
    (no cover)          0.00  0.020000000  0.030000000   2,500.00  fails
    Close             900.00  0.004999999  0.005000001   2,500.00  undecided
    Safe            1,200.00  0.004000000  0.005000000   2,500.00  passes
    Ruinous     1,000,000.00  1.000000000  1.000000000          -  fails

    The cheapest offer that passes is "Safe", at 1,200.00.
    "Close" is undecided, and could be the cheapest. A higher --max-cells may decide it.

    """
}

test "an undecided offer is only pointed out if it could be the cheapest" {
  dear = assessed("Dear", each(1200, 5000), 0.004, 0.006)
  expect conclusion(Comparison { uncovered: bare, offers: [safe, dear], cheapest: safe }, 0.005)
    == "The cheapest offer that passes is \"Safe\", at 1,200.00.\n"
  expect conclusion(Comparison { uncovered: bare, offers: [dear], cheapest: none }, 0.005)
    .starts_with("No offer passes.\n\"Dear\" is undecided")
}

test "an offer whose optimistic bound is the target can't be the cheapest" {
  hopeless = assessed("Hopeless", 1, 0.005, each(0.005000001, 0.006))
  expect conclusion(Comparison { uncovered: bare, offers: [hopeless], cheapest: none }, 0.005)
    == "No offer passes.\n"
}

test "a pool that needs no cover is told so" {
  expect conclusion(Comparison { uncovered: bare, offers: [], cheapest: none }, 0.03)
    == "No offer passes.\nThe pool meets its target with no cover.\n"
}

test "an offer's name can't forge a line of the report" {
  forged = assessed("A\nB\u{1b}[2J\u{202e}", 1, 0, 0)
  pool = Pool { catalog: [], reserves: 2, target: 0.005 }
  text = render(pool, Comparison { uncovered: bare, offers: [forged], cheapest: forged })
  expect text.count("\n") == 9 and not text.contains("\u{1b}") and not text.contains("\u{202e}")
}

test "the closing lines spell an offer's name as its row does" (drawn: Char) {
  odd = each(drawn, '\n', '\u{1b}', '\u{ad}', '\u{61c}', '\u{200b}', '\u{200f}', '\u{202e}')
  chosen = assessed("A{odd}B", 1200, 0.004, 0.005)
  cheaper = assessed("C{odd}D", 900, 0.004, 0.006)
  pool = Pool { catalog: [], reserves: 5000, target: 0.005 }
  comparison = Comparison { uncovered: bare, offers: [chosen, cheaper], cheapest: chosen }

  lines = render(pool, comparison).lines()
  expect lines[9].contains("\"{lines[6].cut_text("  ").0}\"")
  expect lines[10].contains("\"{lines[7].cut_text("  ").0}\"")
}

// Each way that a bracket can stand against a target of 0.005, and the verdict on it.
table Standing | low: Chance | high: Chance | word: Str {
  below        | 0.001       | 0.002        | "passes"
  up_to        | 0.004       | 0.005        | "passes"
  across       | 0.004       | 0.005000001  | "undecided"
  starting_at  | 0.005       | 0.006        | "undecided"
  above        | 0.005000001 | 0.006        | "fails"
}

// With so few premiums, offers often tie.
type Premium = Int where 0 <= it <= 2
type Bids = List<(Premium, Standing)> where it.size <= 4

test "the closing lines only call safe what the table says passes" (bids: Bids) {
  alone = each(Standing.all)
  uncovered = assessed("(no cover)", 0, alone.low, alone.high)
  offers = List.filled_by(bids.size, i => {
    (premium, standing) = bids[i]
    assessed("Offer{i}", Money.units(premium * 100), standing.low, standing.high)
  })

  // Which passing offer is cheapest is the comparison's business, so this tries each of them.
  passing = offers.filter(offer => offer.bracket().high <= 0.005)
  cheapest = if passing.is_empty() { none } else { passing.get(each(0..passing.size)) }
  pool = Pool { catalog: [], reserves: 5000, target: 0.005 }
  lines = render(pool, Comparison { uncovered, offers, cheapest }).lines()

  expect lines[5].starts_with("(no cover) ") and lines[5].ends_with(" {alone.word}")
  var closing = copy lines[7 + bids.size..]
  for i, (premium, standing) in bids {
    cells = lines[6 + i].words().list()
    expect cells[0] == "Offer{i}" and cells[1] == "{premium}.00" and cells[5] == standing.word

    advice =
      "\"Offer{i}\" is undecided, and could be the cheapest. A higher --max-cells may decide it."
    if standing.word == "undecided" { closing.retain(line => line != advice) }
  }

  var expected: List<Text> = ["No offer passes."]
  if cheapest is some(chosen) {
    cover = chosen.cover
    expected = ["The cheapest offer that passes is \"{cover.name}\", at {cover.premium}."]
  }

  if alone.word == "passes" { expected.push("The pool meets its target with no cover.") }
  expect closing.join("\n") == expected.join("\n")
}

test "the heading counts every stack, unless stacks are of up to one offer" {
  pool = Pool { catalog: [], reserves: 5000, target: 0.005 }
  (stack_count, stack_size, line): (Int, StackSize, Str) = each(
    (0, 1, ""),
    (0, 2, "Stacks:   0 of up to 2 offers"),
    (10_000, 10, "Stacks:   10,000 of up to 10 offers"),
  )
  comparison = Comparison { uncovered: bare, offers: [safe], stack_count, cheapest: safe }
  expect render(pool, comparison, stack_size).lines()[3] == line
}

test "only the chosen, the promising and the nearest stacks have rows, and advice follows them" (
  singles: Bids,
  stacked: Bids,
) {
  bids = singles + stacked.sorted_by(((premium, _)) => premium)
  all = List.filled_by(bids.size, i => {
    (premium, standing) = bids[i]
    assessed("Cover{i}", Money.units(premium * 100), standing.low, standing.high)
  })

  passing = List.filled_by(bids.size, i => i).filter(i => bids[i].1.word == "passes")
  chosen = if passing.is_empty() { none } else { passing.get(each(0..passing.size)) }
  comparison = Comparison {
    uncovered: bare,
    offers: copy all[..singles.size],
    stacks: copy all[singles.size..],
    cheapest: chosen.map(i => all[i]),
  }

  var rows = List<Text>(), advice = List<Text>()
  for i, (premium, standing) in bids {
    is_promising = standing is :across and not (chosen is some(at) and bids[at].0 <= premium)
    is_nearest = i >= singles.size
      and chosen is none
      and bids[singles.size..i].all(((_, other)) => other.high > standing.high)
      and bids[i..].all(((_, other)) => other.high >= standing.high)
    if i < singles.size or chosen == i or is_promising or is_nearest {
      rows.push("Cover{i} {standing.word}")
    }

    if is_promising {
      advice.push(
        "\"Cover{i}\" is undecided, and could be the cheapest. A higher --max-cells may decide it."
      )
    }
  }

  lines = render(Pool { catalog: [], reserves: 5000, target: 0.005 }, comparison, 2).lines()
  cells = lines[7..7 + rows.size].map(line => line.words().list())
  expect cells.map(row => "{row[0]} {row[5]}") == rows
  expect lines[7 + rows.size] == ""
  expect lines[8 + rows.size]
    == if chosen is some(at) {
      "The cheapest offer that passes is \"Cover{at}\", at {bids[at].0}.00."
    } else {
      "No offer passes."
    }

  expect lines[9 + rows.size..].join("\n") == advice.join("\n")
}

type Thousandths = Int where 0 <= it <= 999

test "the report only holds out hope of an offer that could still pass, or still be refined" (
  floods: Floods,
  cents: SmallAmount,
  thousandths: Thousandths,
  max_cells: SmallAmount,
) {
  // The last flood's chance alone is as near the target as a float can put it, or about half that.
  reserves = Money.units(cents)
  var catalog = catalog_of(floods)
  rate_at_target = max(-(1.0 - F64(thousandths) / 1000.0).ln(), 1e-12)
  catalog.push(Flood { rate: rate_at_target * each(1.0, 0.5), cost: reserves })
  pool = Pool { catalog, reserves, target: Chance.units(thousandths * 1_000_000) }

  offers = [Offer { name: "A", contract: no_cover.contract }]
  comparison = compare(pool, offers, each(1, max_cells))
  found = comparison.offers[0]
  finest = compare(pool, offers, 10_000_000).offers[0]

  text = render(pool, comparison)
  could_pass = found.bracket().low < pool.target < found.bracket().high
  expect text.contains("could be the cheapest") == could_pass
  expect text.contains("A higher --max-cells")
    == (could_pass and finest.estimate.step() != found.estimate.step())
  if comparison.cheapest is none and finest.bracket().high <= pool.target {
    expect text.contains("A higher --max-cells")
  }
}
