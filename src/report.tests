import ./bounds { Bracket }
import ./comparison { Flood, Offer }
import ./contract { Contract, no_cover }

fn assessed(take name: Text, premium: Money, low: Chance, high: Chance) -> Assessment {
  offer = Offer { name, contract: Contract { ..no_cover, premium } }
  Assessment { offer, bracket: Bracket { low, high }, step: 250_000 }
}

const bare = assessed("(no cover)", 0, 0.02, 0.03)
const safe = assessed("Safe", 1200, 0.004, 0.005)
const close = assessed("Close", 900, 0.005, 0.005000001)

test "the report has a row for each offer, and names the choice" {
  pool = Pool { catalog: [Flood { rate: 0.1, cost: 1 }], reserves: 1_000_000, target: 0.005 }
  ruinous = Assessment { ..assessed("Ruinous", 1_000_000, 1, 1), step: none }
  comparison = Comparison { uncovered: bare, offers: [close, safe, ruinous], cheapest: safe }
  expect render(pool, comparison) == """
    Catalog:  1 flood
    Reserves: 1,000,000.00
    Target:   at most a 0.005000000 chance of exhausting the reserves in a year

    Offer            Premium   Optimistic  Pessimistic  Grid step  Verdict
    (no cover)          0.00  0.020000000  0.030000000   2,500.00  fails
    Close             900.00  0.005000000  0.005000001   2,500.00  undecided
    Safe            1,200.00  0.004000000  0.005000000   2,500.00  passes
    Ruinous     1,000,000.00  1.000000000  1.000000000          -  fails

    The cheapest offer that passes is "Safe", at 1,200.00.
    "Close" is undecided, and could be the cheapest. A higher --max-cells may decide it.

    """
}

test "an undecided offer is only pointed out if it could be the cheapest" {
  dear = assessed("Dear", each(1200, 5000), 0.004, 0.006)
  expect conclusion(Comparison { uncovered: bare, offers: [safe, dear], cheapest: safe }, 0.005)
    == "The cheapest offer that passes is \"Safe\", at 1,200.00.\n"
  expect conclusion(Comparison { uncovered: bare, offers: [dear], cheapest: none }, 0.005)
    .starts_with("No offer passes.\n\"Dear\" is undecided")
}

test "a pool that needs no cover is told so" {
  expect conclusion(Comparison { uncovered: bare, offers: [], cheapest: none }, 0.03)
    == "No offer passes.\nThe pool meets its target with no cover.\n"
}

test "an offer's name can't forge a line of the report" {
  forged = assessed("A\nB\u{1b}[2J\u{202e}", 1, 0, 0)
  pool = Pool { catalog: [], reserves: 2, target: 0.005 }
  text = render(pool, Comparison { uncovered: bare, offers: [forged], cheapest: forged })
  expect text.count("\n") == 9 and not text.contains("\u{1b}") and not text.contains("\u{202e}")
}
