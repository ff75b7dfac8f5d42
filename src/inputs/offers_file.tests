pub const header = "name,premium,retention,limit,share\n"

fn offers_error(text: Str, stack_size: StackSize = 1) -> Text {
  _ = read_offers(text, stack_size) catch e { return "{e}" }
  "accepted"
}

test "offers are read in order, and there may be none" {
  expect read_offers(header + "B,1,2,3,0.5\nA,4,5,6.07,1\n") == [
    Offer { name: "B", contract: Contract { premium: 1, retention: 2, limit: 3, share: 0.5 } },
    Offer { name: "A", contract: Contract { premium: 4, retention: 5, limit: 6.07, share: 1 } },
  ]
  expect read_offers(header) == []
}

test "an offer with a bad term is refused" {
  (column, row) = each(
    ("name", " ,1,1,1,1"),
    ("premium", "A,-1,1,1,1"),
    ("retention", "A,1,-1,1,1"),
    ("limit", "A,1,1,,1"),
    ("share", "A,1,1,1,75"),
  )
  expect offers_error(header + row).contains(column)
}

test "an unknown term and a repeated name are refused" {
  expect offers_error("name,premium,retention,limit,share,cap\n")
    == `the column "cap" isn't a term that can be modeled`
  expect offers_error(header + "A,1,1,1,1\nA ,2,2,2,1\n")
    == `line 3: there's already an offer named "A"`
}

test "a name that the report would show as another row's, or as nothing, is refused" {
  name = each("Harbor\u{a0}", "Har\u{200b}bor", "(no cover)", "\u{200e}")
  expect offers_error(header + "Harbor,1,1,1,1\n{name},2,2,2,1\n") != "accepted"
}

// Pieces of a name, and what a reader of the report sees of each.
table Piece          | written: Str | seen: Str {
  lower              | "a"          | "a"
  upper              | "A"          | "A"
  accented           | "\u{e9}"     | "\u{e9}"
  combining          | "e\u{301}"   | "\u{e9}"
  space              | " "          | " "
  no_break_space     | "\u{a0}"     | " "
  zero_width_space   | "\u{200b}"   | ""
  soft_hyphen        | "\u{ad}"     | ""
  direction_mark     | "\u{200e}"   | ""
  direction_override | "\u{202e}"   | "\u{fffd}"
  escape             | "\u{1b}"     | "\u{fffd}"
  no_cover           | "(no cover)" | "(no cover)"
}

type Pieces = List<Piece> where it.size <= 3

test "offers are accepted just when a reader can tell every row's name from the others" (
  common: Pieces,
) {
  names = [common + [each(Piece.all)], each(common + [each(Piece.all)], [each(Piece.all)] + common)]
  rows = names.map(name => "{name.map(piece => piece.written).join("")},1,1,1,1\n")
  seen = names.map(name => "{name.map(piece => piece.seen).join("").trim()}")

  are_distinct = Set.of(seen + ["", "(no cover)"]).size == 4
  expect (offers_error(header + rows.join("")) == "accepted") == are_distinct
}

test "a plus sign that stands alone in a name is refused, but only if offers are stacked" {
  (name, seen) = each(
    ("A + B", "A + B"),
    ("+", "+"),
    ("+ B", "+ B"),
    ("A+ Re +", "A+ Re +"),
    ("A\u{a0}+\u{2003}B", "A + B"),
    ("A \u{200b}+\u{200e} B", "A + B"),
  )
  text = header + "Harbor,1,1,1,1\n{name},2,2,2,1\n"
  expect offers_error(text, stack_size: each(2, 10))
    == "line 3: \"{seen}\" could be taken for a stack, since its plus sign stands alone"
  expect offers_error(text, stack_size: 1) == "accepted"
}

test "a plus sign may be part of a word in a name" {
  // The report shows a tab as U+FFFD, and not as a space.
  name = each("A+ Re", "A +B", "A+B", "A ++ B", "A\u{200b}+\u{200b}B", "A\t+\tB")
  expect offers_error(header + "{name},1,1,1,1\n", stack_size: 2) == "accepted"
}
