// Writes a comparison as text for the actuary.
import unicode
import ./amounts { Chance, Money }
import ./assessment { Assessment }
import ./bounds { Verdict }
import ./comparison { Comparison }
import ./pool { Pool }
import ./stacks { StackSize }

table verdict_word(verdict: Verdict) -> Str {
  :passes    => "passes"
  :misses    => "fails"
  :undecided => "undecided"
}

fn money_text(amount: Money) -> Text { amount.text().with_commas() }

fn row(assessment: Assessment, target: Chance) -> List<Text> {
  // A row never shows the wider bounds of a stack whose refining was paused.
  proved require not assessment.estimate.is_paused()
  claim result.first() == assessment.cover.name

  // A row says "passes" exactly when the pessimistic bound that it shows meets the target.
  claim result.size == 6 and result[3] == assessment.bracket().high.text()
  claim (result.last() == "passes") == (assessment.bracket().high <= target)

  [
    assessment.cover.name,
    money_text(assessment.cover.premium),
    assessment.bracket().low.text(),
    assessment.bracket().high.text(),
    if assessment.estimate.step() is some(step) { money_text(Money.units(step)) } else { "-" },
    verdict_word(assessment.bracket().verdict(target)),
  ]
}

// A name is spelled as in the table, since that's where it's known to differ from the others.
fn quoted_name(assessment: Assessment) -> Text {
  "\"{unicode.format_table([[assessment.cover.name]], []).trim_suffix("\n")}\""
}

// Whether deciding this offer or stack could change which one is cheapest.
fn could_be_cheapest(assessment: Assessment, cheapest: Assessment?, target: Chance) -> Bool {
  // A risk is always above its optimistic bound, so it can't meet a target that equals that bound.
  if not (assessment.bracket().low < target < assessment.bracket().high) { return false }
  chosen = cheapest else return true
  assessment.cover.premium < chosen.cover.premium
}

// Returns the stacks that get a row, in stack order.
fn shown_stacks(comparison: Comparison, target: Chance) -> List<Assessment> {
  proved require comparison.is_conclusive(target)
  claim every shown in result {
    comparison.stacks.has(shown) and not shown.estimate.is_paused()
  }

  // A stack that's chosen has a row, and so does one that might yet pass for less.
  claim every stack in comparison.stacks {
    is_open = stack.bracket().low < target < stack.bracket().high
    is_wanted = if comparison.cheapest is some(chosen) {
      stack == chosen or (is_open and stack.cover.premium < chosen.cover.premium)
    } else {
      is_open
    }

    if is_wanted { result.has(stack) }
  }

  // If nothing passes, so does a stack that no other beats.
  claim if comparison.cheapest is none and not comparison.stacks.is_empty() {
    any shown in result {
      every other in comparison.stacks { shown.bracket().high <= other.bracket().high }
    }
  }

  best = comparison.cheapest else comparison.stacks.min_by(stack => stack.bracket().high)
  comparison.stacks.filter(stack => {
    best == stack or could_be_cheapest(stack, comparison.cheapest, target)
  })
}

fn heading(pool: Pool, comparison: Comparison, stack_size: StackSize) -> Text {
  var text = "Catalog:  {pool.catalog.size.with_noun("flood", "floods")}\n"
  if pool.deductible > 0 {
    text.add("Members:  pay the first {money_text(pool.deductible)} of each flood\n")
  }

  text.add("Reserves: {money_text(pool.reserves)}\n")
  text.add("Target:   at most a {pool.target} chance of exhausting the reserves in a year\n")
  if stack_size > 1 {
    text.add("Stacks:   {comparison.stack_count.with_commas()} of up to {stack_size} offers\n")
  }

  text
}

fn table_text(comparison: Comparison, target: Chance) -> Text {
  proved require comparison.is_conclusive(target)

  var rows: List<List<Text>> = [
    ["Offer", "Premium", "Optimistic", "Pessimistic", "Grid step", "Verdict"],
  ]
  rows.push(row(comparison.uncovered, target))
  listed = comparison.offers + shown_stacks(comparison, target)
  for at, assessment in listed {
    invariant rows.size == at + 2 and rows[1] == row(comparison.uncovered, target)
    invariant every i in 0..at { rows[i + 2] == row(listed[i], target) }

    rows.push(row(assessment, target))
  }

  unicode.format_table(rows, [:left, :right, :right, :right, :right, :left])
}

fn conclusion(comparison: Comparison, target: Chance) -> Text {
  // The first line names the choice and its premium, or says that there's none.
  spec first_line = if comparison.cheapest is some(chosen) {
    premium = money_text(chosen.cover.premium)
    "The cheapest offer that passes is {quoted_name(chosen)}, at {premium}.\n"
  } else {
    "No offer passes.\n"
  }

  claim result.starts_with(first_line)

  // The next calls the pool safe alone exactly when its own pessimistic bound meets the target.
  claim result.starts_with(first_line + "The pool meets its target with no cover.\n")
    == (comparison.uncovered.bracket().high <= target)

  var text = ""
  if comparison.cheapest is some(chosen) {
    premium = money_text(chosen.cover.premium)
    text.add("The cheapest offer that passes is {quoted_name(chosen)}, at {premium}.\n")
  } else {
    text.add("No offer passes.\n")
  }

  if comparison.uncovered.bracket().verdict(target) is :passes {
    text.add("The pool meets its target with no cover.\n")
  }

  spec verdicts = text

  for assessment in comparison.offers + comparison.stacks {
    // Any advice comes after those lines, and begins with a quoted name.
    invariant text.starts_with(verdicts)
    invariant text.size == verdicts.size or text[verdicts.size] == '"'

    if could_be_cheapest(assessment, comparison.cheapest, target) {
      text.add("{quoted_name(assessment)} is undecided, and could be the cheapest. ")
      text.add(
        if assessment.estimate.stage is :finished(_, true) {
          "No --max-cells can decide it.\n"
        } else {
          "A higher --max-cells may decide it.\n"
        }
      )
    }
  }

  text
}

pub fn render(pool: Pool, comparison: Comparison, stack_size: StackSize = 1) -> Text {
  proved require comparison.is_conclusive(pool.target)

  // Every row's verdict, and the conclusion, go by the pool's own target.
  claim before row(_, target) { target == pool.target }
  claim before conclusion(concluded, target) { concluded == comparison and target == pool.target }

  // The report ends with a table and the conclusion. The table has the pool's row, every offer's
  // and those of the stacks to be shown.
  spec expected = comparison.offers + shown_stacks(comparison, pool.target)

  claim any unicode.format_table(shown, _) returned table {
    shown.size == expected.size + 2
      and shown[1] == row(comparison.uncovered, pool.target)
      and (every i, each in expected { shown[i + 2] == row(each, pool.target) })
      and result.ends_with("\n{table}\n{conclusion(comparison, pool.target)}")
  }

  table = table_text(comparison, pool.target)
  "{heading(pool, comparison, stack_size)}\n{table}\n{conclusion(comparison, pool.target)}"
}
