// floodpool CATALOG OFFERS --reserves AMOUNT --target CHANCE [--max-cells N] [--stack N]
//   [--deductible AMOUNT]
//
// Brackets a flood pool's chance of exhausting its reserves in a year under each offer of cover,
// and names the cheapest offer, or stack of offers, that meets its target.
import cli
import io
import system
import ./amounts { Chance, Money, SignedMoney, has_extra_places }
import ./comparison { compare }
import ./grid { most_cells }
import ./inputs/catalog_file { read_catalog }
import ./inputs/offers_file { read_offers }
import ./pool { Pool }
import ./report
import ./stacks { StackSize, find_stacks, most_stacks }

// The amount in --reserves or --deductible, which is read more strictly than Money is.
data AmountOption { amount: Money }

AmountOption is Shown {
  fn text(self) -> Text { @amount.text() }
}

AmountOption is FromText {
  misfit = "must be a number from 0 up, with at most 2 decimal places"

  fn read(text: Str) -> AmountOption? {
    if has_extra_places(text) { return none }
    AmountOption { amount: try Money.of(try SignedMoney.read(text)) }
  }
}

// A target of 1 would pass anything, and was probably meant as 1%.
type Target = Chance where it < 1, "must be below 1, as in 0.005 for one year in 200"

type MaxCells = Int where 1 <= it <= most_cells

// Finds the cheapest reinsurance offer that keeps a flood pool within its safety target.
data Options {
  catalog: cli.File,  // CSV of floods, with the columns rate and cost
  offers: cli.File,  // CSV with the columns name, premium, retention, limit and share
  reserves: AmountOption,  // what the pool holds, before any premium
  target: Target,  // the highest acceptable yearly chance of exhausting it, such as 0.005
  max_cells: MaxCells = 100_000,  // the most cells that a grid may have
  stack: StackSize = 1,  // the most offers that may be bought together
  // the first part of each flood's cost, which members pay
  deductible: AmountOption = AmountOption { amount: 0 },
}

Options is cli.Cli {
  catalog as "CATALOG",
  offers as "OFFERS",
  reserves as "--reserves AMOUNT",
  target as "--target CHANCE",
  deductible as "--deductible AMOUNT"
}

table Exit     | code: u8 {
  offer_passes | 0
  none_passes  | 1
  bad_input    | 2
  output_lost  | 3
}

type Failure { exit: Exit, message: Text }

fn read_table<T: Owned, E: Shown>(
  file: cli.File,
  edit warnings: List<Text>,
  parse: fn(Str) -> T fails E,
) -> T {
  text = io.read_text(file.path()) catch e {
    fail Failure { exit: :bad_input, message: "{e.unquoted()}" }
  }

  // Some whole exports have no last line end either, so this isn't refused.
  if not text.ends_with("\n") {
    warnings.push("{file.text()} may be cut short, since it doesn't end with a line end")
  }

  parse(text) catch e {
    fail Failure { exit: :bad_input, message: "{file.text()}: {e}" }
  }
}

fn warn(message: Str) {
  Log.line("floodpool: warning: {system.unquoted_line(message)}")
}

fn run(options: Options) -> Exit {
  // The exit code says that an offer passes exactly when an offer's or a stack's pessimistic bound,
  // for the reserves and deductible that were given, meets the target that was given.
  claim if succeeds {
    last compare(judged, _, _, _) returned found
      and judged.reserves == options.reserves.amount
      and judged.deductible == options.deductible.amount
      and judged.target == options.target
      and result.code
        == if (found.offers + found.stacks).any(each => each.bracket().high <= options.target) {
          0
        } else {
          1
        }
  }

  // The comparison is of all that was read from the two files, with the limit that was given.
  claim before compare(judged, listed, limit, _) {
    limit == options.max_cells
      and (last read_catalog returned floods and identical(judged.catalog, floods))
      and (last read_offers returned parsed and listed == parsed)
  }

  // It's also of all the stacks that those offers make, for the reserves and size that were given.
  claim before compare(_, listed, _, stacked) {
    last find_stacks(searched, reserves, size) returned found
      and searched == listed
      and reserves == options.reserves.amount
      and size == options.stack
      and stacked == found
  }

  // The report is of that comparison, and a run that fails never exits as if it had an answer.
  claim before report.render(shown, results, size) {
    last compare(judged, _, _, _) returned found
      and identical(shown, judged)
      and results == found
      and size == options.stack
  }

  claim if succeeds {
    last report.render returned text and io.write_stdout(text.bytes) returned _
  }

  claim if fails { fails Failure { exit: :bad_input | :output_lost, .. } }

  // A warning is only given with a report.
  claim before warn(_) { io.write_stdout returned _ }

  var warnings = List<Text>()
  if options.target >= 0.1 {
    warnings.push("a target is a chance and not a percentage, so 0.5% is written 0.005")
  }

  catalog = read_table(options.catalog, edit warnings, read_catalog)
  offers = read_table(options.offers, edit warnings, text => read_offers(text, options.stack))
  pool = Pool {
    catalog,
    reserves: options.reserves.amount,
    target: options.target,
    deductible: options.deductible.amount,
  }

  stacks = find_stacks(offers, pool.reserves, options.stack) catch _ {
    fail Failure {
      exit: :bad_input,
      message: "there are more than {most_stacks.with_commas()} stacks, "
        + "so lower --stack or list fewer offers",
    }
  }

  comparison = compare(pool, offers, options.max_cells, stacks)

  io.write_stdout(report.render(pool, comparison, options.stack)) catch e {
    fail Failure { exit: :output_lost, message: "the report is incomplete: {e.text()}" }
  }

  for warning in warnings { warn(warning) }

  if comparison.cheapest is none { :none_passes } else { :offer_passes }
}

fn main() -> u8 {
  claim every run returned outcome { result == outcome.code }
  claim if result <= 1 { run returned _ }

  options = cli.read<Options>("floodpool") catch e { return cli.report(e) }
  exit = run(options) catch failure {
    return io.report(failure.exit.code, "floodpool: {system.unquoted_line(failure.message)}")
  }

  exit.code
}
