// The warnings on a file that may be cut short, and on a target that looks like a percentage.
import server/scenarios { CommandResult, run_command, start_command, write_file }
import ../main {
  AnyTarget, header, large_flood, large_pool_options, offers_csv, refused, run_tool, small_flood,
  small_pool_options, thin_and_wide, with_files,
}

const percentage_warning =
  "floodpool: warning: a target is a chance and not a percentage, so 0.5% is written 0.005\n"

fn cut_short_warning(file: Str) -> Text {
  "floodpool: warning: {file} may be cut short, since it doesn't end with a line end\n"
}

test "a catalog with no last line end gets its report, and a warning" with scenarios {
  report = """
    Catalog:  1 flood
    Reserves: 100,000.00
    Target:   at most a 0.005000000 chance of exhausting the reserves in a year

    Offer        Premium   Optimistic  Pessimistic  Grid step  Verdict
    (no cover)      0.00  0.000000000  0.000000001   2,500.00  passes
    Thin        1,000.00  0.000000000  0.000000001   2,500.00  passes
    Wide        5,000.00  0.000000000  0.000000001   2,500.00  passes

    The cheapest offer that passes is "Thin", at 1,000.00.
    The pool meets its target with no cover.

    """
  expect run_tool(large_pool_options, "rate,cost\n0.01,2500", thin_and_wide)
    == CommandResult { stdout: report, stderr: cut_short_warning("floods") }
}

test "an offers file with no last line end gets its report, and a warning" with scenarios {
  report = """
    Catalog:  1 flood
    Reserves: 100,000.00
    Target:   at most a 0.005000000 chance of exhausting the reserves in a year

    Offer        Premium   Optimistic  Pessimistic   Grid step  Verdict
    (no cover)      0.00  0.009950166  0.009950167  100,000.00  fails
    Wide        5,000.00  0.000000000  0.000000001   20,000.00  passes
    High        1,000.00  0.000000000  0.000000001   20,000.00  passes

    The cheapest offer that passes is "High", at 1,000.00.

    """
  offers = "name,premium,share,limit,retention\nWide,5000,1,300000,20000\nHigh,1000,1,300000,20000"
  expect run_tool(large_pool_options, large_flood, offers)
    == CommandResult { stdout: report, stderr: cut_short_warning("offers") }
}

// Runs the tool on the small pool, with `text` in place of one of its files.
fn run_with(file: Str, text: Str) -> CommandResult {
  if file == "floods" {
    run_tool(small_pool_options, floods: text)
  } else {
    run_tool(small_pool_options, offers: text)
  }
}

test "wherever a file is cut inside a line, it's refused or pointed out" with scenarios {
  (file, whole) = each(
    ("floods", "rate,cost\n0.1,5\r\n0.01,\"1000\"\n"),
    ("offers", header + "A,2,5,500,0.75\r\n"),
  )
  text = whole[..each(0..=whole.size)]
  run = run_with(file, text)
  if run.exit_code == 2 {
    expect run.stdout == "" and run.stderr.starts_with("floodpool: {file}: ")
    expect run.stderr.count("\n") == 1 and text != whole
  } else if text.ends_with("\n") {
    expect run.stderr == ""
  } else {
    expect run == CommandResult { ..run_with(file, "{text}\n"), stderr: cut_short_warning(file) }
  }
}

test "each file gets its own warning, on one line, and only with a report" with scenarios {
  with_files(small_flood, header.trim(), () => {
    write_file("two\nlines", small_flood.trim())
    command = "'two\nlines' offers {small_pool_options}"
    run = run_command(command)
    expect run.exit_code == 1
    expect run.stderr == cut_short_warning(`two\x0alines`) + cut_short_warning("offers")

    process = start_command(command)
    process.close_output()
    expect process.wait_for_exit(1m) == 3 and not process.stderr().contains("warning")

    write_file("offers", "name")
    expect run_command(command) == refused(`offers: there's no column "premium"`)
  })
}

test "a target that looks like a percentage gets its report, and a warning" with scenarios {
  report = """
    Catalog:  1 flood
    Reserves: 100,000.00
    Target:   at most a 0.500000000 chance of exhausting the reserves in a year

    Offer        Premium   Optimistic  Pessimistic   Grid step  Verdict
    (no cover)      0.00  0.009950166  0.009950167  100,000.00  passes
    Thin        1,000.00  0.009950166  0.009950167   99,000.00  passes
    Wide        5,000.00  0.000000000  0.000000001   20,000.00  passes

    The cheapest offer that passes is "Thin", at 1,000.00.
    The pool meets its target with no cover.

    """
  expect run_tool("--reserves 100000 --target 0.5", large_flood, thin_and_wide)
    == CommandResult { stdout: report, stderr: percentage_warning }
}

test "a target is pointed out just when it allows ruin in one year of ten or more" (
  drawn: AnyTarget,
) with scenarios {
  target: AnyTarget = each(drawn, 0, 0.099999999, 0.1, 0.999999999)
  (reserves, exit_code) = each((1_000_000, 0), (0, 1))
  offers = offers_csv(["Full,1,0,1000,1"])
  run = run_tool("--reserves {reserves} --target {target}", small_flood, offers)
  expect run.exit_code == exit_code and run.stdout.contains("at most a {target} chance")
  expect run.stderr == if target * 10 >= 1 { percentage_warning } else { "" }
}

test "a spreadsheet's export and a high target get a report, and both warnings" with scenarios {
  report = """
    Catalog:  2 floods
    Reserves: 100,000.00
    Target:   at most a 0.100000000 chance of exhausting the reserves in a year

    Offer        Premium   Optimistic  Pessimistic  Grid step  Verdict
    (no cover)      0.00  0.181269246  0.181269247   1,200.50  fails
    Thin        1,000.00  0.181269246  0.181269247   1,200.50  fails
    Wide        5,000.00  0.000002258  0.000002259     100.00  passes

    The cheapest offer that passes is "Wide", at 5,000.00.

    """
  floods = "\u{feff}River, Cost ,RATE\r\n\"Ouse, upper\",250000,2E-01\r\nDon, 1200.50 ,0.5"
  expect run_tool("--reserves 100000 --target 0.1", floods, thin_and_wide)
    == CommandResult { stdout: report, stderr: percentage_warning + cut_short_warning("floods") }
}
