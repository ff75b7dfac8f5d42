// These tests run the real main, and the real C code, on a simulated machine.
import server/scenarios { CommandResult, run_command, start_command, write_file }

const floods = "rate,cost\n0.01,1000\n"
const header = "name,premium,retention,limit,share\n"
const offers = header + "Dear,50,100,900,1\nFair,20,500,500,1\nThin,10,995,5,1\n"
const usual = "floods offers --reserves 1000 --target 0.001"

fn with_tool(scene: fn()) {
  scenarios.run(main, autostart: false, files: [("floods", floods), ("offers", offers)], scene)
}

fn refused(message: Str) -> CommandResult {
  CommandResult { exit_code: 2, stderr: "floodpool: {message}\n" }
}

// It takes one flood to exhaust the pool with no cover or Thin, two with Fair, and ten with Dear.
// By Poisson's formula, their chances are 0.00995016625..., 0.00004966791... and about 3e-27.
test "the report names the cheapest offer that passes" with scenarios {
  report = """
    Catalog:  1 flood
    Reserves: 1,000.00
    Target:   at most a 0.001000000 chance of exhausting the reserves in a year

    Offer       Premium   Optimistic  Pessimistic  Grid step  Verdict
    (no cover)     0.00  0.009950166  0.009950167   1,000.00  fails
    Dear          50.00  0.000000000  0.000000001     100.00  passes
    Fair          20.00  0.000049667  0.000049668     500.00  passes
    Thin          10.00  0.009950166  0.009950167     990.00  fails

    The cheapest offer that passes is "Fair", at 20.00.

    """
  with_tool(() => {
    expect run_command(usual) == CommandResult { stdout: report }
  })
}

test "a direction mark in the chosen offer's name can't make it read as another's" with scenarios {
  with_tool(() => {
    write_file("offers", header + "A\u{fffd},10,995,5,1\nA\u{200e},20,500,500,1\n")
    expect run_command(usual).stdout
      .ends_with("\nThe cheapest offer that passes is \"A\", at 20.00.\n")
  })
}

test "it exits with 1 if no offer passes" with scenarios {
  with_tool(() => {
    run = run_command("floods offers --reserves 1000 --target 0")
    expect run.exit_code == 1 and run.stdout.ends_with("  fails\n\nNo offer passes.\n")

    broke = run_command("floods offers --reserves 0 --target 0.999")
    expect broke.exit_code == 1 and broke.stdout.ends_with("-  fails\n\nNo offer passes.\n")
  })
}

test "a rate too small for a float still keeps an offer from meeting a target of 0" with scenarios {
  with_tool(() => {
    write_file("floods", "rate,cost\n1e-400,1000\n")
    run = run_command("floods offers --reserves 1000 --target 0")
    expect run.exit_code == 1 and run.stdout.count("0.000000000  0.000000001") == 4
  })
}

test "more cells aren't suggested for an offer that they can't make pass" with scenarios {
  with_tool(() => {
    expect not run_command("floods offers --reserves 1000 --target 0").stdout
      .contains("--max-cells")

    // With Thin, this flood's chance is 0.005 to 16 places, and the grid already rounds nothing.
    write_file("floods", "rate,cost\n0.005012541823544282,1000\n")
    expect run_command("floods offers --reserves 1000 --target 0.005").stdout.ends_with(
      "\n\"Thin\" is undecided, and could be the cheapest. No --max-cells can decide it.\n"
    )
  })
}

test "--max-cells limits the grid" with scenarios {
  with_tool(() => {
    run = run_command("{usual} --max-cells 1")
    expect run.exit_code == 1 and run.stdout.count("  undecided\n") == 2
  })
}

test "bad files are refused by name, with no report" with scenarios {
  with_tool(() => {
    expect run_command("x offers --reserves 1 --target 0.1") == refused("x: no such file or folder")
    expect run_command("offers floods --reserves 1 --target 0.1")
      == refused(`offers: there's no column "rate"`)

    write_file("offers", header + "A,1,1,1,1\nB,1,-1,1,1\n")
    expect run_command(usual) == refused("offers: retention: must be at least 0, on line 3")
  })
}

test "an amount with a point between its thousands is refused" with scenarios {
  with_tool(() => {
    expect run_command("floods offers --reserves 1.000 --target 0.001") == refused(
      "--reserves must be a number from 0 up, with at most 2 decimal places (see --help)"
    )

    write_file("floods", "rate,cost\n0.01,250.000\n")
    expect run_command(usual)
      == refused("floods: cost: must be a number with at most 2 decimal places, on line 2")
  })
}

const thin_and_wide = header + "Thin,1000,90000,10000,1\nWide,5000,20000,300000,1\n"
const larger_pool = "floods offers --reserves 100000 --target 0.005"

test "a cost that may be split at its comma is refused" with scenarios {
  (catalog, line) = each(
    ("rate,cost,note\n0.01,250,000\n", 2),
    ("rate,cost,note\n0.01,250,000\u{a0}\n", 2),
    ("cost,rate,note\n100,0.02,Don\n250,000,0.01\n", 3),
    ("flood,rate,cost,note\nDon,0.02,100,\nOuse,0.5,75,minor\nDam,0.01, 9 , 500.50\n", 4),
  )
  with_tool(() => {
    write_file("floods", catalog)
    write_file("offers", thin_and_wide)
    expect run_command(larger_pool) == refused(
      "floods: cost: may be split at a comma (write the cost without a comma, "
        + "or with its cents, as in 250.00, if it's right as it stands), on line {line}"
    )
  })
}

test "a file is refused if two ditto marks make one row of two lines" with scenarios {
  (file, text) = each(
    ("floods", "river,rate,cost\nDon,0.1,1000\n\",0.01,250000\n\",0.1,2000\n"),
    (
      "offers",
      "name,premium,retention,limit,share\r\nBay Re,9000,20000,300000,1\r\n"
        + "\",5000,20000,300000,1\r\n\",1000,90000,10000,1\r\n",
    ),
  )
  with_tool(() => {
    write_file("floods", "rate,cost\n0.01,250000\n")
    write_file("offers", thin_and_wide)
    write_file(file, text)
    expect run_command(larger_pool) == refused(
      "{file}: line 3: a quote isn't closed on this line, and a cell can't run over more than one, "
        + "so look for a stray quotation mark"
    )
  })
}

fn cut_short_warning(file: Str) -> Text {
  "floodpool: warning: {file} may be cut short, since it doesn't end with a line end\n"
}

test "a catalog with no last line end gets its report, and a warning" with scenarios {
  report = """
    Catalog:  1 flood
    Reserves: 100,000.00
    Target:   at most a 0.005000000 chance of exhausting the reserves in a year

    Offer        Premium   Optimistic  Pessimistic  Grid step  Verdict
    (no cover)      0.00  0.000000000  0.000000001   2,500.00  passes
    Thin        1,000.00  0.000000000  0.000000001   2,500.00  passes
    Wide        5,000.00  0.000000000  0.000000001   2,500.00  passes

    The cheapest offer that passes is "Thin", at 1,000.00.
    The pool meets its target with no cover.

    """
  with_tool(() => {
    write_file("floods", "rate,cost\n0.01,2500")
    write_file("offers", thin_and_wide)
    expect run_command(larger_pool)
      == CommandResult { stdout: report, stderr: cut_short_warning("floods") }
  })
}

test "an offers file with no last line end gets its report, and a warning" with scenarios {
  report = """
    Catalog:  1 flood
    Reserves: 100,000.00
    Target:   at most a 0.005000000 chance of exhausting the reserves in a year

    Offer        Premium   Optimistic  Pessimistic   Grid step  Verdict
    (no cover)      0.00  0.009950166  0.009950167  100,000.00  fails
    Wide        5,000.00  0.000000000  0.000000001   20,000.00  passes
    High        1,000.00  0.000000000  0.000000001   20,000.00  passes

    The cheapest offer that passes is "High", at 1,000.00.

    """
  with_tool(() => {
    write_file("floods", "rate,cost\n0.01,250000\n")
    write_file(
      "offers",
      "name,premium,share,limit,retention\nWide,5000,1,300000,20000\nHigh,1000,1,300000,20000",
    )
    expect run_command(larger_pool)
      == CommandResult { stdout: report, stderr: cut_short_warning("offers") }
  })
}

test "wherever a file is cut inside a line, it's refused or pointed out" with scenarios {
  (file, whole) = each(
    ("floods", "rate,cost\n0.1,5\r\n0.01,\"1000\"\n"),
    ("offers", header + "A,2,5,500,0.75\r\n"),
  )
  text = whole[..each(0..=whole.size)]
  with_tool(() => {
    write_file(file, text)
    run = run_command(usual)
    if run.exit_code == 2 {
      expect run.stdout == "" and run.stderr.starts_with("floodpool: {file}: ")
      expect run.stderr.count("\n") == 1 and text != whole
    } else if text.ends_with("\n") {
      expect run.stderr == ""
    } else {
      write_file(file, "{text}\n")
      expect run == CommandResult { ..run_command(usual), stderr: cut_short_warning(file) }
    }
  })
}

test "each file gets its own warning, on one line, and only with a report" with scenarios {
  with_tool(() => {
    write_file("two\nlines", floods.trim())
    write_file("offers", header.trim())
    command = "'two\nlines' offers --reserves 1000 --target 0.001"
    run = run_command(command)
    expect run.exit_code == 1
    expect run.stderr == cut_short_warning(`two\x0alines`) + cut_short_warning("offers")

    process = start_command(command)
    process.close_output()
    expect process.wait_for_exit(1m) == 3 and not process.stderr().contains("warning")

    write_file("offers", "name")
    expect run_command(command) == refused(`offers: there's no column "premium"`)
  })
}

const percentage_warning =
  "floodpool: warning: a target is a chance and not a percentage, so 0.5% is written 0.005\n"

test "a target that looks like a percentage gets its report, and a warning" with scenarios {
  report = """
    Catalog:  1 flood
    Reserves: 100,000.00
    Target:   at most a 0.500000000 chance of exhausting the reserves in a year

    Offer        Premium   Optimistic  Pessimistic   Grid step  Verdict
    (no cover)      0.00  0.009950166  0.009950167  100,000.00  passes
    Thin        1,000.00  0.009950166  0.009950167   99,000.00  passes
    Wide        5,000.00  0.000000000  0.000000001   20,000.00  passes

    The cheapest offer that passes is "Thin", at 1,000.00.
    The pool meets its target with no cover.

    """
  with_tool(() => {
    write_file("floods", "rate,cost\n0.01,250000\n")
    write_file("offers", thin_and_wide)
    expect run_command("floods offers --reserves 100000 --target 0.5")
      == CommandResult { stdout: report, stderr: percentage_warning }
  })
}

test "a target is pointed out just when it allows ruin in one year of ten or more" (drawn: Target)
    with scenarios {
  target: Target = each(drawn, 0, 0.099999999, 0.1, 0.999999999)
  (reserves, exit_code) = each((1_000_000, 0), (0, 1))
  with_tool(() => {
    write_file("offers", header + "Full,1,0,1000,1\n")
    run = run_command("floods offers --reserves {reserves} --target {target}")
    expect run.exit_code == exit_code and run.stdout.contains("at most a {target} chance")
    expect run.stderr == if target * 10 >= 1 { percentage_warning } else { "" }
  })
}

test "other numbers may follow a cost" with scenarios {
  (catalog, count) = each(
    (
      "rate,cost,gauge\n0.01,250000,101\n0.5,250.00,102\n0.5,250,1030\n0.5,500,12\n"
        + "0.5,750,104 north\n0.5,1000,105\n",
      6,
    ),
    ("flood,cost,rate\nPuddles,250,100\nDam,250000,0.01\n", 2),
    (
      "rate,cost,note\n0.5,750,\u{a0}104 north\n\n0.01,250000,\"Dam, after 9\"\" of rain\"\n"
        + "0.1,250.00,000\u{a0}\n",
      3,
    ),
  )
  report = """
    Catalog:  {count} floods
    Reserves: 100,000.00
    Target:   at most a 0.005000000 chance of exhausting the reserves in a year

    Offer        Premium   Optimistic  Pessimistic  Grid step  Verdict
    (no cover)      0.00  0.009950166  0.009950167     250.00  fails
    Thin        1,000.00  0.009950166  0.009950167     250.00  fails
    Wide        5,000.00  0.000000000  0.000000001     250.00  passes

    The cheapest offer that passes is "Wide", at 5,000.00.

    """
  with_tool(() => {
    write_file("floods", catalog)
    write_file("offers", thin_and_wide)
    expect run_command(larger_pool) == CommandResult { stdout: report }
  })
}

test "an undecided pool isn't told that it needs no cover" with scenarios {
  report = """
    Catalog:  2 floods
    Reserves: 1,000.00
    Target:   at most a 0.010000000 chance of exhausting the reserves in a year

    Offer       Premium   Optimistic  Pessimistic  Grid step  Verdict
    (no cover)     0.00  0.004678840  0.099396172     500.00  undecided

    No offer passes.

    """
  with_tool(() => {
    write_file("floods", "rate,cost\n0.1,499\n0.1,501\n")
    write_file("offers", header)
    expect run_command("floods offers --reserves 1000 --target 0.01 --max-cells 2")
      == CommandResult { exit_code: 1, stdout: report }
  })
}

test "an offer that fails isn't named for having the chosen one's premium" with scenarios {
  report = """
    Catalog:  1 flood
    Reserves: 100,000.00
    Target:   at most a 0.005000000 chance of exhausting the reserves in a year

    Offer        Premium   Optimistic  Pessimistic   Grid step  Verdict
    (no cover)      0.00  0.009950166  0.009950167  100,000.00  fails
    Thin        5,000.00  0.009950166  0.009950167   95,000.00  fails
    Wide        5,000.00  0.000000000  0.000000001   20,000.00  passes

    The cheapest offer that passes is "Wide", at 5,000.00.

    """
  with_tool(() => {
    write_file("floods", "rate,cost\n0.01,250000\n")
    write_file("offers", header + "Thin,5000,90000,10000,1\nWide,5000,20000,300000,1\n")
    expect run_command(larger_pool) == CommandResult { stdout: report }
  })
}

test "a flood that's listed twice is counted twice" with scenarios {
  report = """
    Catalog:  2 floods
    Reserves: 100,000.00
    Target:   at most a 0.005000000 chance of exhausting the reserves in a year

    Offer        Premium   Optimistic  Pessimistic   Grid step  Verdict
    (no cover)      0.00  0.005982035  0.005982036  100,000.00  fails
    Thin        1,000.00  0.005982035  0.005982036   99,000.00  fails
    Wide        5,000.00  0.000000000  0.000000001   20,000.00  passes

    The cheapest offer that passes is "Wide", at 5,000.00.

    """
  with_tool(() => {
    write_file("floods", "rate,cost\n0.003,250000\n0.003,250000\n")
    write_file("offers", thin_and_wide)
    expect run_command(larger_pool) == CommandResult { stdout: report }
  })
}

test "the reserves may have cents or an exponent" with scenarios {
  reserves = each("1234", "1234.00", "1.234e3")
  with_tool(() => {
    run = run_command("floods offers --reserves {reserves} --target 0.001")
    expect run.exit_code == 0 and run.stdout.contains("Reserves: 1,234.00\n")
  })
}

test "bad options are refused" with scenarios {
  options = each(
    "--reserves 1",
    "--target 0.1",
    "--reserves -1 --target 0.1",
    "--reserves 1 --target 1",
    "--reserves 1 --target 0.5%",
    "--reserves 1 --target 0.1 --max-cells 0",
  )
  with_tool(() => {
    run = run_command("floods offers {options}")
    expect run.exit_code == 2 and run.stdout == ""
  })
}

test "it exits with 3 if the report is lost" with scenarios {
  with_tool(() => {
    process = start_command(usual)
    process.close_output()
    expect process.wait_for_exit(1m) == 3
  })
}

const two_floods = "rate,cost\n0.02,150000\n0.01,400000\n"

// Runs the tool on a catalog and the rows of an offers file, and checks all that it does.
fn expect_run(catalog: Str, rows: [Str], options: Str, expected: CommandResult) {
  with_tool(() => {
    write_file("floods", catalog)
    write_file("offers", header + rows.map(row => "{row}\n").join(""))
    expect run_command("floods offers {options}") == expected
  })
}

test "three layers together beat the one offer that passes" with scenarios {
  report = """
    Catalog:  2 floods
    Reserves: 100,000.00
    Target:   at most a 0.005000000 chance of exhausting the reserves in a year
    Stacks:   4 of up to 3 offers

    Offer                 Premium   Optimistic  Pessimistic   Grid step  Verdict
    (no cover)               0.00  0.029554466  0.029554467  100,000.00  fails
    Top                  1,000.00  0.029554466  0.029554467   99,000.00  fails
    Low                  6,000.00  0.009950166  0.009950167   20,000.00  fails
    Middle               3,000.00  0.029554466  0.029554467   97,000.00  fails
    Wide                15,000.00  0.000000000  0.000000001   20,000.00  passes
    Top + Low + Middle  10,000.00  0.000000000  0.000000001   20,000.00  passes

    The cheapest offer that passes is "Top + Low + Middle", at 10,000.00.

    """
  expect_run(
    two_floods,
    [
      "Top,1000,300000,100000,1", "Low,6000,20000,130000,1", "Middle,3000,150000,150000,1",
      "Wide,15000,20000,380000,1",
    ],
    "--reserves 100000 --target 0.005 --stack 3",
    CommandResult { stdout: report },
  )
}

test "if nothing passes, the nearest stack is shown" with scenarios {
  report = """
    Catalog:  2 floods
    Reserves: 100,000.00
    Target:   at most a 0.005000000 chance of exhausting the reserves in a year
    Stacks:   3 of up to 2 offers

    Offer        Premium   Optimistic  Pessimistic   Grid step  Verdict
    (no cover)      0.00  0.029554466  0.029554467  100,000.00  fails
    Top         1,000.00  0.029554466  0.029554467   99,000.00  fails
    Low         6,000.00  0.009950166  0.009950167   20,000.00  fails
    Middle      3,000.00  0.029554466  0.029554467   97,000.00  fails
    Top + Low   7,000.00  0.009950166  0.009950167   20,000.00  fails

    No offer passes.

    """
  expect_run(
    two_floods,
    ["Top,1000,300000,100000,1", "Low,6000,20000,130000,1", "Middle,3000,150000,150000,1"],
    "--reserves 100000 --target 0.005 --stack 2",
    CommandResult { exit_code: 1, stdout: report },
  )
}

test "the nearest stack is refined in full, though its first grid shows that it fails"
    with scenarios {
  report = """
    Catalog:  2 floods
    Reserves: 107,000.00
    Target:   at most a 0.001000000 chance of exhausting the reserves in a year
    Stacks:   3 of up to 2 offers

    Offer        Premium   Optimistic  Pessimistic  Grid step  Verdict
    (no cover)      0.00  0.020485495  0.020485496   7,867.49  fails
    Low         1,500.00  0.020485495  0.020485496   7,867.49  fails
    Mid           900.00  0.020485495  0.020485496   7,867.49  fails
    High        3,300.00  0.020485495  0.020485496   7,867.49  fails
    Mid + High  4,200.00  0.019692952  0.019692953     100.00  fails

    No offer passes.

    """
  expect_run(
    "rate,cost\n5,7867.49\n0.02,138000\n",
    ["Low,1500,20000,30000,0.5", "Mid,900,50000,30000,0.5", "High,3300,80000,30000,1"],
    "--reserves 107000 --target 0.001 --stack 2",
    CommandResult { exit_code: 1, stdout: report },
  )
}

test "shares of one layer are stacked only up to 1" with scenarios {
  report = """
    Catalog:  1 flood
    Reserves: 100,000.00
    Target:   at most a 0.005000000 chance of exhausting the reserves in a year
    Stacks:   6 of up to 3 offers

    Offer           Premium   Optimistic  Pessimistic   Grid step  Verdict
    (no cover)         0.00  0.009950166  0.009950167  100,000.00  fails
    A+ Re          2,000.00  0.009950166  0.009950167   98,000.00  fails
    Bay            2,000.00  0.009950166  0.009950167   98,000.00  fails
    Cape           2,000.00  0.009950166  0.009950167   98,000.00  fails
    Delta          7,000.00  0.009950166  0.009950167   93,000.00  fails
    A+ Re + Delta  9,000.00  0.000049667  0.000049668   50,000.00  passes

    The cheapest offer that passes is "A+ Re + Delta", at 9,000.00.

    """
  expect_run(
    "rate,cost\n0.01,1000000\n",
    [
      "A+ Re,2000,50000,950000,0.4",
      "Bay,2000,50000,950000,0.4",
      "Cape,2000,50000,950000,0.4",
      "Delta,7000,50000,950000,0.6",
    ],
    "--reserves 100000 --target 0.005 --stack 3",
    CommandResult { stdout: report },
  )
}

test "each share is rounded down by itself, and a stack can't take all the reserves"
    with scenarios {
  report = """
    Catalog:  1 flood
    Reserves: 100.01
    Target:   at most a 0.005000000 chance of exhausting the reserves in a year
    Stacks:   1 of up to 3 offers

    Offer                     Premium   Optimistic  Pessimistic  Grid step  Verdict
    (no cover)                   0.00  0.009950166  0.009950167     100.01  fails
    First half                  10.00  0.009950166  0.009950167      90.01  fails
    Second half                 10.00  0.009950166  0.009950167      90.01  fails
    Dear                        90.01  0.009950166  0.009950167      10.00  fails
    First half + Second half    20.00  0.009950166  0.009950167      80.01  fails

    No offer passes.

    """
  expect_run(
    "rate,cost\n0.01,1000.01\n",
    ["First half,10,80,1000,0.5", "Second half,10,80,1000,0.5", "Dear,90.01,0,80,1"],
    "--reserves 100.01 --target 0.005 --stack 3",
    CommandResult { exit_code: 1, stdout: report },
  )
}

test "a safer stack wins a tie with a single offer" with scenarios {
  report = """
    Catalog:  2 floods
    Reserves: 100,000.00
    Target:   at most a 0.005000000 chance of exhausting the reserves in a year
    Stacks:   5 of up to 3 offers

    Offer        Premium   Optimistic  Pessimistic   Grid step  Verdict
    (no cover)      0.00  0.029554466  0.029554467  100,000.00  fails
    Free            0.00  0.029554466  0.029554467  100,000.00  fails
    Wide        9,000.00  0.000441100  0.000441101   50,000.00  passes
    Low         6,000.00  0.009951466  0.009951467   40,000.00  fails
    High        3,000.00  0.029554466  0.029554467   97,000.00  fails
    Low + High  9,000.00  0.000004399  0.000004400   40,000.00  passes

    The cheapest offer that passes is "Low + High", at 9,000.00.

    """
  expect_run(
    two_floods,
    [
      "Free,0,0,400000,0", "Wide,9000,50000,350000,1", "Low,6000,40000,110000,1",
      "High,3000,150000,250000,1",
    ],
    "--reserves 100000 --target 0.005 --stack 3",
    CommandResult { stdout: report },
  )
}

test "an undecided stack that could be the cheapest is pointed out" with scenarios {
  report = """
    Catalog:  2 floods
    Reserves: 1,020.00
    Target:   at most a 0.010000000 chance of exhausting the reserves in a year
    Stacks:   1 of up to 2 offers

    Offer         Premium   Optimistic  Pessimistic  Grid step  Verdict
    (no cover)       0.00  0.181269246  0.181269247   1,020.00  fails
    Low             10.00  0.181269246  0.181269247   1,010.00  fails
    Middle          10.00  0.181269246  0.181269247   1,010.00  fails
    Full           500.00  0.000000000  0.000000000     520.00  passes
    Low + Middle    20.00  0.004678840  0.099396172     500.00  undecided

    The cheapest offer that passes is "Full", at 500.00.
    "Low + Middle" is undecided, and could be the cheapest. A higher --max-cells may decide it.

    """
  expect_run(
    "rate,cost\n0.1,2499\n0.1,2501\n",
    ["Low,10,0,1000,1", "Middle,10,1000,1000,1", "Full,500,0,3000,1"],
    "--reserves 1020 --target 0.01 --stack 2 --max-cells 2",
    CommandResult { stdout: report },
  )
}

test "an offer that's named like a stack is refused, with its file and line" with scenarios {
  expect_run(
    two_floods,
    ["Low,6000,20000,130000,1", "Low + High,9000,20000,380000,1", "High,3000,150000,250000,1"],
    "--reserves 100000 --target 0.005 --stack 2",
    refused(
      `offers: line 3: "Low + High" could be taken for a stack, since its plus sign stands alone`
    ),
  )
}

test "more than 10,000 stacks are refused" with scenarios {
  rows = List.filled_by(14, i => "Layer {i + 1},100,{(i + 1) * 10_000},10000,1")
  expect_run(
    two_floods,
    rows,
    "--reserves 100000 --target 0.005 --stack 10",
    refused("there are more than 10,000 stacks, so lower --stack or list fewer offers"),
  )
}

test "--stack 1 changes nothing" with scenarios {
  with_tool(() => {
    write_file("offers", offers + "Low + High,1,0,100,1\n")
    plain = run_command(usual)
    expect plain.exit_code == 0 and run_command("{usual} --stack 1") == plain
  })
}

test "--stack is a whole number from 1 to 10" with scenarios {
  with_tool(() => {
    run = run_command("{usual} --stack {each("0", "11", "-1", "2.5", "2.0", "1e1", "two", "")}")
    expect run.exit_code == 2 and run.stdout == "" and run.stderr.contains("--stack")
  })
}

const high_and_low: List<Str> = ["High,5000,110000,290000,1", "Low,12000,50000,350000,1"]

test "a deductible of 0 changes nothing" with scenarios {
  report = """
    Catalog:  2 floods
    Reserves: 100,000.00
    Target:   at most a 0.005000000 chance of exhausting the reserves in a year

    Offer         Premium   Optimistic  Pessimistic   Grid step  Verdict
    (no cover)       0.00  0.029554466  0.029554467  100,000.00  fails
    High         5,000.00  0.029554466  0.029554467   95,000.00  fails
    Low         12,000.00  0.000441100  0.000441101   50,000.00  passes

    The cheapest offer that passes is "Low", at 12,000.00.

    """
  expect_run(
    two_floods,
    high_and_low,
    "--reserves 100000 --target 0.005 --deductible 0",
    CommandResult { stdout: report },
  )
}

test "a deductible lets a cheaper offer pass" with scenarios {
  report = """
    Catalog:  2 floods
    Members:  pay the first 25,000.00 of each flood
    Reserves: 100,000.00
    Target:   at most a 0.005000000 chance of exhausting the reserves in a year

    Offer         Premium   Optimistic  Pessimistic   Grid step  Verdict
    (no cover)       0.00  0.029554466  0.029554467  100,000.00  fails
    High         5,000.00  0.000441100  0.000441101   85,000.00  passes
    Low         12,000.00  0.000000032  0.000000033   25,000.00  passes

    The cheapest offer that passes is "High", at 5,000.00.

    """
  expect_run(
    two_floods,
    high_and_low,
    "--reserves 100000 --target 0.005 --deductible 25000",
    CommandResult { stdout: report },
  )
}

test "a deductible that leaves the pool exactly its funds isn't enough" with scenarios {
  report = """
    Catalog:  2 floods
    Members:  pay the first 15,000.00 of each flood
    Reserves: 100,000.00
    Target:   at most a 0.005000000 chance of exhausting the reserves in a year

    Offer         Premium   Optimistic  Pessimistic   Grid step  Verdict
    (no cover)       0.00  0.029554466  0.029554467  100,000.00  fails
    High         5,000.00  0.029554466  0.029554467   95,000.00  fails
    Low         12,000.00  0.000004399  0.000004400   35,000.00  passes

    The cheapest offer that passes is "Low", at 12,000.00.

    """
  expect_run(
    two_floods,
    high_and_low,
    "--reserves 100000 --target 0.005 --deductible 15000",
    CommandResult { stdout: report },
  )
}

test "one more cent of deductible is enough" with scenarios {
  report = """
    Catalog:  2 floods
    Members:  pay the first 15,000.01 of each flood
    Reserves: 100,000.00
    Target:   at most a 0.005000000 chance of exhausting the reserves in a year

    Offer         Premium   Optimistic  Pessimistic   Grid step  Verdict
    (no cover)       0.00  0.029554466  0.029554467  100,000.00  fails
    High         5,000.00  0.000441100  0.000441101   94,999.99  passes
    Low         12,000.00  0.000004399  0.000004400   34,999.99  passes

    The cheapest offer that passes is "High", at 5,000.00.

    """
  expect_run(
    two_floods,
    high_and_low,
    "--reserves 100000 --target 0.005 --deductible 15000.01",
    CommandResult { stdout: report },
  )
}

test "floods that the members pay in full are still counted" with scenarios {
  report = """
    Catalog:  3 floods
    Members:  pay the first 20,000.00 of each flood
    Reserves: 100,000.00
    Target:   at most a 0.005000000 chance of exhausting the reserves in a year

    Offer        Premium   Optimistic  Pessimistic   Grid step  Verdict
    (no cover)      0.00  0.019801326  0.019801327  100,000.00  fails
    Half        4,000.00  0.000197353  0.000197354   85,000.00  passes

    The cheapest offer that passes is "Half", at 4,000.00.

    """
  expect_run(
    "rate,cost\n3,8000\n1.5,20000\n0.02,150000\n",
    ["Half,4000,60000,100000,0.5"],
    "--reserves 100000 --target 0.005 --deductible 20000",
    CommandResult { stdout: report },
  )
}

test "a deductible applies under a stack, and isn't one of its offers" with scenarios {
  report = """
    Catalog:  2 floods
    Members:  pay the first 40,000.00 of each flood
    Reserves: 100,000.00
    Target:   at most a 0.005000000 chance of exhausting the reserves in a year
    Stacks:   1 of up to 2 offers

    Offer           Premium   Optimistic  Pessimistic   Grid step  Verdict
    (no cover)         0.00  0.029554466  0.029554467  100,000.00  fails
    Top            2,000.00  0.029554466  0.029554467   98,000.00  fails
    Wide          15,000.00  0.000000000  0.000000001   20,000.00  passes
    Middle         4,000.00  0.010145555  0.010145556   80,000.00  fails
    Top + Middle   6,000.00  0.000441100  0.000441101   80,000.00  passes

    The cheapest offer that passes is "Top + Middle", at 6,000.00.

    """
  expect_run(
    two_floods,
    ["Top,2000,250000,150000,1", "Wide,15000,60000,340000,1", "Middle,4000,120000,130000,1"],
    "--reserves 100000 --target 0.005 --deductible 40000 --stack 2",
    CommandResult { stdout: report },
  )
}

test "a deductible may be larger than the reserves, and than every flood" with scenarios {
  report = """
    Catalog:  2 floods
    Members:  pay the first 1,000,000.00 of each flood
    Reserves: 100,000.00
    Target:   at most a 0.000000000 chance of exhausting the reserves in a year

    Offer       Premium   Optimistic  Pessimistic   Grid step  Verdict
    (no cover)     0.00  0.000000000  0.000000000  100,000.00  passes

    No offer passes.
    The pool meets its target with no cover.

    """
  expect_run(two_floods, [], "--reserves 100000 --target 0 --deductible 1000000", CommandResult {
    exit_code: 1,
    stdout: report,
  })
}

// Low leaves the pool nothing. Short leaves it all 250,000 of the larger flood that's above its
// layer, and not the 240,000 that it would survive.
test "a layer that starts below the deductible counts only above it" with scenarios {
  report = """
    Catalog:  2 floods
    Members:  pay the first 60,000.00 of each flood
    Reserves: 250,000.00
    Target:   at most a 0.005000000 chance of exhausting the reserves in a year

    Offer         Premium   Optimistic  Pessimistic   Grid step  Verdict
    (no cover)       0.00  0.009951466  0.009951467   90,000.00  fails
    Short        5,000.00  0.009950166  0.009950167  245,000.00  fails
    Low         12,000.00  0.000000000  0.000000000  238,000.00  passes

    The cheapest offer that passes is "Low", at 12,000.00.

    """
  expect_run(
    two_floods,
    ["Short,5000,50000,100000,1", "Low,12000,50000,350000,1"],
    "--reserves 250000 --target 0.005 --deductible 60000",
    CommandResult { stdout: report },
  )
}

test "the deductible may have cents or an exponent" with scenarios {
  with_tool(() => {
    run = run_command("{usual} --deductible {each("1234", "1234.00", "1.234e3")}")
    expect run.exit_code == 0 and run.stdout.contains("pay the first 1,234.00 of each flood\n")
  })
}

test "any other deductible is a bad option" with scenarios {
  deductible = each("25.000", "0.001", "-1", "-0.01", "25,000", "1e30", "some")
  expect_run(
    two_floods,
    high_and_low,
    "--reserves 100000 --target 0.005 --deductible {deductible}",
    refused("--deductible must be a number from 0 up, with at most 2 decimal places (see --help)"),
  )
}

test "--help explains the deductible" with scenarios {
  with_tool(() => {
    expect run_command("--help").stdout
      .contains("--deductible AMOUNT  the first part of each flood's cost, which members pay")
  })
}
