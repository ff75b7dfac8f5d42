// These tests run the real main, and the real C code, on a simulated machine.
import server/scenarios { CommandResult, run_command, start_command, write_file }

const floods = "rate,cost\n0.01,1000\n"
const header = "name,premium,retention,limit,share\n"
const offers = header + "Dear,50,100,900,1\nFair,20,500,500,1\nThin,10,995,5,1\n"
const usual = "floods offers --reserves 1000 --target 0.001"

fn with_tool(scene: fn()) {
  scenarios.run(main, autostart: false, files: [("floods", floods), ("offers", offers)], scene)
}

fn refused(message: Str) -> CommandResult {
  CommandResult { exit_code: 2, stderr: "floodpool: {message}\n" }
}

// It takes one flood to exhaust the pool with no cover or Thin, two with Fair, and ten with Dear.
// By Poisson's formula, their chances are 0.00995016625..., 0.00004966791... and about 3e-27.
test "the report names the cheapest offer that passes" with scenarios {
  report = """
    Catalog:  1 flood
    Reserves: 1,000.00
    Target:   at most a 0.001000000 chance of exhausting the reserves in a year

    Offer       Premium   Optimistic  Pessimistic  Grid step  Verdict
    (no cover)     0.00  0.009950166  0.009950167   1,000.00  fails
    Dear          50.00  0.000000000  0.000000001     100.00  passes
    Fair          20.00  0.000049667  0.000049668     500.00  passes
    Thin          10.00  0.009950166  0.009950167     990.00  fails

    The cheapest offer that passes is "Fair", at 20.00.

    """
  with_tool(() => {
    expect run_command(usual) == CommandResult { stdout: report }
  })
}

test "a direction mark in the chosen offer's name can't make it read as another's" with scenarios {
  with_tool(() => {
    write_file("offers", header + "A\u{fffd},10,995,5,1\nA\u{200e},20,500,500,1\n")
    expect run_command(usual).stdout
      .ends_with("\nThe cheapest offer that passes is \"A\", at 20.00.\n")
  })
}

test "it exits with 1 if no offer passes" with scenarios {
  with_tool(() => {
    run = run_command("floods offers --reserves 1000 --target 0")
    expect run.exit_code == 1 and run.stdout.ends_with("  fails\n\nNo offer passes.\n")

    broke = run_command("floods offers --reserves 0 --target 0.999")
    expect broke.exit_code == 1 and broke.stdout.ends_with("-  fails\n\nNo offer passes.\n")
  })
}

test "a rate too small for a float still keeps an offer from meeting a target of 0" with scenarios {
  with_tool(() => {
    write_file("floods", "rate,cost\n1e-400,1000\n")
    run = run_command("floods offers --reserves 1000 --target 0")
    expect run.exit_code == 1 and run.stdout.count("0.000000000  0.000000001") == 4
  })
}

test "more cells aren't suggested for an offer that they can't make pass" with scenarios {
  with_tool(() => {
    expect not run_command("floods offers --reserves 1000 --target 0").stdout
      .contains("--max-cells")

    // With Thin, this flood's chance is 0.005 to 16 places, and the grid already rounds nothing.
    write_file("floods", "rate,cost\n0.005012541823544282,1000\n")
    expect run_command("floods offers --reserves 1000 --target 0.005").stdout.ends_with(
      "\n\"Thin\" is undecided, and could be the cheapest. No --max-cells can decide it.\n"
    )
  })
}

test "--max-cells limits the grid" with scenarios {
  with_tool(() => {
    run = run_command("{usual} --max-cells 1")
    expect run.exit_code == 1 and run.stdout.count("  undecided\n") == 2
  })
}

test "bad files are refused by name, with no report" with scenarios {
  with_tool(() => {
    expect run_command("x offers --reserves 1 --target 0.1") == refused("x: no such file or folder")
    expect run_command("offers floods --reserves 1 --target 0.1")
      == refused(`offers: there's no column "rate"`)

    write_file("offers", header + "A,1,1,1,1\nB,1,-1,1,1\n")
    expect run_command(usual) == refused("offers: retention: must be at least 0, on line 3")
  })
}

test "an amount with a point between its thousands is refused" with scenarios {
  with_tool(() => {
    expect run_command("floods offers --reserves 1.000 --target 0.001") == refused(
      "--reserves must be a number from 0 up, with at most 2 decimal places (see --help)"
    )

    write_file("floods", "rate,cost\n0.01,250.000\n")
    expect run_command(usual)
      == refused("floods: cost: must be a number with at most 2 decimal places, on line 2")
  })
}

const thin_and_wide = header + "Thin,1000,90000,10000,1\nWide,5000,20000,300000,1\n"
const larger_pool = "floods offers --reserves 100000 --target 0.005"

test "a cost that may be split at its comma is refused" with scenarios {
  (catalog, line) = each(
    ("rate,cost,note\n0.01,250,000\n", 2),
    ("cost,rate,note\n100,0.02,Don\n250,000,0.01\n", 3),
    ("flood,rate,cost,note\nDon,0.02,100,\nOuse,0.5,75,minor\nDam,0.01, 9 , 500.50\n", 4),
  )
  with_tool(() => {
    write_file("floods", catalog)
    write_file("offers", thin_and_wide)
    expect run_command(larger_pool) == refused(
      "floods: cost: may be split at a comma (write the cost without a comma, "
        + "or with its cents, as in 250.00, if it's right as it stands), on line {line}"
    )
  })
}

test "other numbers may follow a cost" with scenarios {
  (catalog, count) = each(
    (
      "rate,cost,gauge\n0.01,250000,101\n0.5,250.00,102\n0.5,250,1030\n0.5,500,12\n"
        + "0.5,750,104 north\n0.5,1000,105\n",
      6,
    ),
    ("flood,cost,rate\nPuddles,250,100\nDam,250000,0.01\n", 2),
  )
  report = """
    Catalog:  {count} floods
    Reserves: 100,000.00
    Target:   at most a 0.005000000 chance of exhausting the reserves in a year

    Offer        Premium   Optimistic  Pessimistic  Grid step  Verdict
    (no cover)      0.00  0.009950166  0.009950167     250.00  fails
    Thin        1,000.00  0.009950166  0.009950167     250.00  fails
    Wide        5,000.00  0.000000000  0.000000001     250.00  passes

    The cheapest offer that passes is "Wide", at 5,000.00.

    """
  with_tool(() => {
    write_file("floods", catalog)
    write_file("offers", thin_and_wide)
    expect run_command(larger_pool) == CommandResult { stdout: report }
  })
}

test "an undecided pool isn't told that it needs no cover" with scenarios {
  report = """
    Catalog:  2 floods
    Reserves: 1,000.00
    Target:   at most a 0.010000000 chance of exhausting the reserves in a year

    Offer       Premium   Optimistic  Pessimistic  Grid step  Verdict
    (no cover)     0.00  0.004678840  0.099396172     500.00  undecided

    No offer passes.

    """
  with_tool(() => {
    write_file("floods", "rate,cost\n0.1,499\n0.1,501\n")
    write_file("offers", header)
    expect run_command("floods offers --reserves 1000 --target 0.01 --max-cells 2")
      == CommandResult { exit_code: 1, stdout: report }
  })
}

test "an offer that fails isn't named for having the chosen one's premium" with scenarios {
  report = """
    Catalog:  1 flood
    Reserves: 100,000.00
    Target:   at most a 0.005000000 chance of exhausting the reserves in a year

    Offer        Premium   Optimistic  Pessimistic   Grid step  Verdict
    (no cover)      0.00  0.009950166  0.009950167  100,000.00  fails
    Thin        5,000.00  0.009950166  0.009950167   95,000.00  fails
    Wide        5,000.00  0.000000000  0.000000001   20,000.00  passes

    The cheapest offer that passes is "Wide", at 5,000.00.

    """
  with_tool(() => {
    write_file("floods", "rate,cost\n0.01,250000\n")
    write_file("offers", header + "Thin,5000,90000,10000,1\nWide,5000,20000,300000,1\n")
    expect run_command(larger_pool) == CommandResult { stdout: report }
  })
}

test "a flood that's listed twice is counted twice" with scenarios {
  report = """
    Catalog:  2 floods
    Reserves: 100,000.00
    Target:   at most a 0.005000000 chance of exhausting the reserves in a year

    Offer        Premium   Optimistic  Pessimistic   Grid step  Verdict
    (no cover)      0.00  0.005982035  0.005982036  100,000.00  fails
    Thin        1,000.00  0.005982035  0.005982036   99,000.00  fails
    Wide        5,000.00  0.000000000  0.000000001   20,000.00  passes

    The cheapest offer that passes is "Wide", at 5,000.00.

    """
  with_tool(() => {
    write_file("floods", "rate,cost\n0.003,250000\n0.003,250000\n")
    write_file("offers", thin_and_wide)
    expect run_command(larger_pool) == CommandResult { stdout: report }
  })
}

test "the reserves may have cents or an exponent" with scenarios {
  reserves = each("1234", "1234.00", "1.234e3")
  with_tool(() => {
    run = run_command("floods offers --reserves {reserves} --target 0.001")
    expect run.exit_code == 0 and run.stdout.contains("Reserves: 1,234.00\n")
  })
}

test "bad options are refused" with scenarios {
  options = each(
    "--reserves 1",
    "--target 0.1",
    "--reserves -1 --target 0.1",
    "--reserves 1 --target 1",
    "--reserves 1 --target 0.5%",
    "--reserves 1 --target 0.1 --max-cells 0",
  )
  with_tool(() => {
    run = run_command("floods offers {options}")
    expect run.exit_code == 2 and run.stdout == ""
  })
}

test "it exits with 3 if the report is lost" with scenarios {
  with_tool(() => {
    process = start_command(usual)
    process.close_output()
    expect process.wait_for_exit(1m) == 3
  })
}
