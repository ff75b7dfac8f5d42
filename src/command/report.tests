// The report on single offers, and the exit code.
import server/scenarios { CommandResult, start_command }
import ../main {
  header, large_flood, large_pool_options, offers_csv, run_tool, small_flood, small_pool_options,
  thin_and_wide, three_offers, with_files,
}

// It takes one flood to exhaust the pool with no cover or Thin, two with Fair, and ten with Dear.
// By Poisson's formula, their chances are 0.00995016625..., 0.00004966791... and about 3e-27.
test "the report names the cheapest offer that passes" with scenarios {
  report = """
    Catalog:  1 flood
    Reserves: 1,000.00
    Target:   at most a 0.001000000 chance of exhausting the reserves in a year

    Offer       Premium   Optimistic  Pessimistic  Grid step  Verdict
    (no cover)     0.00  0.009950166  0.009950167   1,000.00  fails
    Dear          50.00  0.000000000  0.000000001     100.00  passes
    Fair          20.00  0.000049667  0.000049668     500.00  passes
    Thin          10.00  0.009950166  0.009950167     990.00  fails

    The cheapest offer that passes is "Fair", at 20.00.

    """
  expect run_tool(small_pool_options) == CommandResult { stdout: report }
}

test "an offer that fails isn't named for having the chosen one's premium" with scenarios {
  report = """
    Catalog:  1 flood
    Reserves: 100,000.00
    Target:   at most a 0.005000000 chance of exhausting the reserves in a year

    Offer        Premium   Optimistic  Pessimistic   Grid step  Verdict
    (no cover)      0.00  0.009950166  0.009950167  100,000.00  fails
    Thin        5,000.00  0.009950166  0.009950167   95,000.00  fails
    Wide        5,000.00  0.000000000  0.000000001   20,000.00  passes

    The cheapest offer that passes is "Wide", at 5,000.00.

    """
  offers = offers_csv(["Thin,5000,90000,10000,1", "Wide,5000,20000,300000,1"])
  expect run_tool(large_pool_options, large_flood, offers) == CommandResult { stdout: report }
}

test "a premium that takes all the reserves fails with no grid" with scenarios {
  report = """
    Catalog:  1 flood
    Reserves: 100,000.00
    Target:   at most a 0.005000000 chance of exhausting the reserves in a year

    Offer          Premium   Optimistic  Pessimistic   Grid step  Verdict
    (no cover)        0.00  0.009950166  0.009950167  100,000.00  fails
    Total       100,000.00  1.000000000  1.000000000           -  fails
    Nearly       99,999.00  0.000000000  0.000000000        1.00  passes

    The cheapest offer that passes is "Nearly", at 99,999.00.

    """
  offers = offers_csv(["Total,100000,0,250000,1", "Nearly,99999,0,250000,1"])
  expect run_tool(large_pool_options, large_flood, offers) == CommandResult { stdout: report }
}

test "a direction mark in the chosen offer's name can't make it read as another's" with scenarios {
  offers = offers_csv(["A\u{fffd},10,995,5,1", "A\u{200e},20,500,500,1"])
  expect run_tool(small_pool_options, small_flood, offers).stdout
    .ends_with("\nThe cheapest offer that passes is \"A\", at 20.00.\n")
}

test "an undecided pool isn't told that it needs no cover" with scenarios {
  report = """
    Catalog:  2 floods
    Reserves: 1,000.00
    Target:   at most a 0.010000000 chance of exhausting the reserves in a year

    Offer       Premium   Optimistic  Pessimistic  Grid step  Verdict
    (no cover)     0.00  0.004678840  0.099396172     500.00  undecided

    No offer passes.

    """
  floods = "rate,cost\n0.1,499\n0.1,501\n"
  expect run_tool("--reserves 1000 --target 0.01 --max-cells 2", floods, header)
    == CommandResult { exit_code: 1, stdout: report }
}

test "a cheaper offer that no grid can decide is pointed out after the choice" with scenarios {
  report = """
    Catalog:  1 flood
    Reserves: 100,000.00
    Target:   at most a 0.005000000 chance of exhausting the reserves in a year

    Offer        Premium   Optimistic  Pessimistic   Grid step  Verdict
    (no cover)      0.00  0.004999999  0.005000001  100,000.00  undecided
    Thin        1,000.00  0.004999999  0.005000001   99,000.00  undecided
    Wide        5,000.00  0.000000000  0.000000001   20,000.00  passes

    The cheapest offer that passes is "Wide", at 5,000.00.
    "Thin" is undecided, and could be the cheapest. No --max-cells can decide it.

    """
  floods = "rate,cost\n0.005012541823544282,250000\n"
  expect run_tool(large_pool_options, floods, thin_and_wide) == CommandResult { stdout: report }
}

test "more cells aren't suggested for an offer that they can't make pass" with scenarios {
  expect not run_tool("--reserves 1000 --target 0").stdout.contains("--max-cells")

  // With Thin, this flood's chance is 0.005 to 16 places, and the grid already rounds nothing.
  floods = "rate,cost\n0.005012541823544282,1000\n"
  expect run_tool("--reserves 1000 --target 0.005", floods).stdout.ends_with(
    "\n\"Thin\" is undecided, and could be the cheapest. No --max-cells can decide it.\n"
  )
}

test "a rate too small for a float still keeps an offer from meeting a target of 0" with scenarios {
  run = run_tool("--reserves 1000 --target 0", "rate,cost\n1e-400,1000\n")
  expect run.exit_code == 1 and run.stdout.count("0.000000000  0.000000001") == 4
}

test "only an offer that leaves no risk at all meets a target of 0" with scenarios {
  report = """
    Catalog:  1 flood
    Reserves: 100,000.00
    Target:   at most a 0.000000000 chance of exhausting the reserves in a year

    Offer        Premium   Optimistic  Pessimistic   Grid step  Verdict
    (no cover)      0.00  0.000000000  0.000000001  100,000.00  undecided
    Wide        5,000.00  0.000000000  0.000000001   20,000.00  undecided
    Whole       9,000.00  0.000000000  0.000000000   91,000.00  passes

    The cheapest offer that passes is "Whole", at 9,000.00.

    """
  offers = offers_csv(["Wide,5000,20000,300000,1", "Whole,9000,0,250000,1"])
  expect run_tool("--reserves 100000 --target 0", "rate,cost\n1e-400,250000\n", offers)
    == CommandResult { stdout: report }
}

test "it exits with 1 if no offer passes" with scenarios {
  run = run_tool("--reserves 1000 --target 0")
  expect run.exit_code == 1 and run.stdout.ends_with("  fails\n\nNo offer passes.\n")

  broke = run_tool("--reserves 0 --target 0.999")
  expect broke.exit_code == 1 and broke.stdout.ends_with("-  fails\n\nNo offer passes.\n")
}

test "it exits with 3 if the report is lost" with scenarios {
  with_files(small_flood, three_offers, () => {
    process = start_command("floods offers {small_pool_options}")
    process.close_output()
    expect process.wait_for_exit(1m) == 3
  })
}
