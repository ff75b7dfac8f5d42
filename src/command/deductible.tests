// --deductible: what it takes off each flood, and how it may be written.
import server/scenarios { CommandResult, run_command }
import ../main {
  header, large_pool_options, offers_csv, refused, run_tool, small_flood, small_pool_options,
  three_offers, two_floods, with_files,
}

const high_and_low = offers_csv(["High,5000,110000,290000,1", "Low,12000,50000,350000,1"])

test "a deductible of 0 changes nothing" with scenarios {
  report = """
    Catalog:  2 floods
    Reserves: 100,000.00
    Target:   at most a 0.005000000 chance of exhausting the reserves in a year

    Offer         Premium   Optimistic  Pessimistic   Grid step  Verdict
    (no cover)       0.00  0.029554466  0.029554467  100,000.00  fails
    High         5,000.00  0.029554466  0.029554467   95,000.00  fails
    Low         12,000.00  0.000441100  0.000441101   50,000.00  passes

    The cheapest offer that passes is "Low", at 12,000.00.

    """
  expect run_tool("{large_pool_options} --deductible 0", two_floods, high_and_low)
    == CommandResult { stdout: report }
}

test "a deductible lets a cheaper offer pass" with scenarios {
  report = """
    Catalog:  2 floods
    Members:  pay the first 25,000.00 of each flood
    Reserves: 100,000.00
    Target:   at most a 0.005000000 chance of exhausting the reserves in a year

    Offer         Premium   Optimistic  Pessimistic   Grid step  Verdict
    (no cover)       0.00  0.029554466  0.029554467  100,000.00  fails
    High         5,000.00  0.000441100  0.000441101   85,000.00  passes
    Low         12,000.00  0.000000032  0.000000033   25,000.00  passes

    The cheapest offer that passes is "High", at 5,000.00.

    """
  expect run_tool("{large_pool_options} --deductible 25000", two_floods, high_and_low)
    == CommandResult { stdout: report }
}

test "a deductible that leaves the pool exactly its funds isn't enough" with scenarios {
  report = """
    Catalog:  2 floods
    Members:  pay the first 15,000.00 of each flood
    Reserves: 100,000.00
    Target:   at most a 0.005000000 chance of exhausting the reserves in a year

    Offer         Premium   Optimistic  Pessimistic   Grid step  Verdict
    (no cover)       0.00  0.029554466  0.029554467  100,000.00  fails
    High         5,000.00  0.029554466  0.029554467   95,000.00  fails
    Low         12,000.00  0.000004399  0.000004400   35,000.00  passes

    The cheapest offer that passes is "Low", at 12,000.00.

    """
  expect run_tool("{large_pool_options} --deductible 15000", two_floods, high_and_low)
    == CommandResult { stdout: report }
}

test "one more cent of deductible is enough" with scenarios {
  report = """
    Catalog:  2 floods
    Members:  pay the first 15,000.01 of each flood
    Reserves: 100,000.00
    Target:   at most a 0.005000000 chance of exhausting the reserves in a year

    Offer         Premium   Optimistic  Pessimistic   Grid step  Verdict
    (no cover)       0.00  0.029554466  0.029554467  100,000.00  fails
    High         5,000.00  0.000441100  0.000441101   94,999.99  passes
    Low         12,000.00  0.000004399  0.000004400   34,999.99  passes

    The cheapest offer that passes is "High", at 5,000.00.

    """
  expect run_tool("{large_pool_options} --deductible 15000.01", two_floods, high_and_low)
    == CommandResult { stdout: report }
}

test "floods that the members pay in full are still counted" with scenarios {
  report = """
    Catalog:  3 floods
    Members:  pay the first 20,000.00 of each flood
    Reserves: 100,000.00
    Target:   at most a 0.005000000 chance of exhausting the reserves in a year

    Offer        Premium   Optimistic  Pessimistic   Grid step  Verdict
    (no cover)      0.00  0.019801326  0.019801327  100,000.00  fails
    Half        4,000.00  0.000197353  0.000197354   85,000.00  passes

    The cheapest offer that passes is "Half", at 4,000.00.

    """
  floods = "rate,cost\n3,8000\n1.5,20000\n0.02,150000\n"
  offers = offers_csv(["Half,4000,60000,100000,0.5"])
  expect run_tool("{large_pool_options} --deductible 20000", floods, offers)
    == CommandResult { stdout: report }
}

test "a deductible may be larger than the reserves, and than every flood" with scenarios {
  report = """
    Catalog:  2 floods
    Members:  pay the first 1,000,000.00 of each flood
    Reserves: 100,000.00
    Target:   at most a 0.000000000 chance of exhausting the reserves in a year

    Offer       Premium   Optimistic  Pessimistic   Grid step  Verdict
    (no cover)     0.00  0.000000000  0.000000000  100,000.00  passes

    No offer passes.
    The pool meets its target with no cover.

    """
  expect run_tool("--reserves 100000 --target 0 --deductible 1000000", two_floods, header)
    == CommandResult { exit_code: 1, stdout: report }
}

// Low leaves the pool nothing. Short leaves it all 250,000 of the larger flood that's above its
// layer, and not the 240,000 that it would survive.
test "a layer that starts below the deductible counts only above it" with scenarios {
  report = """
    Catalog:  2 floods
    Members:  pay the first 60,000.00 of each flood
    Reserves: 250,000.00
    Target:   at most a 0.005000000 chance of exhausting the reserves in a year

    Offer         Premium   Optimistic  Pessimistic   Grid step  Verdict
    (no cover)       0.00  0.009951466  0.009951467   90,000.00  fails
    Short        5,000.00  0.009950166  0.009950167  245,000.00  fails
    Low         12,000.00  0.000000000  0.000000000  238,000.00  passes

    The cheapest offer that passes is "Low", at 12,000.00.

    """
  offers = offers_csv(["Short,5000,50000,100000,1", "Low,12000,50000,350000,1"])
  expect run_tool("--reserves 250000 --target 0.005 --deductible 60000", two_floods, offers)
    == CommandResult { stdout: report }
}

test "a deductible applies under a stack, and isn't one of its offers" with scenarios {
  report = """
    Catalog:  2 floods
    Members:  pay the first 40,000.00 of each flood
    Reserves: 100,000.00
    Target:   at most a 0.005000000 chance of exhausting the reserves in a year
    Stacks:   1 of up to 2 offers

    Offer           Premium   Optimistic  Pessimistic   Grid step  Verdict
    (no cover)         0.00  0.029554466  0.029554467  100,000.00  fails
    Top            2,000.00  0.029554466  0.029554467   98,000.00  fails
    Wide          15,000.00  0.000000000  0.000000001   20,000.00  passes
    Middle         4,000.00  0.010145555  0.010145556   80,000.00  fails
    Top + Middle   6,000.00  0.000441100  0.000441101   80,000.00  passes

    The cheapest offer that passes is "Top + Middle", at 6,000.00.

    """
  offers = offers_csv([
    "Top,2000,250000,150000,1", "Wide,15000,60000,340000,1", "Middle,4000,120000,130000,1",
  ])
  expect run_tool("{large_pool_options} --deductible 40000 --stack 2", two_floods, offers)
    == CommandResult { stdout: report }
}

test "each of a stack's shares counts only above the deductible" with scenarios {
  report = """
    Catalog:  1 flood
    Members:  pay the first 150,000.00 of each flood
    Reserves: 100,000.00
    Target:   at most a 0.005000000 chance of exhausting the reserves in a year
    Stacks:   1 of up to 2 offers

    Offer            Premium   Optimistic  Pessimistic   Grid step  Verdict
    (no cover)          0.00  0.009950166  0.009950167  100,000.00  fails
    Half            1,000.00  0.009950166  0.009950167   99,000.00  fails
    Quarter         2,000.00  0.009950166  0.009950167   98,000.00  fails
    Half + Quarter  3,000.00  0.000049667  0.000049668   62,500.00  passes

    The cheapest offer that passes is "Half + Quarter", at 3,000.00.

    """
  floods = "rate,cost\n0.01,400000\n"
  offers = offers_csv(["Half,1000,0,400000,0.5", "Quarter,2000,100000,300000,0.25"])
  expect run_tool("{large_pool_options} --stack 2 --deductible 150000", floods, offers)
    == CommandResult { stdout: report }
}

test "the deductible may have cents or an exponent" with scenarios {
  run = run_tool("{small_pool_options} --deductible {each("1234", "1234.00", "1.234e3")}")
  expect run.exit_code == 0 and run.stdout.contains("pay the first 1,234.00 of each flood\n")
}

test "any other deductible is a bad option" with scenarios {
  deductible = each("25.000", "0.001", "-1", "-0.01", "25,000", "1e30", "some")
  expect run_tool("{large_pool_options} --deductible {deductible}", two_floods, high_and_low)
    == refused(
      "--deductible must be a number from 0 up, with at most 2 decimal places (see --help)"
    )
}

test "--help explains the deductible" with scenarios {
  with_files(small_flood, three_offers, () => {
    expect run_command("--help").stdout
      .contains("--deductible AMOUNT  the first part of each flood's cost, which members pay")
  })
}
