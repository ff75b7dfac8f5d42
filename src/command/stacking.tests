// --stack: which stacks there are, which of them get a row, and what is refused.
import server/scenarios { CommandResult }
import ../main {
  large_pool_options, offers_csv, refused, run_tool, small_flood, small_pool_options, three_offers,
  two_floods,
}

test "three layers together beat the one offer that passes" with scenarios {
  report = """
    Catalog:  2 floods
    Reserves: 100,000.00
    Target:   at most a 0.005000000 chance of exhausting the reserves in a year
    Stacks:   4 of up to 3 offers

    Offer                 Premium   Optimistic  Pessimistic   Grid step  Verdict
    (no cover)               0.00  0.029554466  0.029554467  100,000.00  fails
    Top                  1,000.00  0.029554466  0.029554467   99,000.00  fails
    Low                  6,000.00  0.009950166  0.009950167   20,000.00  fails
    Middle               3,000.00  0.029554466  0.029554467   97,000.00  fails
    Wide                15,000.00  0.000000000  0.000000001   20,000.00  passes
    Top + Low + Middle  10,000.00  0.000000000  0.000000001   20,000.00  passes

    The cheapest offer that passes is "Top + Low + Middle", at 10,000.00.

    """
  offers = offers_csv([
    "Top,1000,300000,100000,1", "Low,6000,20000,130000,1", "Middle,3000,150000,150000,1",
    "Wide,15000,20000,380000,1",
  ])
  expect run_tool("{large_pool_options} --stack 3", two_floods, offers)
    == CommandResult { stdout: report }
}

test "shares of one layer are stacked only up to 1" with scenarios {
  report = """
    Catalog:  1 flood
    Reserves: 100,000.00
    Target:   at most a 0.005000000 chance of exhausting the reserves in a year
    Stacks:   6 of up to 3 offers

    Offer           Premium   Optimistic  Pessimistic   Grid step  Verdict
    (no cover)         0.00  0.009950166  0.009950167  100,000.00  fails
    A+ Re          2,000.00  0.009950166  0.009950167   98,000.00  fails
    Bay            2,000.00  0.009950166  0.009950167   98,000.00  fails
    Cape           2,000.00  0.009950166  0.009950167   98,000.00  fails
    Delta          7,000.00  0.009950166  0.009950167   93,000.00  fails
    A+ Re + Delta  9,000.00  0.000049667  0.000049668   50,000.00  passes

    The cheapest offer that passes is "A+ Re + Delta", at 9,000.00.

    """
  floods = "rate,cost\n0.01,1000000\n"
  offers = offers_csv([
    "A+ Re,2000,50000,950000,0.4",
    "Bay,2000,50000,950000,0.4",
    "Cape,2000,50000,950000,0.4",
    "Delta,7000,50000,950000,0.6",
  ])
  expect run_tool("{large_pool_options} --stack 3", floods, offers)
    == CommandResult { stdout: report }
}

test "each share is rounded down by itself, and a stack can't take all the reserves"
    with scenarios {
  report = """
    Catalog:  1 flood
    Reserves: 100.01
    Target:   at most a 0.005000000 chance of exhausting the reserves in a year
    Stacks:   1 of up to 3 offers

    Offer                     Premium   Optimistic  Pessimistic  Grid step  Verdict
    (no cover)                   0.00  0.009950166  0.009950167     100.01  fails
    First half                  10.00  0.009950166  0.009950167      90.01  fails
    Second half                 10.00  0.009950166  0.009950167      90.01  fails
    Dear                        90.01  0.009950166  0.009950167      10.00  fails
    First half + Second half    20.00  0.009950166  0.009950167      80.01  fails

    No offer passes.

    """
  floods = "rate,cost\n0.01,1000.01\n"
  offers =
    offers_csv(["First half,10,80,1000,0.5", "Second half,10,80,1000,0.5", "Dear,90.01,0,80,1"])
  expect run_tool("--reserves 100.01 --target 0.005 --stack 3", floods, offers)
    == CommandResult { exit_code: 1, stdout: report }
}

test "a safer stack wins a tie with a single offer" with scenarios {
  report = """
    Catalog:  2 floods
    Reserves: 100,000.00
    Target:   at most a 0.005000000 chance of exhausting the reserves in a year
    Stacks:   5 of up to 3 offers

    Offer        Premium   Optimistic  Pessimistic   Grid step  Verdict
    (no cover)      0.00  0.029554466  0.029554467  100,000.00  fails
    Free            0.00  0.029554466  0.029554467  100,000.00  fails
    Wide        9,000.00  0.000441100  0.000441101   50,000.00  passes
    Low         6,000.00  0.009951466  0.009951467   40,000.00  fails
    High        3,000.00  0.029554466  0.029554467   97,000.00  fails
    Low + High  9,000.00  0.000004399  0.000004400   40,000.00  passes

    The cheapest offer that passes is "Low + High", at 9,000.00.

    """
  offers = offers_csv([
    "Free,0,0,400000,0", "Wide,9000,50000,350000,1", "Low,6000,40000,110000,1",
    "High,3000,150000,250000,1",
  ])
  expect run_tool("{large_pool_options} --stack 3", two_floods, offers)
    == CommandResult { stdout: report }
}

test "of the stacks at one premium, only the one that passes has a row" with scenarios {
  report = """
    Catalog:  2 floods
    Reserves: 107,000.00
    Target:   at most a 0.015000000 chance of exhausting the reserves in a year
    Stacks:   6 of up to 2 offers

    Offer        Premium   Optimistic  Pessimistic  Grid step  Verdict
    (no cover)      0.00  0.020485495  0.020485496   7,867.49  fails
    Low         1,500.00  0.020485495  0.020485496   7,867.49  fails
    Mid         1,500.00  0.020485495  0.020485496   7,867.49  fails
    High        1,500.00  0.015289934  0.015289935     200.00  fails
    Rest        1,500.00  0.020485495  0.020485496   7,867.49  fails
    Mid + High  3,000.00  0.005542350  0.005542351     100.00  passes

    The cheapest offer that passes is "Mid + High", at 3,000.00.

    """
  floods = "rate,cost\n5,7867.49\n0.02,138000\n"
  offers = offers_csv([
    "Low,1500,20000,30000,0.5", "Mid,1500,50000,30000,1", "High,1500,80000,60000,1",
    "Rest,1500,20000,30000,0.5",
  ])
  expect run_tool("--reserves 107000 --target 0.015 --stack 2", floods, offers)
    == CommandResult { stdout: report }
}

test "an undecided stack that could be the cheapest is pointed out" with scenarios {
  report = """
    Catalog:  2 floods
    Reserves: 1,020.00
    Target:   at most a 0.010000000 chance of exhausting the reserves in a year
    Stacks:   1 of up to 2 offers

    Offer         Premium   Optimistic  Pessimistic  Grid step  Verdict
    (no cover)       0.00  0.181269246  0.181269247   1,020.00  fails
    Low             10.00  0.181269246  0.181269247   1,010.00  fails
    Middle          10.00  0.181269246  0.181269247   1,010.00  fails
    Full           500.00  0.000000000  0.000000000     520.00  passes
    Low + Middle    20.00  0.004678840  0.099396172     500.00  undecided

    The cheapest offer that passes is "Full", at 500.00.
    "Low + Middle" is undecided, and could be the cheapest. A higher --max-cells may decide it.

    """
  floods = "rate,cost\n0.1,2499\n0.1,2501\n"
  offers = offers_csv(["Low,10,0,1000,1", "Middle,10,1000,1000,1", "Full,500,0,3000,1"])
  expect run_tool("--reserves 1020 --target 0.01 --stack 2 --max-cells 2", floods, offers)
    == CommandResult { stdout: report }
}

test "if nothing passes, the nearest stack is shown" with scenarios {
  report = """
    Catalog:  2 floods
    Reserves: 100,000.00
    Target:   at most a 0.005000000 chance of exhausting the reserves in a year
    Stacks:   3 of up to 2 offers

    Offer        Premium   Optimistic  Pessimistic   Grid step  Verdict
    (no cover)      0.00  0.029554466  0.029554467  100,000.00  fails
    Top         1,000.00  0.029554466  0.029554467   99,000.00  fails
    Low         6,000.00  0.009950166  0.009950167   20,000.00  fails
    Middle      3,000.00  0.029554466  0.029554467   97,000.00  fails
    Top + Low   7,000.00  0.009950166  0.009950167   20,000.00  fails

    No offer passes.

    """
  offers = offers_csv([
    "Top,1000,300000,100000,1", "Low,6000,20000,130000,1", "Middle,3000,150000,150000,1",
  ])
  expect run_tool("{large_pool_options} --stack 2", two_floods, offers)
    == CommandResult { exit_code: 1, stdout: report }
}

test "the nearest stack is refined in full, though its first grid shows that it fails"
    with scenarios {
  report = """
    Catalog:  2 floods
    Reserves: 107,000.00
    Target:   at most a 0.001000000 chance of exhausting the reserves in a year
    Stacks:   3 of up to 2 offers

    Offer        Premium   Optimistic  Pessimistic  Grid step  Verdict
    (no cover)      0.00  0.020485495  0.020485496   7,867.49  fails
    Low         1,500.00  0.020485495  0.020485496   7,867.49  fails
    Mid           900.00  0.020485495  0.020485496   7,867.49  fails
    High        3,300.00  0.020485495  0.020485496   7,867.49  fails
    Mid + High  4,200.00  0.019692952  0.019692953     100.00  fails

    No offer passes.

    """
  floods = "rate,cost\n5,7867.49\n0.02,138000\n"
  offers =
    offers_csv(["Low,1500,20000,30000,0.5", "Mid,900,50000,30000,0.5", "High,3300,80000,30000,1"])
  expect run_tool("--reserves 107000 --target 0.001 --stack 2", floods, offers)
    == CommandResult { exit_code: 1, stdout: report }
}

test "an offer that's named like a stack is refused, with its file and line" with scenarios {
  offers = offers_csv([
    "Low,6000,20000,130000,1",
    "Low + High,9000,20000,380000,1",
    "High,3000,150000,250000,1",
  ])
  expect run_tool("{large_pool_options} --stack 2", two_floods, offers) == refused(
    `offers: line 3: "Low + High" could be taken for a stack, since its plus sign stands alone`
  )
}

test "more than 10,000 stacks are refused" with scenarios {
  rows = List.filled_by(14, i => "Layer {i + 1},100,{(i + 1) * 10_000},10000,1")
  expect run_tool("{large_pool_options} --stack 10", two_floods, offers_csv(rows))
    == refused("there are more than 10,000 stacks, so lower --stack or list fewer offers")
}

test "--stack 1 changes nothing" with scenarios {
  offers = three_offers + "Low + High,1,0,100,1\n"
  plain = run_tool(small_pool_options, small_flood, offers)
  expect plain.exit_code == 0
  expect run_tool("{small_pool_options} --stack 1", small_flood, offers) == plain
}

test "--stack is a whole number from 1 to 10" with scenarios {
  size = each("0", "11", "-1", "2.5", "2.0", "1e1", "two", "")
  run = run_tool("{small_pool_options} --stack {size}")
  expect run.exit_code == 2 and run.stdout == "" and run.stderr.contains("--stack")
}
