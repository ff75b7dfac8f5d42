// Which files are refused, and what the others are read as.
import server/scenarios { CommandResult, run_command }
import ../main {
  large_flood, large_pool_options, offers_csv, refused, run_tool, small_flood, small_pool_options,
  thin_and_wide, three_offers, with_files,
}

test "bad files are refused by name, with no report" with scenarios {
  with_files(small_flood, three_offers, () => {
    expect run_command("x offers --reserves 1 --target 0.1") == refused("x: no such file or folder")
    expect run_command("offers floods --reserves 1 --target 0.1")
      == refused(`offers: there's no column "rate"`)
  })

  expect run_tool(small_pool_options, small_flood, offers_csv(["A,1,1,1,1", "B,1,-1,1,1"]))
    == refused("offers: retention: must be at least 0, on line 3")
}

test "a flood that's listed twice is counted twice" with scenarios {
  report = """
    Catalog:  2 floods
    Reserves: 100,000.00
    Target:   at most a 0.005000000 chance of exhausting the reserves in a year

    Offer        Premium   Optimistic  Pessimistic   Grid step  Verdict
    (no cover)      0.00  0.005982035  0.005982036  100,000.00  fails
    Thin        1,000.00  0.005982035  0.005982036   99,000.00  fails
    Wide        5,000.00  0.000000000  0.000000001   20,000.00  passes

    The cheapest offer that passes is "Wide", at 5,000.00.

    """
  floods = "rate,cost\n0.003,250000\n0.003,250000\n"
  expect run_tool(large_pool_options, floods, thin_and_wide) == CommandResult { stdout: report }
}

test "a cost that may be split at its comma is refused" with scenarios {
  (catalog, line) = each(
    ("rate,cost,note\n0.01,250,000\n", 2),
    ("rate,cost,note\n0.01,250,000\u{a0}\n", 2),
    ("cost,rate,note\n100,0.02,Don\n250,000,0.01\n", 3),
    ("flood,rate,cost,note\nDon,0.02,100,\nOuse,0.5,75,minor\nDam,0.01, 9 , 500.50\n", 4),
  )
  expect run_tool(large_pool_options, catalog, thin_and_wide) == refused(
    "floods: cost: may be split at a comma (write the cost without a comma, "
      + "or with its cents, as in 250.00, if it's right as it stands), on line {line}"
  )
}

test "other numbers may follow a cost" with scenarios {
  (catalog, count) = each(
    (
      "rate,cost,gauge\n0.01,250000,101\n0.5,250.00,102\n0.5,250,1030\n0.5,500,12\n"
        + "0.5,750,104 north\n0.5,1000,105\n",
      6,
    ),
    ("flood,cost,rate\nPuddles,250,100\nDam,250000,0.01\n", 2),
    (
      "rate,cost,note\n0.5,750,\u{a0}104 north\n\n0.01,250000,\"Dam, after 9\"\" of rain\"\n"
        + "0.1,250.00,000\u{a0}\n",
      3,
    ),
  )
  report = """
    Catalog:  {count} floods
    Reserves: 100,000.00
    Target:   at most a 0.005000000 chance of exhausting the reserves in a year

    Offer        Premium   Optimistic  Pessimistic  Grid step  Verdict
    (no cover)      0.00  0.009950166  0.009950167     250.00  fails
    Thin        1,000.00  0.009950166  0.009950167     250.00  fails
    Wide        5,000.00  0.000000000  0.000000001     250.00  passes

    The cheapest offer that passes is "Wide", at 5,000.00.

    """
  expect run_tool(large_pool_options, catalog, thin_and_wide) == CommandResult { stdout: report }
}

test "a file is refused if two ditto marks make one row of two lines" with scenarios {
  (file, floods, offers) = each(
    ("floods", "river,rate,cost\nDon,0.1,1000\n\",0.01,250000\n\",0.1,2000\n", thin_and_wide),
    (
      "offers",
      large_flood,
      "name,premium,retention,limit,share\r\nBay Re,9000,20000,300000,1\r\n"
        + "\",5000,20000,300000,1\r\n\",1000,90000,10000,1\r\n",
    ),
  )
  expect run_tool(large_pool_options, floods, offers) == refused(
    "{file}: line 3: a quote isn't closed on this line, and a cell can't run over more than one, "
      + "so look for a stray quotation mark"
  )
}

test "an open quote is reported before a bad value on an earlier line" with scenarios {
  floods = "rate,cost,note\n0.1,some,Don\n0.1,2000,Ouse\n0.01,250000,\"big\n"
  expect run_tool(large_pool_options, floods, offers_csv(["Wide,5000,20000,300000,1"])) == refused(
    "floods: line 4: a quote isn't closed on this line, and a cell can't run over more than one, "
      + "so look for a stray quotation mark"
  )
}

test "two offers whose names only differ in what can't be seen are refused" with scenarios {
  offers = offers_csv(["Bay Re,5000,20000,300000,1", "Bay\u{a0}Re\u{200b},1000,90000,10000,1"])
  expect run_tool(large_pool_options, large_flood, offers)
    == refused(`offers: line 3: there's already an offer named "Bay Re"`)
}
