// --reserves, --target and --max-cells. The other two options have their own files.
import server/scenarios
import ../main { refused, run_tool, small_pool_options }

test "bad options are refused" with scenarios {
  options = each(
    "--reserves 1",
    "--target 0.1",
    "--reserves -1 --target 0.1",
    "--reserves 1 --target 1",
    "--reserves 1 --target 0.5%",
    "--reserves 1 --target 0.1 --max-cells 0",
  )
  run = run_tool(options)
  expect run.exit_code == 2 and run.stdout == ""
}

test "the reserves may have cents or an exponent" with scenarios {
  reserves = each("1234", "1234.00", "1.234e3")
  run = run_tool("--reserves {reserves} --target 0.001")
  expect run.exit_code == 0 and run.stdout.contains("Reserves: 1,234.00\n")
}

test "an amount with a point between its thousands is refused" with scenarios {
  expect run_tool("--reserves 1.000 --target 0.001")
    == refused("--reserves must be a number from 0 up, with at most 2 decimal places (see --help)")
  expect run_tool(small_pool_options, "rate,cost\n0.01,250.000\n")
    == refused("floods: cost: must be a number with at most 2 decimal places, on line 2")
}

test "--max-cells limits the grid" with scenarios {
  run = run_tool("{small_pool_options} --max-cells 1")
  expect run.exit_code == 1 and run.stdout.count("  undecided\n") == 2
}
