test "the grid ends at the first total that exhausts the funds" {
  expect Grid(1, 25).cells == 4
  expect Grid(1.01, 25).cells == 5
  expect Grid(0.01, 25).cells == 1
  expect Grid(Funds.units(Int.max_value()), Int.max_value() - 1).cells == 2
}

fn jumps(grid: Grid, loss: Money) -> (Int, Int) {
  (grid.jump(loss, :optimistic), grid.jump(loss, :pessimistic))
}

test "a loss between two cells is rounded both ways, and one on a cell isn't moved" {
  grid = Grid(1, 30)
  expect jumps(grid, 0) == (0, 0)
  expect jumps(grid, 0.01) == (0, 1)
  expect jumps(grid, 0.60) == (2, 2)
  expect jumps(grid, 0.99) == (3, 4)
}

test "a loss that exhausts the funds alone is off the grid both ways" {
  expect jumps(Grid(1, 30), each(1, 1.01, 5000)) == (4, 4)
}

test "a round step is the finest that fits" {
  expect Grid.with_round_step(1000, 1000).step == 100
  expect Grid.with_round_step(1000.01, 1000).step == 200
  expect Grid.with_round_step(1000, 499).step == 500
  expect Grid.with_round_step(0.05, 1000).step == 1
  expect Grid.with_round_step(Funds.units(Int.max_value()), 1).cells == 1
}
