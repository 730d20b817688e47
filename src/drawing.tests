import ./helpers { mistake_at, refusal }

test "what can't be placed on the grid is refused" {
  expect refusal("") == mistake_at(:no_pattern, 1, 1)
  expect refusal("+---+\n| . |") == mistake_at(:off_grid, 2, 3)
  expect refusal("+") == mistake_at(:off_grid, 1, 1)
  expect refusal("+---+\n|  |") == mistake_at(:off_grid, 2, 4)
  expect refusal("+-----+") == mistake_at(:off_grid, 1, 6)
  expect refusal("+---+\n+---+") == mistake_at(:off_grid, 2, 1)
  expect refusal("+---x") == mistake_at(:off_grid, 1, 5)
  expect refusal("+---+\n|\t|") == mistake_at(:odd_width, 2, 2)
  expect refusal("+---+\n|箱 |") == mistake_at(:odd_width, 2, 2)
  expect refusal("+---+\n|\u{1b}  |") == mistake_at(:odd_width, 2, 2)
}
