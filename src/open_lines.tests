import ./drawing { parse }
import ./helpers { mistake_at, refusal }

test "a line of its own marks whole sides as open" {
  expect parse("Open: top, Front\n+---+\n  open: left").open_sides == [:top, :front, :left]
  expect refusal("+---+\nopen: lid") == mistake_at(:unknown_side, 2, 6)
  expect refusal("+---+\nopen:") == mistake_at(:unknown_side, 2, 6)
}
