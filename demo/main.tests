import system { FakeStdout }

test "the demo explains the rival readings" {
  var stdout = FakeStdout.new()
  with Console = edit stdout { print_readings(shop_catalog(), "orange county chair") }
  expect stdout.out.utf8_lossy().lines() == [
    `orange county chair`,
    `  1. "orange county" as place=Orange County, "chair" as kind=Chair (2 matches)`,
    `  2. "orange" as color=Orange, "county" as maker=County, "chair" as kind=Chair (1 match)`,
    `  3. "orange" as color=Orange, "county" as maker=County|Orange County Works, "chair" as kind=Chair (1 match)`,
  ]
}
