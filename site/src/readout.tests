import ./helpers { at, chart_of_sleeps }

test "a spot is read from its own lane, with the whole stretch that it's in" {
  both: List<(Int, Int)> = [(at(9), at(12)), (at(13), at(15))]
  chart = chart_of_sleeps([[(at(9), at(10)), (at(11), at(16))], both, both])
  (lane, minute, expected) = each(
    (0, at(10, 30), "Ada awake for 1h 00m"),
    (1, at(10, 30), "Ben asleep for 3h 00m"),
    (2, at(15, 30), "Cleo unknown for 16h 00m"),
    (3, at(9, 30), "All three asleep for 1h 00m"),
    (3, at(10, 30), "Someone awake for 1h 00m"),
    (3, at(15, 30), "Unknown for 16h 00m"),
  )

  expect read_at(chart, Spot { lane, minute })?.title == expected
}
