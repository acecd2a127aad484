import ./helpers { at, chart_of }

test "a usual day averages the days that are known, and no others" {
  sleeps = [(at(7), at(8, 5)), (at(9), at(10)), (at(31), at(31, 30)), (at(33), at(33, 15))].list()
  lane = chart_of([sleeps, [], []]).babies[0].lane
  usual = usual_day(lane, Days.between(0, 1))
  expect usual[..6] == [1.0, 1.0, 0.5, 0.5, 5.0 / 30.0, 0.0]
  expect usual[8..13] == [1.0, 1.0, 1.0, 1.0, none]
  expect usual_day(lane, Days.between(1, 1))[..3] == [1.0, 1.0, 0.0]
}
