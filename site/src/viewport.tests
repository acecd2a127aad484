const days = Days { first: 0, last: 9 }

type Percent = Int where 0 <= it <= 100
type Move = pan(Percent) | zoom(Percent, Percent)

test "zooming keeps the minute under the fingers there" {
  var viewport = Viewport.around(7000, days)
  before = viewport.minute_at(0.25)
  viewport.zoom(2.0, 0.25, days)
  expect viewport.minutes == 900.0 and viewport.minute_at(0.25) == before
}

test "the strip can't be lost" (moves: List<Move>, last: Percent) {
  some_days = Days.between(0, last % 6)
  var viewport = Viewport.around(0, some_days)
  for move in moves {
    match move {
      :pan(distance) => viewport.pan(F64(distance - 50) / 10.0, some_days)
      :zoom(scale, at) => viewport.zoom(F64(scale) / 30.0, F64(at) / 100.0, some_days)
    }

    expect viewport.minute_at(0.0) > F64(some_days.span().from) - 0.01
    expect viewport.minute_at(1.0) < F64(some_days.span().to) + 0.01
    expect viewport.minutes >= 360.0
  }
}
