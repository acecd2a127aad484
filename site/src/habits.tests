import ./helpers { at, chart_of_sleeps }

test "a usual day averages the days that are known, and no others" {
  sleeps = [(at(7), at(8, 5)), (at(9), at(10)), (at(31), at(31, 30)), (at(33), at(33, 15))].list()
  lane = chart_of_sleeps([sleeps, [], []]).babies[0].lane
  usual = usual_day(lane, Days.between(0, 1))
  expect usual[..6] == [1.0, 1.0, 0.5, 0.5, 5.0 / 30.0, 0.0]
  expect usual[8..13] == [1.0, 1.0, 1.0, 1.0, none]
  expect usual_day(lane, Days.between(1, 1))[..3] == [1.0, 1.0, 0.0]
}

type Minute = Int where 0 <= it < 4 * 1440
type Length = Int where 1 <= it <= 600
type Day = Int where 0 <= it <= 3

test "a usual day agrees with a count of single minutes" (
  naps: List<(Minute, Length)>,
  a: Day,
  b: Day,
) {
  if naps.is_empty() { return }
  lane =
    chart_of_sleeps([naps.map(((from, length)) => (from, from + length)), [], []]).babies[0].lane
  usual = usual_day(lane, Days.between(a, b))
  expect usual.size == 96
  for quarter in 0..96 {
    var asleep = 0, known = 0
    for day in min(a, b)..=max(a, b) {
      for minute in 0..15 {
        state = lane.state(at(24 * day + 7, 15 * quarter + minute))
        if state == :asleep { asleep += 1 }
        if state != :unknown { known += 1 }
      }
    }

    expect usual[quarter] == if known == 0 { none } else { some(F64(asleep) / F64(known)) }
  }
}
