type Start = Int where 0 <= it < 40
type Length = Int where 1 <= it <= 15

const window = Span { from: 5, to: 45 }

fn spans_of(pairs: [(Start, Length)]) -> List<Span> {
  pairs.map(((from, length)) => Span { from, to: from + length })
}

fn is_in(pairs: [(Start, Length)], minute: Int) -> Bool {
  pairs.any(((from, length)) => from <= minute and minute < from + length)
}

test "spans that touch, overlap or repeat become one stretch" {
  joined = Stretches.of(spans_of([(20, 5), (0, 10), (10, 3), (0, 10), (2, 2), (14, 1)]))
  expect joined.spans == spans_of([(0, 13), (14, 1), (20, 5)])
}

test "stretches agree with a count of single minutes" (
  left: List<(Start, Length)>,
  right: List<(Start, Length)>,
) {
  (a, b) = (Stretches.of(spans_of(left)), Stretches.of(spans_of(right)))
  var count = 0
  for minute in -1..55 {
    (in_a, in_b) = (is_in(left, minute), is_in(right, minute))
    expect (a.around(minute) is not none) == in_a
    expect a.union(b).has(minute) == (in_a or in_b)
    expect a.intersection(b).has(minute) == (in_a and in_b)
    expect a.without(b).has(minute) == (in_a and not in_b)
    expect a.gaps_in(window).has(minute) == (5 <= minute < 45 and not in_a)
    if in_a and 5 <= minute < 45 { count += 1 }
  }

  expect a.minutes_in(window) == count
}
