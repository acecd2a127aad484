import ./helpers { at, chart_of_sleeps, log_of }
import ./lane { Mark }

test "shared sleep is where all three overlap, and carries on through midnight" {
  chart =
    chart_of_sleeps([[(at(19), at(26))], [(at(20), at(27))], [(at(18), at(21)), (at(22), at(30))]])
  expect chart.shared.spans
    == [Span { from: at(20), to: at(21) }, Span { from: at(22), to: at(26) }]
  expect chart.days == Days { first: 0, last: 0 }
  expect [19, 20, 21, 26].map(hours => chart.state(at(hours)))
    == [:unknown, :asleep, :awake, :unknown]
}

test "one forgotten waking makes the time unknown, and not shared" {
  var log = log_of([[(at(19), at(30))], [(at(19), at(30))], [(at(26), at(30))]])
  log.babies[2].marks.push(Mark { at: at(19), change: :fell_asleep, source: :single, line: 0 })
  chart = Chart.of(log) else panic("there are sleeps")
  expect chart.shared.spans == [Span { from: at(26), to: at(30) }]
  expect chart.state(at(22)) == :unknown and chart.unsure_time().has(at(22))
}

test "an unknown minute can't hide a shared sleep if another baby was awake for it" {
  chart = chart_of_sleeps([[(at(9), at(10)), (at(12), at(13))], [(at(9), at(13))], []])
  expect chart.shared.spans.is_empty() and chart.state(at(11)) == :unknown
  expect chart.unsure_time().has(at(9)) and not chart.unsure_time().has(at(11))
}

test "the days run from the first entry to the last" {
  expect chart_of_sleeps([[(at(6), at(8))], [], [(at(50), at(55))]]).days
    == Days { first: -1, last: 1 }
  expect Chart.of(log_of([[], [], []])) is none
}
