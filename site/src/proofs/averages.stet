// Lemmas for the claims in averages.stet.
part of averages

proof fn full_count(minutes: Stretches, from: Int, to: Int) {
  require from <= to
  decreases to - from
  claim minutes.count_in(from, to) <= to - from
  claim (minutes.count_in(from, to) == to - from)
    == every minute in from..to { holds(minutes, minute) }

  if from < to { full_count(minutes, from, to - 1) }
}

proof fn nights_are_in_days(asleep: Stretches, days: [Int]) {
  claim 0 <= total_from(19, asleep, days) <= total_from(7, asleep, days) <= 24 * 60 * days.size

  if days.size > 0 { nights_are_in_days(asleep, days[..days.size - 1]) }
}

proof fn known_days_add_up(chart: Chart, baby: Baby, days: [Int]) {
  spec lane = chart.babies[baby].lane

  require every day in days { is_all_known(chart, day) }

  claim total_from(7, lane.asleep, days) + total_from(7, lane.awake, days) == 24 * 60 * days.size

  if days.last() is some(day) {
    known_days_add_up(chart, baby, days[..days.size - 1])
    known_minutes_add_up(lane, 60 * (24 * day + 7), 60 * (24 * day + 31))
  }
}

proof fn known_minutes_add_up(lane: Lane, from: Int, to: Int) {
  require from <= to
    and every minute in from..to { holds(lane.asleep, minute) or holds(lane.awake, minute) }
  decreases to - from
  claim lane.asleep.count_in(from, to) + lane.awake.count_in(from, to) == to - from

  if from < to {
    known_minutes_add_up(lane, from, to - 1)
    prove holds(lane.asleep, to - 1) or holds(lane.awake, to - 1)
    prove not (lane.asleep.has(to - 1) and lane.awake.has(to - 1))
  }
}
