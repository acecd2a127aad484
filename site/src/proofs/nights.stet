// Lemmas for the claims in nights.stet.
part of nights

spec fn has_room(gap: Span, day: Int, minutes: Int) -> Bool {
  minutes < gap.to - gap.from
    and minutes < 2 * (min(gap.to, 60 * (24 * day + 31)) - max(gap.from, 60 * (24 * day + 19)))
}

proof fn room_decides(chart: Chart, unsure_time: Stretches, day: Int, minutes: Int) {
  require chart.days.first <= day <= chart.days.last
    and chart.is_unsure_time(unsure_time)
    and minutes >= 0
  claim if unsure_time.spans.any(gap => has_room(gap, day, minutes)) {
    can_hide_over(chart, day, minutes)
  } else {
    hides_at_most(chart, day, minutes)
  }

  if unsure_time.spans.first_where(gap => has_room(gap, day, minutes)) is some(gap) {
    from = min(max(gap.from, 60 * (24 * day + 19)), gap.to - minutes - 1)
    hidden = Span { from, to: from + minutes + 1 }
    prove every minute in gap.from..gap.to { unsure_time.has(minute) }
    prove is_half_in(hidden, day) and could_hide(chart, hidden)
  } else {
    prove every hidden: Span {
      if belongs_to(hidden, day)
          and hidden.to - hidden.from <= 24 * 60
          and could_hide(chart, hidden) {
        hidden.to - hidden.from <= minutes
      }
    } by {
      stretches.holds_whole(unsure_time, hidden)
    }
  }
}

proof fn middle_is_median(lengths: [Int], sorted: [Int]) {
  require is_permutation(sorted, lengths) and sorted.sorted((a, b) => a < b) and sorted.size > 0
  claim is_median(lengths, (sorted[(sorted.size - 1) / 2] + sorted[sorted.size / 2]) / 2)

  place_is_rank(lengths, sorted, (sorted.size - 1) / 2)
  place_is_rank(lengths, sorted, sorted.size / 2)
}

proof fn place_is_rank(lengths: [Int], sorted: [Int], place: Int) {
  require is_permutation(sorted, lengths)
    and sorted.sorted((a, b) => a < b)
    and 0 <= place < sorted.size
  claim lengths.has(sorted[place]) and is_ranked(lengths, sorted[place], place)
}
