// Lemmas about joining.stet.
part of joining

// Whether the runs are the marks, minute by minute.
pub spec fn are_minutes(marks: [Mark], runs: [[Mark]]) -> Bool {
  (every run in runs {
    run.size > 0 and every mark in run { mark.at == run[0].at and marks.has(mark) }
  })
    and (every later in 0..runs.size {
      every earlier in 0..later { runs[earlier][0].at < runs[later][0].at }
    })
    and every mark in marks {
      any run in runs { run.has(mark) }
    }
}

pub proof fn chunks_are_minutes(marks: [Mark]) {
  require lane.is_in_order(marks)
  decreases marks.size
  claim are_minutes(marks, marks.chunks_by(mark => mark.at))

  if marks.size == 0 { return }
  runs = marks.chunks_by(mark => mark.at)
  rest = marks[runs[0].size..]
  chunks_are_minutes(rest)
  prove identical(runs[1..], rest.chunks_by(mark => mark.at))
  prove every mark in rest { marks[0].at < mark.at }
  prove every mark in marks { runs[0].has(mark) or rest.has(mark) }
}

pub proof fn told_by_index(marks: [Mark], line: [Mark], number: Int) {
  require lane.is_in_order(marks) and identical(line, marks.filter(mark => mark.line == number))
  claim every mark in line { marks.has(mark) }
  claim every i in 1..line.size {
    line[i - 1].at <= line[i].at
      and is_told_by_a_line(marks, line[i - 1], line[i]) == could_be_waking(line[i - 1], line[i])
  }

  claim every start in marks {
    every end in marks {
      if start.line == number and is_told_by_a_line(marks, start, end) {
        any i in 1..line.size { line[i - 1] == start and line[i] == end }
      }
    }
  } by {
    pairing.neighbors_adjoin(line, start, end)
  }

  prove lane.is_in_order(line)
}

pub proof fn is_one_sleep(marks: [Mark], asleep: Stretches, from: Int, to: Int) {
  require from < to
    and every minute: Int { asleep.has(minute) == pairing.may_be_asleep(marks, minute) }
  claim every sleep in asleep.spans {
    if sleep.has(from) { is_slept_through(marks, from, to) == (to <= sleep.to) }
  }

  claim if is_slept_through(marks, from, to) { asleep.has(from) }
}

pub spec fn has_seam(marks: [Mark], from: Int, to: Int) -> Bool {
  any mark in marks { from <= mark.at <= to and is_seam(marks, mark.at) }
}

// There's no hidden waking without a seam.
pub proof fn hidden_at_seams(marks: [Mark]) {
  claim every start in marks {
    every end in marks {
      if is_beside_seam(marks, start, end) or is_lost_from_line(marks, start, end) {
        has_seam(marks, start.at, end.at)
      }
    }
  } by {
    if is_lost_from_line(marks, start, end) { sleep_goes_through_a_seam(marks, start, end) }
  }
}

proof fn sleep_goes_through_a_seam(marks: [Mark], start: Mark, end: Mark) {
  require marks.has(start) and marks.has(end) and rank(start) < rank(end)
  require start.change != :fell_asleep
    and end.change == :fell_asleep
    and is_slept_through(marks, start.at, end.at)
  decreases rank(end) - rank(start)
  claim has_seam(marks, start.at, end.at)

  if marks.first_where(mark => rank(start) < rank(mark) < rank(end)) is some(mark) {
    if mark.change == :fell_asleep {
      sleep_goes_through_a_seam(marks, start, mark)
    } else {
      sleep_goes_through_a_seam(marks, mark, end)
    }
  } else if start.at < end.at {
    // Neighbors in different minutes would have no sleep between them.
    pairing.sleep_between(marks, start, end, start.at)
  }
}

pub proof fn same_hidden(marks: [Mark], others: [Mark]) {
  require say_no_more(marks, others) and say_no_more(others, marks)
  claim every minute: Int { is_in_hidden(marks, minute) == is_in_hidden(others, minute) } by {
    if is_in_hidden(marks, minute) { still_hidden(marks, others, minute) }

    // And the other way round.
    if is_in_hidden(others, minute) { still_hidden(others, marks, minute) }
  }
}

proof fn still_hidden(marks: [Mark], others: [Mark], minute: Int) {
  require say_no_more(marks, others)
    and pairing.are_among(others, marks)
    and is_in_hidden(marks, minute)
  claim is_in_hidden(others, minute)

  prove every at: Int { is_seam(marks, at) == is_seam(others, at) }
  prove every at: Int {
    if pairing.may_be_asleep(marks, at) { pairing.may_be_asleep(others, at) }
  } by {
    pairing.alike_asleep(marks, others, at)
  }

  prove every start in marks {
    every end in marks {
      if start.at <= minute < end.at
          and end.at - start.at <= 6 * 60
          and is_beside_seam(marks, start, end) {
        is_in_hidden(others, minute)
      }
    }
  } by {
    prove is_beside_seam(others, pairing.like(start, others), pairing.like(end, others))
  }
}

pub proof fn reordering_says_no_more(marks: [Mark], others: [Mark]) {
  require every mark: Mark { marks.has(mark) == others.has(mark) }
  claim say_no_more(marks, others) and say_no_more(others, marks)
}

pub proof fn same_long_gaps(marks: [Mark], others: [Mark]) {
  require pairing.are_alike(marks, others)
  claim every minute: Int {
    is_in_long_gap(marks, minute) == is_in_long_gap(others, minute)
  }
}
