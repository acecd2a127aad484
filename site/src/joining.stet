// Says which marks are left once the accounts of each waking are joined, and where the long gaps at
// night are, for accounts.stet and night_gaps.stet to be proved against. Like pairing.stet, it only
// asks which marks there are, and has its own numbers.
import ./accounts { WholeWaking }
import ./lane { Mark }
import ./pairing { rank }
import ./stretches { Stretches }

part proofs/joining

pub spec fn all_marks(marks: [Mark], wakings: [WholeWaking]) -> [Mark] {
  marks + wakings.map(waking => waking.start) + wakings.map(waking => waking.end)
}

pub spec fn kept_marks(marks: [Mark], wakings: [WholeWaking]) -> [Mark] {
  all = all_marks(marks, wakings)
  all.filter(mark => not is_dropped(all, wakings, mark))
}

// A baby doesn't fall asleep in a minute of a waking, or wake just after one.
pub spec fn is_dropped(all: [Mark], wakings: [WholeWaking], mark: Mark) -> Bool {
  (mark.change == :fell_asleep and is_in_waking(all, wakings, mark.at))
    or (mark.change == :woke and is_in_waking(all, wakings, mark.at - 1))
}

pub spec fn is_in_waking(all: [Mark], wakings: [WholeWaking], minute: Int) -> Bool {
  is_written(wakings, minute) or is_in_hidden(all, minute)
}

pub spec fn is_written(wakings: [WholeWaking], minute: Int) -> Bool {
  any waking in wakings { waking.start.at <= minute < waking.end.at }
}

// A waking of up to 6 hours that would otherwise be lost at a seam.
pub spec fn is_in_hidden(marks: [Mark], minute: Int) -> Bool {
  any start in marks {
    any end in marks {
      start.at <= minute < end.at
        and end.at - start.at <= 6 * 60
        and (is_beside_seam(marks, start, end) or is_lost_from_line(marks, start, end))
    }
  }
}

// A minute with both a waking and a falling asleep.
pub spec fn is_seam(marks: [Mark], at: Int) -> Bool {
  (any mark in marks { mark.at == at and mark.change == :woke })
    and any mark in marks { mark.at == at and mark.change == :fell_asleep }
}

pub spec fn could_be_waking(start: Mark, end: Mark) -> Bool {
  start.change != :fell_asleep and end.change == :fell_asleep and start.at < end.at
}

pub spec fn is_beside_seam(marks: [Mark], start: Mark, end: Mark) -> Bool {
  could_be_waking(start, end)
    and (is_relay(marks, start.at, end.at) or has_an_end_twice(marks, start.at, end.at))
}

// Accounts that each begin as the last ends, so that there are only seams between the outer ends.
pub spec fn is_relay(marks: [Mark], from: Int, to: Int) -> Bool {
  not is_seam(marks, to) and leads_to(marks, from, to) and any mark in marks { from < mark.at < to }
}

pub spec fn leads_to(marks: [Mark], from: Int, to: Int) -> Bool {
  not is_seam(marks, from) and every mark in marks {
    if from < mark.at < to { is_seam(marks, mark.at) and mark.source != :open_range }
  }
}

// A waking of up to 20 minutes that has a seam at just one end, and isn't only where ranges meet.
pub spec fn has_an_end_twice(marks: [Mark], from: Int, to: Int) -> Bool {
  to - from <= 20
    and is_seam(marks, from) != is_seam(marks, to)
    and (every mark in marks { not (from < mark.at < to) })
    and any mark in marks {
      mark.source != :range and (mark.at == from or (mark.at == to and is_seam(marks, to)))
    }
}

// A waking that one line tells, and that's all within a sleep at its widest. A long gap between two
// ranges isn't one if other entries fill it exactly.
pub spec fn is_lost_from_line(marks: [Mark], start: Mark, end: Mark) -> Bool {
  is_told_by_a_line(marks, start, end)
    and is_slept_through(marks, start.at, end.at)
    and not (start.source == :range
      and end.at - start.at > 20
      and is_seam(marks, start.at)
      and is_seam(marks, end.at))
}

// This is the only rule that asks which line a mark is on.
pub spec fn is_told_by_a_line(marks: [Mark], start: Mark, end: Mark) -> Bool {
  could_be_waking(start, end) and start.line == end.line and every mark in marks {
    if mark.line == start.line { rank(mark) <= rank(start) or rank(end) <= rank(mark) }
  }
}

pub spec fn is_slept_through(marks: [Mark], from: Int, to: Int) -> Bool {
  every minute in from..to { pairing.may_be_asleep(marks, minute) }
}

// Whether a minute is in a long gap at night, which has no mark in it and no waking written over
// it. Marks that are dropped count too, since they were noted.
pub spec fn is_in_night_gap(marks: [Mark], wakings: [WholeWaking], minute: Int) -> Bool {
  not is_written(wakings, minute) and is_in_long_gap(all_marks(marks, wakings), minute)
}

pub spec fn is_in_long_gap(marks: [Mark], minute: Int) -> Bool {
  any a in marks {
    any b in marks {
      a.at <= minute < b.at
        and is_long_at_night(a.at, b.at)
        and every mark in marks { not (a.at < mark.at < b.at) }
    }
  }
}

// Over 3 hours between 10 pm and 6 am.
pub spec fn is_long_at_night(from: Int, to: Int) -> Bool {
  any day: Int { minutes_at_night(from, to, day) > 3 * 60 }
}

pub spec fn minutes_at_night(from: Int, to: Int, day: Int) -> Int {
  min(to, 60 * (24 * day + 30)) - max(from, 60 * (24 * day + 22))
}

// Whether the first marks have no mark, and no waking within a line, that the second lack.
pub spec fn say_no_more(marks: [Mark], others: [Mark]) -> Bool {
  pairing.are_among(marks, others) and every start in marks {
    every end in marks {
      if is_told_by_a_line(marks, start, end) { is_told_in(others, start, end) }
    }
  }
}

pub spec fn is_told_in(marks: [Mark], start: Mark, end: Mark) -> Bool {
  any a in marks {
    any b in marks {
      rank(a) == rank(start) and rank(b) == rank(end) and is_told_by_a_line(marks, a, b)
    }
  }
}
