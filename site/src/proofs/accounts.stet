// What the loops in accounts.stet have done so far.
part of accounts

spec fn has_waking(wakings: [WholeWaking], from: Int, to: Int) -> Bool {
  any waking in wakings { waking.start.at == from and waking.end.at == to }
}

spec fn is_only_waking_before(marks: [Mark], since: Mark?, at: Int) -> Bool {
  every mark in marks {
    if is_waking_before(marks, mark, at) { since is some(start) and start.at == mark.at }
  }
}

// Whether there are only seams from a waking up to a minute.
spec fn is_waking_before(marks: [Mark], mark: Mark, at: Int) -> Bool {
  mark.change != :fell_asleep and mark.at < at and joining.leads_to(marks, mark.at, at)
}

// Whether every waking beside a seam has been found, of those that end by a minute.
spec fn has_all_by(marks: [Mark], found: [WholeWaking], at: Int) -> Bool {
  every start in marks {
    every end in marks {
      if end.at <= at and joining.is_beside_seam(marks, start, end) {
        has_waking(found, start.at, end.at)
      }
    }
  }
}

// Whether every waking that's lost from a line has been found, of those that begin at a mark.
spec fn has_all_from(marks: [Mark], found: [WholeWaking], start: Mark) -> Bool {
  every end in marks {
    if joining.is_lost_from_line(marks, start, end) { has_waking(found, start.at, end.at) }
  }
}

// Two runs side by side have all the marks of their minutes, and none lies between them.
proof fn minutes_adjoin(marks: [Mark], minutes: [[Mark]], i: Int) {
  require joining.are_minutes(marks, minutes) and 1 <= i < minutes.size

  spec here = minutes[i - 1]
  spec next = minutes[i]
  claim every mark in marks {
    (mark.at == here[0].at) == here.has(mark) and (mark.at == next[0].at) == next.has(mark)
  }

  claim every mark in marks { not (here[0].at < mark.at < next[0].at) }
  claim is_seam(here) == joining.is_seam(marks, here[0].at)
    and is_seam(next) == joining.is_seam(marks, next[0].at)
}
