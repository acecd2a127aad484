// Says which minutes a baby's marks make asleep, awake or forgotten, for lane.stet to be proved
// against. It asks only which marks there are, and never where or how often a list has them.
//
// It shares no code or constant with lane.stet, so that one slip can't change both.
import ./lane { Mark, Source }
import ./stretches { Span }

part proofs/pairing

// Marks go by time. Within a minute they go by their change, and then by their source.
pub spec fn rank(mark: Mark) -> Int { 12 * mark.at + 4 * Int(mark.change) + Int(mark.source) }

pub spec fn are_neighbors(marks: [Mark], a: Mark, b: Mark) -> Bool {
  rank(a) < rank(b) and every mark in marks { rank(mark) <= rank(a) or rank(b) <= rank(mark) }
}

// Whether two neighbors are one falling asleep, or one waking, that was noted twice.
pub spec fn are_twins(a: Mark, b: Mark) -> Bool {
  a.change == b.change
    and a.change != :still_awake
    and (b.at - a.at <= 20 or (a.source == :range and b.source == :range))
}

// Whether there are only twins from one mark to another.
pub spec fn is_one_moment(marks: [Mark], first: Mark, last: Mark) -> Bool {
  rank(first) <= rank(last) and first.change == last.change and every a in marks {
    every b in marks {
      if rank(first) <= rank(a) and rank(b) <= rank(last) and are_neighbors(marks, a, b) {
        are_twins(a, b)
      }
    }
  }
}

// A falling asleep and the waking next to it, within 14 hours. Unless one of them is the end of a
// range, each has to have been noted without a "?" for its other end.
pub spec fn are_paired(marks: [Mark], a: Mark, b: Mark) -> Bool {
  are_neighbors(marks, a, b)
    and a.change == :fell_asleep
    and b.change == :woke
    and b.at - a.at <= 14 * 60
    and (a.source == :range or b.source == :range or are_plain(marks, a, b))
}

pub spec fn are_plain(marks: [Mark], a: Mark, b: Mark) -> Bool {
  (any first in marks {
    first.source != :open_range and is_one_moment(marks, first, a)
  }) and any last in marks { last.source != :open_range and is_one_moment(marks, b, last) }
}

// At its widest, a sleep runs from the first note of its start to the last note of its end.
pub spec fn is_in_sleep(marks: [Mark], a: Mark, b: Mark, minute: Int) -> Bool {
  are_paired(marks, a, b)
    and (any first in marks { first.at <= minute and is_one_moment(marks, first, a) })
    and any last in marks { minute < last.at and is_one_moment(marks, b, last) }
}

pub spec fn may_be_asleep(marks: [Mark], minute: Int) -> Bool {
  any a in marks {
    any b in marks { is_in_sleep(marks, a, b, minute) }
  }
}

pub spec fn is_asleep(marks: [Mark], minute: Int) -> Bool {
  may_be_asleep(marks, minute) and not has_woken(marks, minute)
}

// Whether there's been a waking that's a time by itself, and no falling asleep since.
pub spec fn has_woken(marks: [Mark], minute: Int) -> Bool {
  any woke in marks {
    is_lone_waking(woke) and woke.at <= minute and every mark in marks {
      if woke.at <= mark.at <= minute { mark.change != :fell_asleep }
    }
  }
}

pub spec fn is_lone_waking(mark: Mark) -> Bool { mark.change == :woke and mark.source == :single }

// Whether a mark is such a waking, or one of its later notes, each within 20 minutes of the last.
pub spec fn is_still_up(marks: [Mark], last: Mark) -> Bool {
  any woke in marks {
    is_lone_waking(woke) and rank(woke) <= rank(last) and every mark in marks {
      if rank(woke) < rank(mark) <= rank(last) { carries_on(marks, mark) }
    }
  }
}

pub spec fn carries_on(marks: [Mark], mark: Mark) -> Bool {
  mark.change != :fell_asleep
    and any before in marks { rank(before) < rank(mark) and mark.at - before.at <= 20 }
}

pub spec fn stays_awake(marks: [Mark], a: Mark, b: Mark) -> Bool {
  if b.change == :woke { return b.at - a.at <= 20 and is_still_up(marks, a) }
  a.change != :fell_asleep
    and b.at - a.at <= 6 * 60
    and not (is_left_open(marks, a) or is_left_open(marks, b))
}

// One end of a waking whose other end was written as "?", unless it was noted plainly as well.
pub spec fn is_left_open(marks: [Mark], mark: Mark) -> Bool {
  is_noted_as(marks, mark, :open_waking) and not is_noted_as(marks, mark, :single)
}

pub spec fn is_noted_as(marks: [Mark], mark: Mark, source: Source) -> Bool {
  any other in marks {
    other.source == source and other.change == mark.change and -20 <= other.at - mark.at <= 20
  }
}

pub spec fn is_awake(marks: [Mark], minute: Int) -> Bool {
  any a in marks {
    any b in marks {
      are_neighbors(marks, a, b) and a.at <= minute < b.at and stays_awake(marks, a, b)
    }
  }
}

// Between neighbors that aren't twins, a sleep or a time awake, an entry was forgotten. So was one
// before notes that begin with a waking, and after notes that end with a falling asleep. Being
// twins explains nothing once the baby is up.
pub spec fn is_forgotten(marks: [Mark], whole: Span, minute: Int) -> Bool {
  is_before_all(marks, whole, minute) or is_after_all(marks, whole, minute) or any a in marks {
    any b in marks { a.at <= minute < b.at and lacks_entry(marks, a, b) }
  }
}

pub spec fn lacks_entry(marks: [Mark], a: Mark, b: Mark) -> Bool {
  are_neighbors(marks, a, b)
    and (is_still_up(marks, a) or not are_twins(a, b))
    and not (are_paired(marks, a, b) or stays_awake(marks, a, b))
}

pub spec fn is_before_all(marks: [Mark], whole: Span, minute: Int) -> Bool {
  any first in marks {
    first.change == :woke
      and whole.from <= minute < first.at
      and every mark in marks { rank(first) <= rank(mark) }
  }
}

pub spec fn is_after_all(marks: [Mark], whole: Span, minute: Int) -> Bool {
  any last in marks {
    last.change == :fell_asleep
      and last.at <= minute < whole.to
      and every mark in marks { rank(mark) <= rank(last) }
  }
}

// Two halves of a sleep meet at a minute that has a waking and a falling asleep, and nothing else.
pub spec fn is_joint(marks: [Mark], minute: Int) -> Bool {
  (any mark in marks { mark.at == minute and mark.change == :woke })
    and (any mark in marks { mark.at == minute and mark.change == :fell_asleep })
    and not any mark in marks { mark.at == minute and mark.change == :still_awake }
}

// Whether the first marks have nothing that the second lack, on whatever line.
pub spec fn are_among(marks: [Mark], others: [Mark]) -> Bool {
  every mark in marks {
    any other in others { rank(other) == rank(mark) }
  }
}

pub spec fn are_alike(marks: [Mark], others: [Mark]) -> Bool {
  are_among(marks, others) and are_among(others, marks)
}
