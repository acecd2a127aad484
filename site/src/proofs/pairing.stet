// Lemmas about pairing.stet: that alike marks mean the same, and how to find its terms in a list.
part of pairing

pub proof fn rank_tells(a: Mark, b: Mark) {
  claim (rank(a) == rank(b)) == (a.at == b.at and a.change == b.change and a.source == b.source)
}

proof fn alike_moment(
  marks: [Mark],
  others: [Mark],
  first: Mark,
  last: Mark,
  first2: Mark,
  last2: Mark,
) {
  require are_alike(marks, others) and rank(first) == rank(first2) and rank(last) == rank(last2)
  require is_one_moment(marks, first, last)
  claim is_one_moment(others, first2, last2)
}

pub proof fn alike_pair(marks: [Mark], others: [Mark], a: Mark, b: Mark, a2: Mark, b2: Mark) {
  require are_alike(marks, others) and rank(a) == rank(a2) and rank(b) == rank(b2)
  require are_paired(marks, a, b)
  claim are_paired(others, a2, b2)

  alike_moments(marks, others, a, a2)
  alike_moments(marks, others, b, b2)
}

pub proof fn alike_moments(marks: [Mark], others: [Mark], end: Mark, end2: Mark) {
  require are_alike(marks, others) and rank(end) == rank(end2)
  claim every mark in marks {
    any other in others {
      other.at == mark.at
        and other.source == mark.source
        and (if is_one_moment(marks, mark, end) { is_one_moment(others, other, end2) })
        and (if is_one_moment(marks, end, mark) { is_one_moment(others, end2, other) })
    }
  } by {
    if others.first_where(it => rank(it) == rank(mark)) is some(other) {
      if is_one_moment(marks, mark, end) { alike_moment(marks, others, mark, end, other, end2) }
      if is_one_moment(marks, end, mark) { alike_moment(marks, others, end, mark, end2, other) }
    }
  }
}

pub proof fn alike_sleep(
  marks: [Mark],
  others: [Mark],
  a: Mark,
  b: Mark,
  a2: Mark,
  b2: Mark,
  minute: Int,
) {
  require are_alike(marks, others) and rank(a) == rank(a2) and rank(b) == rank(b2)
  require is_in_sleep(marks, a, b, minute)
  claim is_in_sleep(others, a2, b2, minute)

  alike_moments(marks, others, a, a2)
  alike_moments(marks, others, b, b2)
}

// The index at which a list in order steps from one neighbor to the other.
pub spec fn step_to(marks: [Mark], b: Mark) -> Int {
  claim 0 <= result <= marks.size
  claim every i in 0..result { rank(marks[i]) < rank(b) }
  claim result == marks.size or rank(marks[result]) >= rank(b)

  marks.find_where(mark => rank(mark) >= rank(b)) else marks.size
}

pub proof fn neighbors_adjoin(marks: [Mark], a: Mark, b: Mark) {
  require lane.is_in_order(marks) and marks.has(a) and marks.has(b) and are_neighbors(marks, a, b)

  spec i = step_to(marks, b)
  claim 1 <= i < marks.size and rank(marks[i - 1]) == rank(a) and rank(marks[i]) == rank(b)
}

pub proof fn twins_are_one_moment(marks: [Mark], first: Int, last: Int) {
  require lane.is_in_order(marks) and 0 <= first <= last < marks.size
  require every i in first + 1..last + 1 { are_twins(marks[i - 1], marks[i]) }
  claim is_one_moment(marks, marks[first], marks[last])
  claim every i in first..last + 1 { marks[i].change == marks[first].change }

  prove every a in marks {
    every b in marks {
      if rank(marks[first]) <= rank(a)
          and rank(b) <= rank(marks[last])
          and are_neighbors(marks, a, b) {
        are_twins(a, b)
      }
    }
  } by {
    neighbors_adjoin(marks, a, b)
  }
}

pub proof fn moment_starts(marks: [Mark], first: Int, last: Int) {
  require 0 <= first <= last < marks.size
  require every i in first + 1..last + 1 { are_twins(marks[i - 1], marks[i]) }
  require first == 0 or not are_twins(marks[first - 1], marks[first])
  claim if lane.is_in_order(marks) and marks[last].change != :still_awake {
    every mark in marks {
      is_one_moment(marks, mark, marks[last])
        == (rank(marks[first]) <= rank(mark) <= rank(marks[last]))
    }
  }

  if not lane.is_in_order(marks) or marks[last].change == :still_awake { return }
  twins_are_one_moment(marks, first, last)
}

pub proof fn moment_ends(marks: [Mark], first: Int, last: Int) {
  require 0 <= first <= last < marks.size
  require every i in first + 1..last + 1 { are_twins(marks[i - 1], marks[i]) }
  require last + 1 == marks.size or not are_twins(marks[last], marks[last + 1])
  claim if lane.is_in_order(marks) and marks[first].change != :still_awake {
    every mark in marks {
      is_one_moment(marks, marks[first], mark)
        == (rank(marks[first]) <= rank(mark) <= rank(marks[last]))
    }
  }

  if not lane.is_in_order(marks) or marks[first].change == :still_awake { return }
  twins_are_one_moment(marks, first, last)
}

pub proof fn asleep_by_index(marks: [Mark]) {
  require lane.is_in_order(marks)
  claim every minute: Int {
    may_be_asleep(marks, minute)
      == any i in 1..marks.size { is_in_sleep(marks, marks[i - 1], marks[i], minute) }
  } by {
    prove every a in marks {
      every b in marks {
        if is_in_sleep(marks, a, b, minute) {
          any i in 1..marks.size { is_in_sleep(marks, marks[i - 1], marks[i], minute) }
        }
      }
    } by {
      alike_sleep(
        marks,
        marks,
        a,
        b,
        marks[step_to(marks, b) - 1],
        marks[step_to(marks, b)],
        minute,
      )
    }
  }
}

pub spec fn has_woken_before(marks: [Mark], end: Int) -> Bool {
  any i in 0..min(end, marks.size) {
    is_lone_waking(marks[i])
      and every k in i..min(end, marks.size) { marks[k].change != :fell_asleep }
  }
}

pub proof fn awake_by_index(marks: [Mark]) {
  require lane.is_in_order(marks)
  claim every minute: Int {
    is_awake(marks, minute) == any i in 1..marks.size {
      marks[i - 1].at <= minute < marks[i].at and stays_awake(marks, marks[i - 1], marks[i])
    }
  }
}

pub spec fn lacks_entry_before(marks: [Mark], end: Int, minute: Int) -> Bool {
  any i in 1..min(end, marks.size) {
    marks[i - 1].at <= minute < marks[i].at and lacks_entry(marks, marks[i - 1], marks[i])
  }
}

pub proof fn forgotten_by_index(marks: [Mark], whole: Span) {
  require lane.is_in_order(marks)
  claim every minute: Int {
    is_before_all(marks, whole, minute)
      == (marks.first() is some(first)
        and first.change == :woke
        and whole.from <= minute < first.at)
  }

  claim every minute: Int {
    is_after_all(marks, whole, minute)
      == (marks.last() is some(last)
        and last.change == :fell_asleep
        and last.at <= minute < whole.to)
  }

  claim every minute: Int {
    is_forgotten(marks, whole, minute)
      == (is_before_all(marks, whole, minute)
        or is_after_all(marks, whole, minute)
        or lacks_entry_before(marks, marks.size, minute))
  } by {
    prove every a in marks {
      every b in marks {
        if a.at <= minute < b.at and lacks_entry(marks, a, b) {
          lacks_entry_before(marks, marks.size, minute)
        }
      }
    } by {
      (a2, b2) = (marks[step_to(marks, b) - 1], marks[step_to(marks, b)])
      if are_paired(marks, a2, b2) { alike_pair(marks, marks, a2, b2, a, b) }
    }
  }
}

// Between two neighbors, there's only sleep if they're paired or twins.
pub proof fn sleep_between(marks: [Mark], a: Mark, b: Mark, minute: Int) {
  require marks.has(a) and marks.has(b) and are_neighbors(marks, a, b) and a.at <= minute < b.at
  require may_be_asleep(marks, minute)
  claim are_paired(marks, a, b) or are_twins(a, b)

  prove every start in marks {
    every end in marks {
      if is_in_sleep(marks, start, end, minute) { are_paired(marks, a, b) or are_twins(a, b) }
    }
  } by {
    if rank(start) == rank(a) { alike_pair(marks, marks, start, end, a, b) }
  }
}

// In a list that's in order, sleep only lies between two marks that are paired or are twins.
pub proof fn sleep_between_by_index(marks: [Mark]) {
  require lane.is_in_order(marks)
  claim every minute: Int {
    if may_be_asleep(marks, minute) {
      any i in 1..marks.size {
        (a, b) = (marks[i - 1], marks[i])
        a.at <= minute < b.at and (are_paired(marks, a, b) or are_twins(a, b))
      }
    }
  } by {
    if may_be_asleep(marks, minute) and marks.find_where(mark => minute < mark.at) is some(i) {
      sleep_between(marks, marks[i - 1], marks[i], minute)
    }
  }
}

pub spec fn has_one_state(marks: [Mark], whole: Span, minute: Int) -> Bool {
  Int(is_asleep(marks, minute))
      + Int(is_awake(marks, minute))
      + Int(is_forgotten(marks, whole, minute))
    <= 1
}

pub proof fn states_are_apart(marks: [Mark], whole: Span, minute: Int) {
  claim has_one_state(marks, whole, minute)

  if may_be_asleep(marks, minute) {
    prove every a in marks {
      every b in marks {
        if are_neighbors(marks, a, b) and a.at <= minute < b.at {
          are_paired(marks, a, b) or are_twins(a, b)
        }
      }
    }
  }
}

pub spec fn agree_at(marks: [Mark], others: [Mark], whole: Span, minute: Int) -> Bool {
  is_asleep(marks, minute) == is_asleep(others, minute)
    and is_awake(marks, minute) == is_awake(others, minute)
    and is_forgotten(marks, whole, minute) == is_forgotten(others, whole, minute)
}

pub proof fn alike_agree(marks: [Mark], others: [Mark], whole: Span) {
  require are_alike(marks, others)
  claim every minute: Int { agree_at(marks, others, whole, minute) } by {
    // Each state carries over from one list to the other, and back.
    if may_be_asleep(marks, minute) { alike_asleep(marks, others, minute) }
    if may_be_asleep(others, minute) { alike_asleep(others, marks, minute) }
    prove has_woken(marks, minute) == has_woken(others, minute)
    if is_awake(marks, minute) { alike_awake(marks, others, minute) }
    if is_awake(others, minute) { alike_awake(others, marks, minute) }
    if is_forgotten(marks, whole, minute) { alike_forgotten(marks, others, whole, minute) }
    if is_forgotten(others, whole, minute) { alike_forgotten(others, marks, whole, minute) }
  }
}

pub spec fn like(mark: Mark, others: [Mark]) -> Mark {
  claim if any other in others { rank(other) == rank(mark) } { others.has(result) }
  claim result.at == mark.at and result.change == mark.change and result.source == mark.source

  others.first_where(other => rank(other) == rank(mark)) else mark
}

pub proof fn alike_asleep(marks: [Mark], others: [Mark], minute: Int) {
  require are_alike(marks, others) and may_be_asleep(marks, minute)
  claim may_be_asleep(others, minute)

  prove every a in marks {
    every b in marks {
      if is_in_sleep(marks, a, b, minute) { may_be_asleep(others, minute) }
    }
  } by {
    alike_sleep(marks, others, a, b, like(a, others), like(b, others), minute)
  }
}

proof fn alike_open(marks: [Mark], others: [Mark], mark: Mark, mark2: Mark) {
  require are_alike(marks, others) and rank(mark) == rank(mark2)
  claim is_left_open(marks, mark) == is_left_open(others, mark2)
}

proof fn alike_up(marks: [Mark], others: [Mark], mark: Mark, mark2: Mark) {
  require are_alike(marks, others) and rank(mark) == rank(mark2)
  claim if is_still_up(marks, mark) { is_still_up(others, mark2) }
}

proof fn alike_awake(marks: [Mark], others: [Mark], minute: Int) {
  require are_alike(marks, others) and is_awake(marks, minute)
  claim is_awake(others, minute)

  prove every a in marks {
    every b in marks {
      if are_neighbors(marks, a, b) and a.at <= minute < b.at and stays_awake(marks, a, b) {
        is_awake(others, minute)
      }
    }
  } by {
    (a2, b2) = (like(a, others), like(b, others))
    alike_open(marks, others, a, a2)
    alike_open(marks, others, b, b2)  // Either end may be left open.
    alike_up(marks, others, a, a2)
    prove are_neighbors(others, a2, b2) and stays_awake(others, a2, b2)
  }
}

proof fn alike_forgotten(marks: [Mark], others: [Mark], whole: Span, minute: Int) {
  require are_alike(marks, others) and is_forgotten(marks, whole, minute)
  claim is_forgotten(others, whole, minute)

  prove every a in marks {
    every b in marks {
      if a.at <= minute < b.at and lacks_entry(marks, a, b) { is_forgotten(others, whole, minute) }
    }
  } by {
    (a2, b2) = (like(a, others), like(b, others))
    if are_paired(others, a2, b2) { alike_pair(others, marks, a2, b2, a, b) }
    alike_open(marks, others, a, a2)
    alike_open(marks, others, b, b2)
    alike_up(marks, others, a, a2)
    alike_up(others, marks, a2, a)
    prove lacks_entry(others, a2, b2)
  }
}
