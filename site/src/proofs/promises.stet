// Lemmas for promises.stet, on what dropping marks can and can't change.
part of promises

spec fn are_around(marks: [Mark], a: Mark, b: Mark, minute: Int) -> Bool {
  a.at <= minute < b.at and are_neighbors(marks, a, b)
}

proof fn neighbors_exist(marks: [Mark], before: Mark, after: Mark, minute: Int) {
  require marks.has(before) and marks.has(after) and before.at <= minute < after.at
  decreases rank(after) - rank(before)
  claim any a in marks {
    any b in marks { are_around(marks, a, b, minute) }
  }

  if marks.first_where(mark => rank(before) < rank(mark) < rank(after)) is some(mark) {
    if mark.at <= minute {
      neighbors_exist(marks, mark, after, minute)
    } else {
      neighbors_exist(marks, before, mark, minute)
    }
  }
}

proof fn sleep_has_neighbors(marks: [Mark], minute: Int) {
  require pairing.may_be_asleep(marks, minute)
  claim any a in marks {
    any b in marks { are_around(marks, a, b, minute) and may_be_sleep(a, b) }
  }

  if marks.first_where(mark => mark.at <= minute) is some(before)
      and marks.first_where(mark => minute < mark.at) is some(after) {
    neighbors_exist(marks, before, after, minute)
  }
}

spec fn may_be_sleep(a: Mark, b: Mark) -> Bool {
  pairing.are_twins(a, b)
    or (a.change == :fell_asleep and b.change == :woke and b.at - a.at <= 14 * 60)
}

// Whether a minute is in a waking. It hides how they're found, which these lemmas don't need.
spec fn is_up(marks: [Mark], wakings: [WholeWaking], minute: Int) -> Bool {
  opaque
  joining.is_in_waking(all_marks(marks, wakings), wakings, minute)
}

proof fn what_is_kept(marks: [Mark], wakings: [WholeWaking]) {
  claim every mark: Mark {
    kept_marks(marks, wakings).has(mark)
      == (all_marks(marks, wakings).has(mark)
        and not (mark.change == :fell_asleep and is_up(marks, wakings, mark.at))
        and not (mark.change == :woke and is_up(marks, wakings, mark.at - 1)))
  }
}

proof fn waking_has_ends(marks: [Mark], wakings: [WholeWaking], minute: Int) {
  spec all = all_marks(marks, wakings)
  claim if is_up(marks, wakings, minute) {
    any start in all {
      any end in all {
        joining.could_be_waking(start, end)
          and start.at <= minute < end.at
          and every other in start.at..end.at { is_up(marks, wakings, other) }
      }
    }
  }
}

// Where a run of waking minutes begins, a mark is kept.
proof fn start_is_kept(marks: [Mark], wakings: [WholeWaking], from: Int, to: Int) {
  require from < to and not is_up(marks, wakings, from) and is_up(marks, wakings, to)
  decreases to - from
  claim any mark in kept_marks(marks, wakings) { from < mark.at <= to }

  if is_up(marks, wakings, to - 1) { start_is_kept(marks, wakings, from, to - 1) }
  waking_has_ends(marks, wakings, to)
}

proof fn end_is_kept(marks: [Mark], wakings: [WholeWaking], from: Int, to: Int) {
  require from < to and is_up(marks, wakings, from) and not is_up(marks, wakings, to)
  decreases to - from
  claim any mark in kept_marks(marks, wakings) {
    from < mark.at <= to and mark.change == :fell_asleep
  }

  if is_up(marks, wakings, from + 1) { end_is_kept(marks, wakings, from + 1, to) }
  waking_has_ends(marks, wakings, from)
}

proof fn no_waking_is_slept(marks: [Mark], wakings: [WholeWaking], a: Mark, b: Mark, minute: Int) {
  spec kept = kept_marks(marks, wakings)

  require kept.has(a) and kept.has(b) and are_around(kept, a, b, minute) and may_be_sleep(a, b)

  claim not is_up(marks, wakings, minute)

  if not is_up(marks, wakings, minute) { return }
  if a.change == :fell_asleep {
    start_is_kept(marks, wakings, a.at, minute)
  } else {
    end_is_kept(marks, wakings, minute, b.at - 1)
  }
}

// Outside a waking, a minute keeps its neighbors, unless a "still awake" drops a falling asleep.
proof fn neighbors_are_kept(marks: [Mark], wakings: [WholeWaking], a: Mark, b: Mark, minute: Int) {
  spec all = all_marks(marks, wakings)
  spec kept = kept_marks(marks, wakings)

  require all.has(a)
    and all.has(b)
    and are_around(all, a, b, minute)
    and not is_up(marks, wakings, minute)

  claim kept.has(a) and any next in kept {
    are_around(kept, a, next, minute)
      and (rank(next) == rank(b)
        or (next.at == b.at and b.change == :fell_asleep and next.change == :still_awake))
  }

  what_is_kept(marks, wakings)
  waking_has_ends(marks, wakings, a.at)
  waking_has_ends(marks, wakings, a.at - 1)
  prove kept.has(a)
  waking_has_ends(marks, wakings, b.at - 1)
  prove not is_up(marks, wakings, b.at - 1)
  if kept.has(b) { return }
  waking_has_ends(marks, wakings, b.at)
  prove any still in kept { still.at == b.at }
  if kept.first_where(mark => mark.at == b.at) is some(still) {
    neighbors_exist(kept, a, still, minute)
  }
}

// A minute of sleep lies between two notes that allow it, whatever was dropped.
proof fn sleep_is_noted(marks: [Mark], wakings: [WholeWaking], minute: Int) {
  spec all = all_marks(marks, wakings)
  spec kept = kept_marks(marks, wakings)

  require pairing.may_be_asleep(kept, minute)

  claim any a in all {
    any b in all { are_around(all, a, b, minute) and may_be_sleep(a, b) }
  }

  sleep_has_neighbors(kept, minute)
  prove every first in kept {
    every last in kept {
      if are_around(kept, first, last, minute) and may_be_sleep(first, last) {
        any a in all {
          any b in all { are_around(all, a, b, minute) and may_be_sleep(a, b) }
        }
      }
    }
  } by {
    no_waking_is_slept(marks, wakings, first, last, minute)
    neighbors_exist(all, first, last, minute)
    prove every a in all {
      every b in all {
        if are_around(all, a, b, minute) { may_be_sleep(a, b) }
      }
    } by {
      neighbors_are_kept(marks, wakings, a, b, minute)
    }
  }
}

// A waking is only dropped within a longer one, which lasts to a falling asleep.
proof fn has_still_woken(marks: [Mark], wakings: [WholeWaking], woke: Mark, minute: Int) {
  spec all = all_marks(marks, wakings)
  spec kept = kept_marks(marks, wakings)

  require all.has(woke) and pairing.is_lone_waking(woke) and woke.at <= minute
  require every mark in all {
    if woke.at <= mark.at <= minute { mark.change != :fell_asleep }
  }

  claim not pairing.is_asleep(kept, minute)

  if not pairing.may_be_asleep(kept, minute) { return }
  sleep_has_neighbors(kept, minute)
  prove every a in kept {
    every b in kept {
      if are_around(kept, a, b, minute) and may_be_sleep(a, b) { not is_up(marks, wakings, minute) }
    }
  } by {
    no_waking_is_slept(marks, wakings, a, b, minute)
  }

  waking_has_ends(marks, wakings, woke.at - 1)
  prove kept.has(woke)
  prove pairing.has_woken(kept, minute)
}

// No mark was dropped from among a waking's later notes, since a falling asleep would be kept
// there.
proof fn was_still_up(marks: [Mark], wakings: [WholeWaking], a: Mark, b: Mark, minute: Int) {
  spec all = all_marks(marks, wakings)
  spec kept = kept_marks(marks, wakings)

  require are_around(all, a, b, minute) and not is_up(marks, wakings, minute)

  claim if pairing.is_still_up(kept, a) { pairing.is_still_up(all, a) }

  what_is_kept(marks, wakings)
  prove every mark in all {
    if mark.at <= minute and not kept.has(mark) {
      any end in kept {
        end.change == :fell_asleep and mark.at <= end.at and rank(end) <= rank(a)
      }
    }
  } by {
    if is_up(marks, wakings, mark.at) {
      end_is_kept(marks, wakings, mark.at, minute)
    } else if is_up(marks, wakings, mark.at - 1) {
      end_is_kept(marks, wakings, mark.at - 1, minute)
    }
  }

  prove every mark in kept {
    if pairing.carries_on(kept, mark) { pairing.carries_on(all, mark) }
  }
}

// Whether two marks are the first and the last of a sleep with no waking inside it.
spec fn are_outer_ends(marks: [Mark], wakings: [WholeWaking], start: Mark, end: Mark) -> Bool {
  all = all_marks(marks, wakings)
  all.has(start)
    and all.has(end)
    and start.at < end.at
    and is_set_apart(marks, wakings, start, end)
    and (every mark in all {
      if mark.at == start.at { mark.change == :fell_asleep and rank(start) <= rank(mark) }
    })
    and (every mark in all {
      if mark.at == end.at { mark.change == :woke and rank(mark) <= rank(end) }
    })
    and every a in all {
      every b in all {
        if start.at <= a.at and b.at <= end.at { not joining.could_be_waking(a, b) }
      }
    }
}

proof fn is_undisturbed(marks: [Mark], wakings: [WholeWaking], start: Mark, end: Mark) {
  spec all = all_marks(marks, wakings)

  require are_outer_ends(marks, wakings, start, end)

  claim every mark in kept_marks(marks, wakings) { all.has(mark) }
  claim every mark in all {
    if start.at <= mark.at <= end.at { kept_marks(marks, wakings).has(mark) }
  }

  if pairing.may_be_asleep(all, start.at - 1) { sleep_has_neighbors(all, start.at - 1) }
  if pairing.may_be_asleep(all, end.at) { sleep_has_neighbors(all, end.at) }
  prove every minute in start.at..end.at { not joining.is_in_hidden(all, minute) }
}

proof fn is_a_stretch(
  lane: Lane,
  marks: [Mark],
  wakings: [WholeWaking],
  whole: Span,
  start: Mark,
  end: Mark,
  to: Int,
) {
  spec kept = kept_marks(marks, wakings)

  require lane.follows(marks, wakings, whole) and are_outer_ends(marks, wakings, start, end)
  require start.at < to and (to == end.at or pairing.has_woken(kept, to))
  require every minute in start.at..to { pairing.is_asleep(kept, minute) }

  claim lane.asleep.spans.has(Span { from: start.at, to })

  if pairing.may_be_asleep(kept, start.at - 1) { sleep_is_noted(marks, wakings, start.at - 1) }
  if pairing.may_be_asleep(kept, end.at) { sleep_is_noted(marks, wakings, end.at) }
  prove not pairing.may_be_asleep(kept, start.at - 1) and not pairing.may_be_asleep(kept, end.at)
  stretches.holds_whole(lane.asleep, Span { from: start.at, to })
}

proof fn same_lines_say_no_more(marks: [Mark], others: [Mark]) {
  require are_lines_among(marks, others)
  claim joining.say_no_more(marks, others)

  prove every start in marks {
    every end in marks {
      if joining.is_told_by_a_line(marks, start, end) { joining.is_told_in(others, start, end) }
    }
  } by {
    prove every other in others {
      if pairing.are_alike(on_line(marks, start.line), on_line(others, other.line)) {
        joining.is_told_in(others, start, end)
      }
    } by {
      told_again(marks, others, start, end, other.line)
    }
  }
}

proof fn told_again(marks: [Mark], others: [Mark], start: Mark, end: Mark, line: Int) {
  spec own = on_line(marks, start.line)
  spec again = on_line(others, line)

  require marks.has(start) and marks.has(end) and joining.is_told_by_a_line(marks, start, end)
  require pairing.are_alike(own, again)

  claim joining.is_told_in(others, start, end)

  prove are_neighbors(again, start, end)

  prove joining.is_told_by_a_line(others, pairing.like(start, again), pairing.like(end, again))
}

proof fn same_entries_look_the_same(
  lane: Lane,
  marks: [Mark],
  wakings: [WholeWaking],
  other_lane: Lane,
  other_marks: [Mark],
  other_wakings: [WholeWaking],
  whole: Span,
) {
  spec all = all_marks(marks, wakings)
  spec others = all_marks(other_marks, other_wakings)

  require lane.follows(marks, wakings, whole)
    and other_lane.follows(other_marks, other_wakings, whole)
  require joining.say_no_more(all, others) and joining.say_no_more(others, all)
  require are_wakings_among(wakings, other_wakings) and are_wakings_among(other_wakings, wakings)

  claim look_the_same(lane, other_lane)
  claim pairing.are_alike(kept_marks(marks, wakings), kept_marks(other_marks, other_wakings))

  joining.same_hidden(all, others)
  joining.same_long_gaps(all, others)
  keeps_as_much(marks, wakings, other_marks, other_wakings)
  keeps_as_much(other_marks, other_wakings, marks, wakings)  // And the other way round.
  pairing.alike_agree(kept_marks(marks, wakings), kept_marks(other_marks, other_wakings), whole)
}

proof fn keeps_as_much(
  marks: [Mark],
  wakings: [WholeWaking],
  other_marks: [Mark],
  other_wakings: [WholeWaking],
) {
  spec all = all_marks(marks, wakings)
  spec others = all_marks(other_marks, other_wakings)

  require pairing.are_among(all, others) and are_wakings_among(other_wakings, wakings)
  require every minute: Int {
    joining.is_in_hidden(all, minute) == joining.is_in_hidden(others, minute)
  }

  claim every mark in kept_marks(marks, wakings) {
    any other in kept_marks(other_marks, other_wakings) { rank(other) == rank(mark) }
  } by {
    // A falling asleep is dropped by its own minute, and a waking by the one before.
    prove if is_up(other_marks, other_wakings, mark.at) { is_up(marks, wakings, mark.at) }
    prove if is_up(other_marks, other_wakings, mark.at - 1) { is_up(marks, wakings, mark.at - 1) }
    prove kept_marks(other_marks, other_wakings).has(pairing.like(mark, others))
  }
}

spec fn is_between_fallings_asleep(marks: [Mark], minute: Int) -> Bool {
  any a in marks {
    any b in marks {
      are_around(marks, a, b, minute) and a.change == :fell_asleep and b.change == :fell_asleep
    }
  }
}

proof fn change_is_filled_in(
  lane: Lane,
  noted: Lane,
  kept: [Mark],
  feeds: [Feed],
  minutes: Int?,
  minute: Int,
) {
  spec is_filled =
    feeding.sleeps_until_feed(kept, feeds, minute) or feeding.is_up_from_feed(kept, feeds, minute)
  spec is_unchanged = (if lane.asleep.has(minute) { noted.asleep.has(minute) })
    and (lane.asleep.has(minute) or lane.awake.has(minute))
      == (noted.asleep.has(minute) or noted.awake.has(minute))
    and is_listed(lane.gaps, minute) == is_listed(noted.gaps, minute)

  require feeding.is_fed(lane, noted, kept, feeds, minutes)

  claim is_filled or is_unchanged
}

proof fn filled_time_has_a_feed(kept: [Mark], feeds: [Feed], minute: Int) {
  require feeding.sleeps_until_feed(kept, feeds, minute)
    or feeding.is_up_from_feed(kept, feeds, minute)
  claim is_before_a_fed_sleep(kept, feeds, minute)
}

// The time that a feed fills in lies between two fallings asleep, whatever was dropped.
proof fn filled_time_is_noted(marks: [Mark], wakings: [WholeWaking], feeds: [Feed], minute: Int) {
  spec kept = kept_marks(marks, wakings)

  require feeding.sleeps_until_feed(kept, feeds, minute)
    or feeding.is_up_from_feed(kept, feeds, minute)

  claim is_between_fallings_asleep(all_marks(marks, wakings), minute)
    and not is_written(wakings, minute)

  prove every first in kept {
    every a in kept {
      every b in kept {
        if feeding.is_in_run(kept, first, a, b, minute) { is_between_fallings_asleep(kept, minute) }
      }
    }
  } by {
    neighbors_exist(kept, first, b, minute)
    prove every mark in kept {
      if rank(first) <= rank(mark) <= rank(a) { mark.change == :fell_asleep }
    } by {
      feeding.moment_has_one_change(kept, first, a, mark)
    }
  }

  nothing_was_dropped_between(marks, wakings, minute)
}

proof fn nothing_was_dropped_between(marks: [Mark], wakings: [WholeWaking], minute: Int) {
  spec all = all_marks(marks, wakings)
  spec kept = kept_marks(marks, wakings)

  require is_between_fallings_asleep(kept, minute)

  claim is_between_fallings_asleep(all, minute) and not is_written(wakings, minute)

  prove every first in kept {
    every last in kept {
      if are_around(kept, first, last, minute)
          and first.change == :fell_asleep
          and last.change == :fell_asleep {
        is_between_fallings_asleep(all, minute) and not is_up(marks, wakings, minute)
      }
    }
  } by {
    if is_up(marks, wakings, minute) { start_is_kept(marks, wakings, first.at, minute) }
    prove not is_up(marks, wakings, minute)
    neighbors_exist(all, first, last, minute)
    prove every a in all {
      every b in all {
        if are_around(all, a, b, minute) { a.change == :fell_asleep and b.change == :fell_asleep }
      }
    } by {
      neighbors_are_kept(marks, wakings, a, b, minute)
    }
  }
}

proof fn wake_the_same(
  lane: Lane,
  before: Lane,
  feeds: [Feed],
  other_lane: Lane,
  other_before: Lane,
  other_feeds: [Feed],
  usual: Int,
) {
  require feeding.is_woken(lane, before, feeds, usual)
    and feeding.is_woken(other_lane, other_before, other_feeds, usual)
  require look_the_same(before, other_before) and feeding.wake_alike(feeds, other_feeds)

  claim look_the_same(lane, other_lane)

  prove every feed: Feed {
    every minute: Int {
      feeding.takes(feed, usual, before.asleep, minute)
        == feeding.takes(feed, usual, other_before.asleep, minute)
    }
  }
}
