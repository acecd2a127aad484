// Lemmas about feeding.stet: that alike marks mean the same, how to find its terms in a list, and
// that a feed only fills in unknown time.
part of feeding

pub spec fn wake_alike(feeds: [Feed], others: [Feed]) -> Bool {
  every feed: Feed { feed.is_dream or feeds.has(feed) == others.has(feed) }
}

proof fn alike_between(
  marks: [Mark],
  others: [Mark],
  feeds: [Feed],
  a: Mark,
  b: Mark,
  a2: Mark,
  b2: Mark,
) {
  require pairing.are_alike(marks, others) and rank(a) == rank(a2) and rank(b) == rank(b2)
  claim every minute: Int {
    (if sleeps_between(marks, feeds, a, b, minute) {
      sleeps_between(others, feeds, a2, b2, minute)
    })
      and if is_up_between(marks, feeds, a, b, minute) {
        is_up_between(others, feeds, a2, b2, minute)
      }
  }

  if not lacks_waking(marks, a, b) { return }
  pairing.alike_moments(marks, others, a, a2)
  prove lacks_waking(others, a2, b2)
}

pub proof fn by_index(marks: [Mark], feeds: [Feed]) {
  require lane.is_in_order(marks)
  claim every minute: Int {
    sleeps_until_feed(marks, feeds, minute)
      == any i in 1..marks.size { sleeps_between(marks, feeds, marks[i - 1], marks[i], minute) }
  }

  claim every minute: Int {
    is_up_from_feed(marks, feeds, minute)
      == any i in 1..marks.size { is_up_between(marks, feeds, marks[i - 1], marks[i], minute) }
  }

  prove every a in marks {
    every b in marks {
      if are_neighbors(marks, a, b) {
        i = pairing.step_to(marks, b)
        1 <= i < marks.size and carries_over(marks, marks, feeds, a, b, marks[i - 1], marks[i])
      }
    }
  } by {
    i = pairing.step_to(marks, b)
    alike_between(marks, marks, feeds, a, b, marks[i - 1], marks[i])
  }
}

spec fn carries_over(
  marks: [Mark],
  others: [Mark],
  feeds: [Feed],
  a: Mark,
  b: Mark,
  a2: Mark,
  b2: Mark,
) -> Bool {
  every minute: Int {
    (if sleeps_between(marks, feeds, a, b, minute) {
      sleeps_between(others, feeds, a2, b2, minute)
    })
      and if is_up_between(marks, feeds, a, b, minute) {
        is_up_between(others, feeds, a2, b2, minute)
      }
  }
}

proof fn fills_as_much(marks: [Mark], others: [Mark], feeds: [Feed]) {
  require pairing.are_alike(marks, others)
  claim every minute: Int {
    (if sleeps_until_feed(marks, feeds, minute) { sleeps_until_feed(others, feeds, minute) })
      and if is_up_from_feed(marks, feeds, minute) { is_up_from_feed(others, feeds, minute) }
  }

  prove every a in marks {
    every b in marks {
      carries_over(marks, others, feeds, a, b, like(a, others), like(b, others))
    }
  } by {
    alike_between(marks, others, feeds, a, b, like(a, others), like(b, others))
  }
}

pub proof fn alike_agree(marks: [Mark], others: [Mark], feeds: [Feed]) {
  require pairing.are_alike(marks, others)
  claim every minute: Int {
    sleeps_until_feed(marks, feeds, minute) == sleeps_until_feed(others, feeds, minute)
      and is_up_from_feed(marks, feeds, minute) == is_up_from_feed(others, feeds, minute)
  }

  fills_as_much(marks, others, feeds)
  fills_as_much(others, marks, feeds)  // And the other way round.
}

pub proof fn dreams_fill_nothing(marks: [Mark], feeds: [Feed], others: [Feed]) {
  require wake_alike(feeds, others)
  claim every minute: Int {
    sleeps_until_feed(marks, feeds, minute) == sleeps_until_feed(marks, others, minute)
      and is_up_from_feed(marks, feeds, minute) == is_up_from_feed(marks, others, minute)
  } by {
    prove every a in marks {
      every b in marks {
        sleeps_between(marks, feeds, a, b, minute) == sleeps_between(marks, others, a, b, minute)
          and is_up_between(marks, feeds, a, b, minute)
            == is_up_between(marks, others, a, b, minute)
      }
    } by {
      prove every feed: Feed {
        (feeds.has(feed) and is_the_waking(feeds, feed, a.at, b.at))
          == (others.has(feed) and is_the_waking(others, feed, a.at, b.at))
      }
    }
  }
}

pub spec fn fills_unknown(marks: [Mark], feeds: [Feed], minute: Int) -> Bool {
  (sleeps, is_up) = (sleeps_until_feed(marks, feeds, minute), is_up_from_feed(marks, feeds, minute))
  not (sleeps and is_up)
    and if sleeps or is_up {
      not pairing.is_asleep(marks, minute) and not pairing.is_awake(marks, minute)
    }
}

// From the first note of a falling asleep to the next falling asleep, there's no other change.
pub spec fn is_in_run(marks: [Mark], first: Mark, a: Mark, b: Mark, minute: Int) -> Bool {
  marks.has(first)
    and marks.has(a)
    and marks.has(b)
    and lacks_waking(marks, a, b)
    and is_one_moment(marks, first, a)
    and first.at <= minute < b.at
}

pub proof fn moment_has_one_change(marks: [Mark], first: Mark, last: Mark, mark: Mark) {
  require marks.has(first)
    and marks.has(last)
    and marks.has(mark)
    and is_one_moment(marks, first, last)
  require rank(first) <= rank(mark) <= rank(last)
  decreases rank(mark) - rank(first)
  claim mark.change == last.change

  if rank(mark) == rank(first) or are_neighbors(marks, first, mark) { return }
  if marks.first_where(it => rank(first) < rank(it) < rank(mark)) is some(between) {
    moment_has_one_change(marks, first, last, between)
    moment_has_one_change(marks, between, last, mark)
  }
}

proof fn run_is_unknown(marks: [Mark], first: Mark, a: Mark, b: Mark, minute: Int) {
  require is_in_run(marks, first, a, b, minute)
  claim not pairing.may_be_asleep(marks, minute) and not pairing.is_awake(marks, minute)

  prove every mark in marks {
    if rank(first) <= rank(mark) <= rank(a) { mark.change == :fell_asleep }
  } by {
    moment_has_one_change(marks, first, a, mark)
  }

  prove every start in marks {
    every end in marks { not pairing.is_in_sleep(marks, start, end, minute) }
  } by {
    if pairing.is_in_sleep(marks, start, end, minute) {
      prove rank(end) < rank(first) or rank(b) <= rank(start)
    }
  }
}

pub proof fn only_fills_unknown(marks: [Mark], feeds: [Feed], minute: Int) {
  claim fills_unknown(marks, feeds, minute)

  prove every first in marks {
    every a in marks {
      every b in marks {
        if is_in_run(marks, first, a, b, minute) {
          not pairing.is_asleep(marks, minute) and not pairing.is_awake(marks, minute)
        }
      }
    }
  } by {
    run_is_unknown(marks, first, a, b, minute)
  }

  prove every a in marks {
    every b in marks {
      every a2 in marks {
        every b2 in marks {
          not (sleeps_between(marks, feeds, a, b, minute)
            and is_up_between(marks, feeds, a2, b2, minute))
        }
      }
    }
  }
}
