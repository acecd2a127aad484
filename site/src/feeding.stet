// Says what a baby's feeds do to her lane, for night_feeds.stet to be proved against. Like
// pairing.stet, it has its own numbers.
import ./feeds { Feed }
import ./joining
import ./lane { Lane, Mark, is_listed }
import ./log { Entries }
import ./pairing { are_neighbors, are_twins, is_one_moment, like, rank }
import ./stretches { Span, Stretches }

part proofs/feeding

// Whether a lane is the one that her other entries give, changed just as her feeds say. `minutes`
// is none if feeds don't wake her.
pub spec fn follows(
  lane: Lane,
  entries: Entries,
  feeds: [Feed],
  minutes: Int?,
  whole: Span,
) -> Bool {
  any noted: Lane {
    noted.follows(entries.marks, entries.wakings, whole)
      and is_fed(lane, noted, joining.kept_marks(entries.marks, entries.wakings), feeds, minutes)
  }
}

pub spec fn is_fed(lane: Lane, noted: Lane, marks: [Mark], feeds: [Feed], minutes: Int?) -> Bool {
  usual = minutes else return identical(lane, noted)
  any mended: Lane {
    is_mended(mended, noted, marks, feeds) and is_woken(lane, mended, feeds, usual)
  }
}

// A feed can be the waking that wasn't written.
pub spec fn is_mended(lane: Lane, noted: Lane, marks: [Mark], feeds: [Feed]) -> Bool {
  every minute: Int {
    (sleeps, is_up) =
      (sleeps_until_feed(marks, feeds, minute), is_up_from_feed(marks, feeds, minute))
    lane.asleep.has(minute) == (noted.asleep.has(minute) or sleeps)
      and lane.awake.has(minute) == (noted.awake.has(minute) or is_up)
      and is_listed(lane.gaps, minute) == (is_listed(noted.gaps, minute) and not (sleeps or is_up))
      and lane.joints.has(minute) == noted.joints.has(minute)
  }
}

pub spec fn sleeps_until_feed(marks: [Mark], feeds: [Feed], minute: Int) -> Bool {
  any a in marks {
    any b in marks { sleeps_between(marks, feeds, a, b, minute) }
  }
}

pub spec fn is_up_from_feed(marks: [Mark], feeds: [Feed], minute: Int) -> Bool {
  any a in marks {
    any b in marks { is_up_between(marks, feeds, a, b, minute) }
  }
}

// As any sleep does, it runs from the first note of its start.
pub spec fn sleeps_between(marks: [Mark], feeds: [Feed], a: Mark, b: Mark, minute: Int) -> Bool {
  lacks_waking(marks, a, b)
    and (any first in marks { first.at <= minute and is_one_moment(marks, first, a) })
    and any feed in feeds { is_the_waking(feeds, feed, a.at, b.at) and minute < feed.at }
}

pub spec fn is_up_between(marks: [Mark], feeds: [Feed], a: Mark, b: Mark, minute: Int) -> Bool {
  lacks_waking(marks, a, b) and any feed in feeds {
    is_the_waking(feeds, feed, a.at, b.at) and feed.at <= minute < b.at
  }
}

// Two fallings asleep with no mark between them. The first was noted with no "?" for its end, and
// the second isn't only the end of a waking with a "?" for its start.
pub spec fn lacks_waking(marks: [Mark], a: Mark, b: Mark) -> Bool {
  are_neighbors(marks, a, b)
    and a.change == :fell_asleep
    and b.change == :fell_asleep
    and not are_twins(a, b)
    and (any first in marks {
      first.source != :open_range and is_one_moment(marks, first, a)
    })
    and not pairing.is_left_open(marks, b)
}

pub spec fn is_the_waking(feeds: [Feed], feed: Feed, first: Int, second: Int) -> Bool {
  could_be_waking(feed, first, second) and every other in feeds {
    if could_be_waking(other, first, second) { feed.at <= other.at }
  }
}

pub spec fn could_be_waking(feed: Feed, first: Int, second: Int) -> Bool {
  not feed.is_dream
    and feed.at - first > 20
    and 1 <= second - feed.at <= 90
    and any day: Int { is_in_night(first, feed.at, day) }
}

// From 6 pm to 7 am.
pub spec fn is_in_night(from: Int, to: Int, day: Int) -> Bool {
  60 * (24 * day + 18) <= from and to < 60 * (24 * day + 31)
}

// A feed in a sleep is a waking, even where two halves of the sleep meet.
pub spec fn is_woken(lane: Lane, before: Lane, feeds: [Feed], usual: Int) -> Bool {
  every minute: Int {
    is_feeding = any feed in feeds {
      not feed.is_dream and takes(feed, usual, before.asleep, minute)
    }

    lane.asleep.has(minute) == (before.asleep.has(minute) and not is_feeding)
      and lane.awake.has(minute) == (before.awake.has(minute) or is_feeding)
      and is_listed(lane.gaps, minute) == is_listed(before.gaps, minute)
      and lane.joints.has(minute) == (before.joints.has(minute) and not is_feeding)
  }
}

// Whether a minute is in a feed, and in the stretch that the feed starts over 20 minutes into.
pub spec fn takes(feed: Feed, usual: Int, asleep: Stretches, minute: Int) -> Bool {
  feed.at <= minute < feed.at + (feed.minutes else usual)
    and every earlier in feed.at - 21..minute + 1 { holds(asleep, earlier) }
}

pub spec fn holds(asleep: Stretches, minute: Int) -> Bool {
  any sleep in asleep.spans { sleep.from <= minute < sleep.to }
}
