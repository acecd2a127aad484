// Says what a baby's feeds do to her lane, for night_feeds.stet to be proved against. Like
// pairing.stet, it has its own numbers.
import ./feeds { Feed }
import ./lane { Lane, is_listed }
import ./log { Entries }
import ./stretches { Span, Stretches }

// Whether a lane is the one that her other entries give, changed just as her feeds say. `minutes`
// is none if feeds don't wake her.
pub spec fn follows(lane: Lane, entries: Entries, feeds: [Feed], minutes: Int?, whole: Span) -> Bool {
  any noted: Lane {
    noted.follows(entries.marks, entries.wakings, whole)
      and if minutes is some(usual) { is_woken(lane, noted, feeds, usual) } else { identical(lane, noted) }
  }
}

// A feed in a sleep is a waking, even where two halves of the sleep meet.
pub spec fn is_woken(lane: Lane, before: Lane, feeds: [Feed], usual: Int) -> Bool {
  every minute: Int {
    is_feeding = any feed in feeds { not feed.is_dream and takes(feed, usual, before.asleep, minute) }
    lane.asleep.has(minute) == (before.asleep.has(minute) and not is_feeding)
      and lane.awake.has(minute) == (before.awake.has(minute) or is_feeding)
      and is_listed(lane.gaps, minute) == is_listed(before.gaps, minute)
      and lane.joints.has(minute) == (before.joints.has(minute) and not is_feeding)
  }
}

// Whether a minute is in a feed, and in the stretch that the feed starts over 20 minutes into.
pub spec fn takes(feed: Feed, usual: Int, asleep: Stretches, minute: Int) -> Bool {
  feed.at <= minute < feed.at + (feed.minutes else usual)
    and any sleep in asleep.spans { sleep.from + 20 < feed.at and minute < sleep.to }
}
