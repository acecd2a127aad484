// Wakes a baby for her feeds, once her other entries have made her lane.
import ./feeding
import ./feeds { Feed, Length }
import ./lane { Lane, leeway }
import ./log { Entries }
import ./stretches { Span, Stretches }

// `minutes` is how long a feed with no written end wakes her, and is none if feeds don't.
pub fn lane_of(entries: Entries, feeds: [Feed], minutes: Length?, whole: Span) -> Lane {
  claim feeding.follows(result, entries, feeds, minutes, whole)

  noted = Lane.of(entries.marks, whole, wakings: entries.wakings)
  usual = minutes else return noted
  waking = feeds.filter(feed => not feed.is_dream)
  noted.awake_for(Stretches.of(waking.filter_map(feed => waking_in(noted.asleep, feed, usual))))
}

// The minutes that a feed takes from the stretch that it starts in.
fn waking_in(asleep: Stretches, feed: Feed, usual: Length) -> Span? {
  claim every minute: Int {
    (result is some(span) and span.has(minute)) == feeding.takes(feed, usual, asleep, minute)
  }

  sleep = try asleep.around(feed.at)
  if feed.at - sleep.from <= leeway { return none }
  Span { from: feed.at, to: min(feed.at + (feed.minutes else usual), sleep.to) }
}
