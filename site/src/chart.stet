// The three babies' lanes, and the fourth that says when they all slept.
import ./clock { Days }
import ./feeding
import ./feeds { Feed, FeedWaking, are_once_each }
import ./joining
import ./lane { Lane, State }
import ./log { Baby, Entries, Log }
import ./night_feeds
import ./stretches { Span, Stretches }

pub data Sleeper { name: Text, lane: Lane, feeds: List<Feed> }

pub type Chart {
  pub readonly days: Days,
  pub readonly babies: [Sleeper; 3],
  pub readonly shared: Stretches,
  // The minutes when each of the three is known to be either asleep or awake.
  pub readonly known: Stretches,
  // The days whose nights may have a waking that the lanes don't show.
  pub readonly nights_in_doubt: Set<Int>,
}
  // Shared sleep is exactly the minutes when all three are recorded asleep.
  claim every minute: Int {
    @shared.has(minute)
      == (@babies[0].lane.asleep.has(minute)
        and @babies[1].lane.asleep.has(minute)
        and @babies[2].lane.asleep.has(minute))
  }
  // One baby's missing entry is enough to make a minute unknown.
  claim every minute: Int {
    @known.has(minute)
      == (is_known(@babies[0].lane, minute)
        and is_known(@babies[1].lane, minute)
        and is_known(@babies[2].lane, minute))
  }

spec fn is_known(lane: Lane, minute: Int) -> Bool {
  lane.asleep.has(minute) or lane.awake.has(minute)
}

// Whether each baby's name and lane come from its own entries alone, and the days take them all in.
pub spec fn Chart.shows(self, log: Log, choice: FeedWaking) -> Bool {
  every baby in 0..3 {
    entries = log.babies[baby]
    @babies[baby].name == entries.name
      and feeding.follows(
        @babies[baby].lane,
        entries,
        @babies[baby].feeds,
        choice.minutes,
        @days.span(),
      )
      and are_once_each(@babies[baby].feeds, entries.feeds)
      and every mark in joining.all_marks(entries.marks, entries.wakings) {
        @days.span().from <= mark.at <= @days.span().to
      }
  }
}

// Returns none if nothing has been noted.
pub fn Chart.of(log: Log, choice: FeedWaking = feeds.usual_waking) -> Chart? {
  claim (result is none) == every entries in log.babies {
    entries.marks.is_empty() and entries.wakings.is_empty() and entries.feeds.is_empty()
  }

  claim if result is some(chart) { chart.shows(log, choice) }
  claim if result is some(chart) { identical(chart.nights_in_doubt, log.nights_in_doubt) }

  times = log.babies.flat_map(baby => {
    baby.marks.map(mark => mark.at)
      + baby.wakings.flat_map(it => [it.start.at, it.end.at])
      + baby.feeds.map(feed => feed.at)
  })

  prove every entries in log.babies {
    every mark in joining.all_marks(entries.marks, entries.wakings) { times.has(mark.at) }
  }

  // A waking at exactly 7 am ends a day, and doesn't start another.
  (first, last) = (try times.min(), try times.max())
  days = Days.between(clock.day_of(first), clock.day_of(max(first, last - 1)))
  (a, b, c) = (
    sleeper(log.babies[0], days, choice),
    sleeper(log.babies[1], days, choice),
    sleeper(log.babies[2], days, choice),
  )
  shared = a.lane.asleep.intersection(b.lane.asleep).intersection(c.lane.asleep)
  known = a.lane.known().intersection(b.lane.known()).intersection(c.lane.known())
  Chart { days, babies: [a, b, c], shared, known, nights_in_doubt: log.nights_in_doubt }
}

fn sleeper(entries: Entries, days: Days, choice: FeedWaking) -> Sleeper {
  claim result.name == entries.name
    and feeding.follows(result.lane, entries, result.feeds, choice.minutes, days.span())
  claim are_once_each(result.feeds, entries.feeds)

  kept = feeds.once_each(entries.feeds)
  Sleeper {
    name: entries.name,
    lane: night_feeds.lane_of(entries, kept, choice.minutes, days.span()),
    feeds: kept,
  }
}

// What the fourth lane shows at a minute, where awake means that at least one baby is.
pub fn Chart.state(self, minute: Int) -> State {
  claim (result == :asleep) == every baby in @babies { baby.lane.asleep.has(minute) }
  claim (result == :unknown) == any baby in @babies { not is_known(baby.lane, minute) }

  if @shared.around(minute) is not none { return :asleep }
  if @known.around(minute) is not none { :awake } else { :unknown }
}

pub fn Chart.has_feeds(self) -> Bool { @babies.any(baby => not baby.feeds.is_empty()) }

pub fn Chart.anyone_asleep(self) -> Stretches {
  Stretches.of(@babies.flat_map(baby => baby.lane.asleep.spans))
}

// Whether some baby is unknown at a minute, and none is known to be awake or to wake then.
spec fn Chart.is_open(self, minute: Int) -> Bool {
  not @known.has(minute) and every baby in @babies {
    not baby.lane.awake.has(minute) and not baby.lane.wakes_at(minute)
  }
}

// Whether a shared stretch runs into such a minute, or out of one with nobody falling asleep.
spec fn Chart.may_be_longer(self, stretch: Span) -> Bool {
  @is_open(stretch.to) or any before: Int {
    before == stretch.from - 1 and @is_open(before) and every baby in @babies {
      baby.lane.asleep.has(before) or baby.lane.joints.has(stretch.from)
    }
  }
}

// Whether a minute may be in a shared stretch whose length isn't known.
pub spec fn Chart.may_be_shared(self, minute: Int) -> Bool {
  @is_open(minute)
    or any stretch in @shared.spans { stretch.has(minute) and @may_be_longer(stretch) }
}

// Whether these are just the minutes that may be shared, from the chart's start to a day past its
// end.
pub spec fn Chart.is_unsure_time(self, unsure_time: Stretches) -> Bool {
  every minute: Int {
    unsure_time.has(minute)
      == (@may_be_shared(minute)
        and 24 * 60 * @days.first <= minute - 7 * 60 < 24 * 60 * (@days.last + 2))
  }
}

// The minutes that may have been shared sleep, for all that the notes say, and the shared stretches
// that may have gone on through them. They run past the chart's end, since the last night's sleep
// can.
pub fn Chart.unsure_time(self) -> Stretches {
  claim @is_unsure_time(result)

  settled = @settled()
  whole = Days.between(@days.first, @days.last + 1).span()
  settled.intersection(@unfinished(settled).gaps_in(whole)).gaps_in(whole)
}

// The shared stretches that may have been longer.
fn Chart.unfinished(self, settled: Stretches) -> Stretches {
  proved require every minute: Int { settled.has(minute) == not @is_open(minute) }
  claim every minute: Int {
    result.has(minute)
      == any stretch in @shared.spans { stretch.has(minute) and @may_be_longer(stretch) }
  }

  var found = List<Span>()
  for i, stretch in @shared.spans {
    invariant every span: Span {
      found.has(span) == (@shared.spans[..i].has(span) and @may_be_longer(span))
    }

    before = stretch.from - 1
    carries_on =
      @babies.all(baby => baby.lane.state(before) == :asleep or baby.lane.joints.has(stretch.from))
    if settled.around(stretch.to) is none or (carries_on and settled.around(before) is none) {
      found.push(stretch)
    }
  }

  Stretches.of(found)
}

// The minutes that are known either to be shared sleep, or not to be.
fn Chart.settled(self) -> Stretches {
  claim every minute: Int { result.has(minute) == not @is_open(minute) }

  someone_awake = Stretches.of(@babies.flat_map(baby => {
    baby.lane.awake.spans + baby.lane.wakings().map(at => Span { from: at, to: at + 1 })
  }))

  @known.union(someone_awake)
}
