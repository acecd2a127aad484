// Turns a phrase into facts about one baby, each at a definite minute.
import ./accounts { WholeWaking }
import ./clock
import ./feeds { Feed }
import ./lane { Change, Mark, Source }
import ./log { Baby, Entries, Log }
import ./misread { Misread }
import ./phrases { Phrase }
import ./placing { Clue, Cursor }
import ./stretches { Span }
import ./words

const longest_nap = 8 * clock.hour

pub type Event =
  | slept(Span)
  | was_awake(Span, opening: Change)
  | changed(Change, at: Int, Source)
  | still_asleep(at: Int)
  | fed(Feed)

pub data Fact { line: Int, baby: Baby, event: Event }

// `date` is the number of the day that the phrase is written under.
pub fn events_of(phrase: Phrase, date: Int, edit cursor: Cursor) -> List<Event> {
  midnight = date * clock.day
  is_wake = phrase.verbs.has(:wake)
  is_sleep = not is_wake and words.has_sleep(phrase.verbs)
  is_still = phrase.verbs.has(:still)
  (opening, closing): (Change, Change) = if is_wake {
    (if is_still { :still_awake } else { :woke }, :fell_asleep)
  } else {
    (:fell_asleep, :woke)
  }

  (start_clue, end_clue) = (clue_for(opening, phrase), clue_for(closing, phrase))
  open: Source = if is_wake { :open_waking } else { :open_range }
  event: Event = match phrase.when {
    :at(time) => :changed(opening, midnight + cursor.place(time, start_clue), :single)
    :until(time) => :changed(closing, midnight + cursor.place(time, end_clue), :single)
    :end_unknown(time) => :changed(opening, midnight + cursor.place(time, start_clue), open)
    :start_unknown(time) => :changed(closing, midnight + cursor.place(time, end_clue), open)
    :between(start, end) => stretch(cursor.place_range(start, end, start_clue), midnight, opening)
    :lasting(start, minutes) => {
      if minutes <= 0 { fail Misread.too_long }
      stretch(cursor.place_length(start, minutes, start_clue), midnight, opening)
    }
  }

  // "nap 12:30-02:00" ends at 2 pm, or has a slip in it. Under "Naps:", "7pm-6am" is still a night.
  if phrase.verbs.has(:nap)
      and phrase.when is :between(start, end)
      and not (start.style == :with_half and end.style == :with_half)
      and event.end() - event.start() > longest_nap {
    fail Misread.long_nap
  }

  var events = List<Event>()
  if is_still and event is :changed(:fell_asleep, at, _) and is_wake {
    // "Still awake until 9pm" has the baby awake in the minute before.
    events.push(:changed(:still_awake, at - 1, :single))
  }

  if is_still and is_sleep {
    events.push(:still_asleep(event.start()))
  } else if is_wake or is_sleep {
    events.push(event)
  }

  if phrase.verbs.has(:feed) {
    // In "fed and slept 7pm-6am", the range is only the sleep's.
    is_timed = not events.any(it => it is :slept(_))
    minutes = if is_timed { feeds.Length.of(event.end() - event.start()) } else { none }
    events.push(:fed(Feed { at: event.start(), minutes, is_dream: phrase.is_dream }))
  }

  events
}

// One line doesn't note a waking twice, so in "woke 1am, crying 1:15" the baby is still awake.
pub fn Event.following(self, before: Event) -> Event {
  :changed(:woke | :still_awake, since, :single) = before else return self
  if not (0 < @start() - since <= lane.leeway) { return self }
  match self {
    :changed(:woke, at, source) if source != :open_range => :changed(:still_awake, at, source)
    :was_awake(span, _) => :was_awake(span, :still_awake)
    else => self
  }
}

fn clue_for(change: Change, phrase: Phrase) -> Clue {
  if phrase.verbs.has(:nap) { return :nap }
  if change != :fell_asleep { return :waking }
  if phrase.verbs.has(:still) and not phrase.verbs.has(:wake) { return :still_asleep }
  is_bedtime = phrase.verbs.has(:bed) or (phrase.verbs.has(:night) and not phrase.verbs.has(:feed))
  if is_bedtime { :bedtime } else { :nothing }
}

fn stretch(on_date: Span, midnight: Int, opening: Change) -> Event {
  if on_date.length() > lane.longest_sleep { fail Misread.too_long }
  span = on_date.later_by(midnight)
  if opening == :fell_asleep { :slept(span) } else { :was_awake(span, opening) }
}

pub fn Event.start(self) -> Int {
  match self {
    :slept(span) | :was_awake(span, _) => span.from
    :changed(_, at, _) | :still_asleep(at) => at
    :fed(feed) => feed.at
  }
}

// A feed counts by its start alone, wherever entries are placed.
pub fn Event.end(self) -> Int {
  if self is :slept(span) | :was_awake(span, _) { span.to } else { @start() }
}

pub fn Event.later_by(self, minutes: Int) -> Event {
  // Moving an entry changes its times, and nothing else about it.
  claim result.start() == @start() + minutes and result.end() == @end() + minutes
  claim match (self, result) {
    (:slept(_), :slept(_)) | (:still_asleep(_), :still_asleep(_)) => true
    (:fed(feed), :fed(moved)) => moved == Feed { ..feed, at: moved.at }
    (:was_awake(_, opening), :was_awake(_, moved)) => moved == opening
    (:changed(change, _, source), :changed(moved, _, moved_source)) =>
      moved == change and moved_source == source
    else => false
  }

  match self {
    :slept(span) => :slept(span.later_by(minutes))
    :was_awake(span, opening) => :was_awake(span.later_by(minutes), opening)
    :changed(change, at, source) => :changed(change, at + minutes, source)
    :still_asleep(at) => :still_asleep(at + minutes)
    :fed(feed) => :fed(Feed { ..feed, at: feed.at + minutes })
  }
}

pub fn log_of(names: [Text; 3], facts: [Fact]) -> Log {
  // Each baby gets its own name and all of its own facts, and no other's.
  claim every baby in 0..3 {
    has_just(result.babies[baby], baby, facts) and result.babies[baby].name == names[baby]
  }

  var log = Log(names)
  for i, fact in facts {
    invariant every baby in 0..3 {
      has_just(log.babies[baby], baby, facts[..i]) and log.babies[baby].name == names[baby]
    }

    edit entries = log.babies[fact.baby]
    line = fact.line
    match fact.event {
      :slept(span) => {
        entries.marks.push(Mark { at: span.from, change: :fell_asleep, source: :range, line })
        entries.marks.push(Mark { at: span.to, change: :woke, source: :range, line })
      }
      :was_awake(span, opening) => entries.wakings.push(WholeWaking {
        start: Mark { at: span.from, change: opening, source: :single, line },
        end: Mark { at: span.to, change: :fell_asleep, source: :single, line },
      })
      :changed(change, at, source) => entries.marks.push(Mark { at, change, source, line })
      :still_asleep(_) => {}
      :fed(feed) => entries.feeds.push(feed)
    }
  }

  log
}

spec fn has_just(entries: Entries, baby: Int, facts: [Fact]) -> Bool {
  own = facts.filter(fact => fact.baby == baby)
  entries.marks == own.flat_map(marks_of)
    and entries.wakings == own.flat_map(wakings_of)
    and entries.feeds == own.flat_map(feeds_of)
}

spec fn marks_of(fact: Fact) -> [Mark] {
  line = fact.line
  match fact.event {
    :slept(span) => [
      Mark { at: span.from, change: :fell_asleep, source: :range, line },
      Mark { at: span.to, change: :woke, source: :range, line },
    ]
    :changed(change, at, source) => [Mark { at, change, source, line }]
    else => []
  }
}

spec fn wakings_of(fact: Fact) -> [WholeWaking] {
  :was_awake(span, opening) = fact.event else return []
  if opening == :fell_asleep { return [] }
  start = Mark { at: span.from, change: opening, source: :single, line: fact.line }
  [WholeWaking { start, end: Mark { ..start, at: span.to, change: :fell_asleep } }]
}

spec fn feeds_of(fact: Fact) -> [Feed] {
  if fact.event is :fed(feed) { [feed] } else { [] }
}
