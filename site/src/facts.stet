// Turns a phrase into facts about one baby, each at a definite minute.
import ./accounts { WholeWaking }
import ./clock
import ./lane { Change, Mark, Source }
import ./log { Baby, Log }
import ./phrases { Misread, Phrase }
import ./placing { Clue, Cursor }
import ./stretches { Span }

pub type Event = slept(Span) | was_awake(Span) | changed(Change, at: Int, Source) | fed(at: Int)

pub data Fact { line: Int, baby: Baby, event: Event }

// `date` is the number of the day that the phrase is written under.
pub fn events_of(phrase: Phrase, date: Int, edit cursor: Cursor) -> List<Event> {
  midnight = date * clock.day
  is_wake = phrase.verbs.has(:wake)
  is_sleep = not is_wake and phrase.verbs.any(verb => verb is :sleep | :nap | :bed)
  (opening, closing): (Change, Change) = if is_wake {
    (:woke, :fell_asleep)
  } else {
    (:fell_asleep, :woke)
  }

  (start_clue, end_clue) = (clue_for(opening, phrase), clue_for(closing, phrase))
  event: Event = match phrase.when {
    :at(time) => :changed(opening, midnight + cursor.place(time, start_clue), :single)
    :until(time) => :changed(closing, midnight + cursor.place(time, end_clue), :single)
    :end_unknown(time) => :changed(opening, midnight + cursor.place(time, start_clue), :open_range)
    :start_unknown(time) => :changed(closing, midnight + cursor.place(time, end_clue), :open_range)
    :between(start, end) => stretch(cursor.place_range(start, end, start_clue), midnight, is_wake)
    :lasting(start, minutes) => {
      if minutes <= 0 { fail Misread.too_long }
      stretch(cursor.place_length(start, minutes, start_clue), midnight, is_wake)
    }
  }

  var events = List<Event>()
  if is_wake or is_sleep { events.push(event) }
  if phrase.verbs.has(:feed) { events.push(:fed(event.start())) }
  events
}

fn clue_for(change: Change, phrase: Phrase) -> Clue {
  if phrase.verbs.has(:nap) { return :nap }
  if change == :woke { return :waking }
  is_bedtime = phrase.verbs.has(:bed) or (phrase.verbs.has(:night) and not phrase.verbs.has(:feed))
  if is_bedtime { :bedtime } else { :nothing }
}

fn stretch(on_date: Span, midnight: Int, is_awake: Bool) -> Event {
  if on_date.length() > lane.longest_sleep { fail Misread.too_long }
  span = on_date.later_by(midnight)
  if is_awake { :was_awake(span) } else { :slept(span) }
}

pub fn Event.start(self) -> Int {
  match self {
    :slept(span) | :was_awake(span) => span.from
    :changed(_, at, _) | :fed(at) => at
  }
}

pub fn Event.end(self) -> Int {
  if self is :slept(span) | :was_awake(span) { span.to } else { @start() }
}

pub fn Event.later_by(self, minutes: Int) -> Event {
  match self {
    :slept(span) => :slept(span.later_by(minutes))
    :was_awake(span) => :was_awake(span.later_by(minutes))
    :changed(change, at, source) => :changed(change, at + minutes, source)
    :fed(at) => :fed(at + minutes)
  }
}

pub fn log_of(names: [Text; 3], facts: [Fact]) -> Log {
  var log = Log(names)
  for fact in facts {
    edit entries = log.babies[fact.baby]
    line = fact.line
    match fact.event {
      :slept(span) => {
        entries.marks.push(Mark { at: span.from, change: :fell_asleep, source: :range, line })
        entries.marks.push(Mark { at: span.to, change: :woke, source: :range, line })
      }
      :was_awake(span) => entries.wakings.push(WholeWaking {
        start: Mark { at: span.from, change: :woke, source: :single, line },
        end: Mark { at: span.to, change: :fell_asleep, source: :single, line },
      })
      :changed(change, at, source) => entries.marks.push(Mark { at, change, source, line })
      :fed(at) => entries.feeds.push(at)
    }
  }

  log
}
