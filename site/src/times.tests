import sim
import ./note_helpers { entries, notes_of, on_monday, problems, sleeps }
import ./note_parts { Fives, MinuteOfDay, clock_time, sleeps_told }
import ./pieces { pieces_of }

fn read(text: Str) -> When? {
  var at = 0
  take_when(pieces_of(text), edit at)
}

fn time(hours: Int, minutes: Int, style: Style) -> Time {
  Time { minutes: hours * 60 + minutes, style }
}

test "a time can be written in the usual ways" {
  expect read(each("7:30pm", "7.30 PM", "730pm", "7:30 p.m.")) == :at(time(19, 30, :with_half))
  expect read(each("19:30", "1930", "19:30:15")) == :at(time(19, 30, :in_24_hours))
  expect read("07:30") == :at(time(7, 30, :in_24_hours))
  expect read("7ish") == :at(time(7, 0, :bare))
}

test "twelve o'clock is read the right way round" {
  expect read(each("12am", "midnight")) == :at(time(0, 0, :with_half))
  expect read(each("12pm", "noon")) == :at(time(12, 0, :with_half))
  expect read("24:00") == :at(time(0, 0, :in_24_hours))
}

test "a range may have a length, or an end that isn't known" {
  (one, two) = (time(1, 0, :bare), time(14, 0, :with_half))
  expect read(each("1-2pm", "1 – 2pm", "1 to 2pm", "1 till 2pm")) == :between(one, two)
  expect read(each("2pm for 90 min", "2pm 1.5h", "2pm for 1h30", "2pm 1 hr 30m"))
    == :lasting(two, 90)
  expect read("90 min from 2pm") == :lasting(two, 90)
  expect read("2pm-?") == :end_unknown(two) and read("2pm -") == :end_unknown(two)
  expect read("?-2pm") == :start_unknown(two) and read("until 2pm") == :until(two)
}

expect read("90ml") is none and read("4 oz") is none and read("Ada") is none
expect read("2pm - woke") == :at(time(14, 0, :with_half))
expect read("25:00") fails BadTime { text: "25:00" }
expect read("7:5") fails BadTime { .. }
expect read("7-7:60") fails BadTime { .. }

test "7p is in the evening" {
  expect sleeps(on_monday(["Ada down 7p", "Ada woke 6a 11h sleep"])) == ["4/1 19:00 to 5/1 6:00"]
  expect entries(["Ada 7:30p-6a"]) == ["Ada slept Mon 4 Jan 19:30 to 06:00"]
  expect entries(["Ada nap 1-1:45 a bit short"]) == ["Ada slept Mon 4 Jan 13:00 to 13:45"]
}

test "an a or p that's joined to a time is am or pm, and one that stands apart isn't" (
  from: MinuteOfDay,
  length: Fives,
  is_upper_case: Bool,
) {
  for form in [
    "A down <", "A <->", "< A fed 90ml", "all <-> (B up <)", "A up <-?", "B down <, C >",
  ] {
    lines = ["m", ""].map(ending => {
      ends = [from, from + 50 * length].map(at => {
        written = clock_time(at, true).replace(":00", "").replace("m", ending)
        if is_upper_case { written.upper_ascii() } else { written }
      })

      "Babies: A, B, C\n" + form.replace("<", ends[0]).replace(">", ends[1])
    })

    expect not notes_of([lines[0]]).facts.is_empty()
    expect notes_of([lines[1]]) == notes_of([lines[0]])
  }

  bare = "{from / 60 % 12 + 1}:{(from % 60).zero_pad(2)}"
  expect entries(["Ada nap {bare} a bit short"]) == entries(["Ada nap {bare}"])
  expect entries(["Ada fed {bare} 90a"]) == entries(["Ada fed {bare}"])
}

test "a nap isn't guessed to last all night" {
  expect entries([each("all nap 12:30-02:00", "all nap 13:00-2:30", "all nap 2:30-2:15")]) is none
}

type NapStart = Int where 8 * 60 <= it <= 17 * 60

test "a nap is never read as longer than it was, however each end is written" (
  from: NapStart,
  length: Fives,
) {
  styles = [from, from + 20 * length].map(at => {
    on_dial = (at / 60 + 11) % 12 + 1
    minutes = (at % 60).zero_pad(2)
    [
      clock_time(at, true),
      clock_time(at, false),
      "{on_dial}:{minutes}",
      "{on_dial.zero_pad(2)}:{minutes}",
    ]
  })

  for start in styles[0] {
    for end in styles[1] {
      notes = notes_of(on_monday(["Ada nap {start}-{end}"]))
      expect notes.facts.all(fact => fact.event.end() - fact.event.start() == 20 * length)
    }
  }

  for style in 0..3 {
    expect entries(["Ada nap {styles[0][style]}-{styles[1][style]}"]) is not none
  }
}

test "a nap's number isn't a time" {
  lines: List<Str> =
    each(["Ada:", "Nap 1: 9-10", "Nap 2: 12:30-2"], ["1) Ada nap 9-10", "2) Ada nap 12:30-2"])

  expect sleeps(on_monday(lines)) == ["4/1 9:00 to 4/1 10:00", "4/1 12:30 to 4/1 14:00"]
}

type Count = Int where 1 <= it <= 9

test "a number that counts or labels entries is never a time" (count: Count) {
  nap = "Ada nap 9:15-10:30"
  for labeled in ["#) Ada nap ?", "#. Ada nap ?", "Ada nap #: ?", "Ada nap # ?", "Nap #: Ada ?"] {
    expect entries([labeled.replace("#", "{count}").replace("?", "9:15-10:30")]) == entries([nap])
  }

  start = sim.one_of(sleeps_told)
  for counted in ["fed x#", "# feeds", "# bottles", "# naps"] {
    expect entries(["{start}, {counted.replace("#", "{count}")}"]) == entries([start])
  }

  for counted in ["woke x#", "# wakings", "# wakes", "# wake ups"] {
    expect problems(on_monday(["{start}, {counted.replace("#", "{count}")}"]))
      == [(3, :untimed_waking)]
  }

  expect entries(["Ada nap {count} 45 min"]) == entries(["Ada nap {count} for 45 min"])
}
