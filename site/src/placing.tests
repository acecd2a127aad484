import ./log
import ./note_helpers {
  after_plain_day, baby_names, chart_of, entries, feed_times, figures_of, longest_sleeps, monday,
  notes_of, on_monday, shown, sleeps,
}
import ./note_parts { clock_time }
import ./pieces { pieces_of }
import ./times

fn in_hours(minutes: Int) -> Text { "{minutes / 60}:{(minutes % 60).zero_pad(2)}" }

// Places one baby's entries in turn. Hours from 24 up are on the next morning.
fn placed(entries: [(Str, Clue)]) -> List<Text> {
  var cursor = Cursor(), found = List<Text>()
  for (text, clue) in entries {
    var at = 0
    match times.take_when(pieces_of(text), edit at) {
      some(:at(time)) => found.push(in_hours(cursor.place(time, clue)))
      some(:between(start, end)) => {
        span = cursor.place_range(start, end, clue)
        found.push("{in_hours(span.from)}-{in_hours(span.to)}")
      }
      else => panic("the test has another kind of time")
    }
  }

  found
}

fn plain(entries: [Str]) -> List<Text> { placed(entries.map(text => (text, Clue.nothing))) }

test "a range runs forward, over midnight if it has to" {
  expect plain(["19:30-7:45"]) == ["19:30-31:45"]
  expect plain(["7pm-6"]) == ["19:00-30:00"] and plain(["7-6am"]) == ["19:00-30:00"]
  expect plain(["11-1pm"]) == ["11:00-13:00"] and plain(["12:30-1:15"]) == ["12:30-13:15"]
}

test "the small hours follow the evening that's written above them" {
  expect plain(["19:30-02:10", "02:40-06:30", "07:15"]) == ["19:30-26:10", "26:40-30:30", "31:15"]
  expect plain(["02:40-06:30", "19:30-02:10"]) == ["2:40-6:30", "19:30-26:10"]
  expect placed([("19:30", :nothing), ("7:45", :waking)]) == ["19:30", "31:45"]
}

test "a second parent's daytime entries stay on their date" {
  expect plain(["9:00-10:00", "19:30-6:30", "9:05-10:00"])[2] == "9:05-10:00"
  expect plain(["9-10", "1:30-3", "1:25-3:05"])[2] == "13:25-15:05"
}

test "tomorrow's early nap isn't a repeat of today's" {
  expect plain(["07:04-09:13", "19:00-05:00", "06:54-09:13"])[2] == "30:54-33:13"
}

test "times with no am or pm are taken in order through the day" {
  expect plain(["9:30-10:45", "1-2:30", "7:30-11", "11:30-3", "3:20-6"])
    == ["9:30-10:45", "13:00-14:30", "19:30-23:00", "23:30-27:00", "27:20-30:00"]
  expect placed([("7pm", :nothing), ("6:30", :waking)]) == ["19:00", "30:30"]
}

test "a nap is in the daytime, and bedtime is in the evening" {
  expect placed([("1-2", :nap), ("9-10", :nap), ("7", :bedtime)])
    == ["13:00-14:00", "9:00-10:00", "19:00"]
}

test "the times in one line are near each other" {
  lines = ["4 Jan", "Ben 8:30-9:30", "Ada down 7:30pm, Ben 8", "Ben woke 11"]
  expect sleeps(lines, baby: 0) == ["4/1 8:30 to 4/1 9:30", "4/1 20:00 to 4/1 23:00"]
}

test "a baby's first time is near the date's first entry" {
  expect sleeps(["4 Jan", "Ada 7:30pm-6am", "Ben 7:15-6"], baby: 1) == ["4/1 19:15 to 5/1 6:00"]
  expect sleeps(["4 Jan", "Ada 9:30-10, 7-6", "Ben 8-10"], baby: 1) == ["4/1 8:00 to 4/1 10:00"]
}

test "a second list under the same date isn't moved into the night" {
  expect sleeps(["4 Jan", "Ada 02:00-05:00, 13:00-14:00", "Dad: Ada 02:05-05:00"])
    == ["4/1 2:00 to 4/1 5:00", "4/1 13:00 to 4/1 14:00"]
  expect sleeps(["4 Jan", "Ada 9-10, 1-2, 6-7", "Ada 9:05-10, 1:05-2"])
    == ["4/1 9:00 to 4/1 10:00", "4/1 13:00 to 4/1 14:00", "4/1 18:00 to 4/1 19:00"]
}

test "a sleep that carries on from the last isn't taken for a repeat" {
  expect sleeps(["4 Jan", "Ada 02:00-05:00, 19:00-01:30, 02:00-05:00"])[2] == "5/1 2:00 to 5/1 5:00"
}

test "a second list repeats a range if each end is within 20 minutes of it" {
  expect sleeps(on_monday(["Ada 9-10, 6-7", "Ada 9:20-10:20"]))
    == ["4/1 9:00 to 4/1 10:20", "4/1 18:00 to 4/1 19:00"]
  expect sleeps(on_monday(["Ada 9-10, 6-7", "Ada 9:21-10:20"]))
    == ["4/1 9:00 to 4/1 10:00", "4/1 18:00 to 4/1 19:00", "4/1 21:21 to 4/1 22:20"]
}

test "7 am below an evening is that date's own, and 6:59 is the next morning's" {
  (time, expected) = each(("7am", "4/1 7:00"), ("6:59am", "5/1 6:59"))
  expect chart_of(on_monday(["Ada 7pm-11pm", "Ada fed {time}"])).babies[0].feeds
      .map(it => shown(it.at))
    == [expected]
}

test "a waking whose bedtime was forgotten doesn't break the night before" {
  lines = ["3 Jan", "Ada 19:00-06:00", "4 Jan", "Ada 13:00-14:00", "Ada woke 02:30"]
  expect sleeps(lines) == ["3/1 19:00 to 4/1 6:00", "4/1 13:00 to 4/1 14:00"]
}

test "a waking with no am or pm stays in its night" {
  night = on_monday(["Ada nap 1-1:30", "Ada 7pm-6am", "Ada up 1-1:30"])
  expect sleeps(night)
    == ["4/1 13:00 to 4/1 13:30", "4/1 19:00 to 5/1 1:00", "5/1 1:30 to 5/1 6:00"]
  expect sleeps(night + ["Dad: Ada up 12:55-1:20"])
    == ["4/1 13:00 to 4/1 13:30", "4/1 19:00 to 5/1 0:55", "5/1 1:30 to 5/1 6:00"]
}

test "a waking below a morning's nap is still in the night that's written above them" {
  lines = after_plain_day(["Dad: Ada nap 9-10am", "Dad: Ada up 2-3am"])
  expect longest_sleeps(lines) == ["4 Jan 7h 00m 19:00–02:00"]
  expect feed_times(on_monday(["Ada 7pm-7am", "Feeds:", "Ada 10am, 3am"]))
    == ["4/1 10:00", "5/1 3:00"]
}

test "a late sleep isn't taken for a repeat that began the day before its date" {
  expect sleeps(on_monday(["all 00:05-03:00", "all 19:00-21:00", "all 23:50-03:10"]))
    == ["4/1 0:05 to 4/1 3:00", "4/1 19:00 to 4/1 21:00", "4/1 23:50 to 5/1 3:10"]
}

// An entry that starts on the half hour, so that some repeat each other and none nearly does.
type HalfHours = Int where 0 <= it < 48

type Doing = fed | woke | slept | was_up

data Jotted { baby: log.Baby, doing: Doing, start: HalfHours, has_half: Bool }

fn Jotted.line(self) -> Text {
  (from, to) = (clock_time(30 * @start, @has_half), clock_time(30 * @start + 60, true))
  baby_names[@baby] + match @doing {
    :fed => " fed {from}"
    :woke => " woke {from}"
    :slept => " slept {from}-{to}"
    :was_up => " up {from}-{to}"
  }
}

test "small hours anywhere below a baby's afternoon are the next morning's, or a repeat" (
  jotted: List<Jotted>,
) {
  // In 24 hours, "10:30" and "12:30" could be either half of the day.
  list = jotted.map(it => Jotted { ..it, has_half: it.has_half or 20 <= it.start < 26 })
  lines = list.map(it => it.line())
  found = notes_of(on_monday(lines)).facts
  expect found.size == list.size
  for i, entry in list {
    written = monday * 1440 + 30 * entry.start
    at = found[i].event.start()
    expect at == written or at == written + 1440
    is_below_noon = list[..i].any(it => it.baby == entry.baby and it.start >= 24)
    is_repeat = entry.doing is :slept | :was_up
      and found[..i].any(it => it.baby == entry.baby and it.event == found[i].event)
    if entry.start < 14 and is_below_noon and not is_repeat { expect at == written + 1440 }
  }
}

test "small hours below a morning's entry can still repeat a range, or open the date" {
  expect sleeps(on_monday(["Ada 2-5am, 1-2pm", "Dad: Ada 9-10am", "Dad: Ada 2:05-5am"]))
    == ["4/1 2:00 to 4/1 5:00", "4/1 9:00 to 4/1 10:00", "4/1 13:00 to 4/1 14:00"]
  expect feed_times(on_monday(["Ada fed 10am, 3am, 2pm"])) == ["4/1 3:00", "4/1 10:00", "4/1 14:00"]
  expect feed_times(on_monday(["Ada fed 10am", "Ben fed 2pm", "Ada fed 3am"]))
    == ["4/1 3:00", "4/1 10:00"]
}

test "small hours with no am or pm don't go back to the date's own either" {
  expect feed_times(on_monday(["Ada down 7pm, up 8am", "Ada fed 3"])) == ["5/1 3:00"]
  expect feed_times(on_monday(["Ada 2-5am, 1-2pm", "Dad: Ada 2:05-5am, fed 5:30"])) == ["5/1 5:30"]
}

test "a waking's second account doesn't begin on the day before its date" {
  notes = notes_of(on_monday(["Ada up 12:05-12:30am", "Ada up 11:55-12:20"]))
  expect notes.facts.map(fact => shown(fact.event.start())) == ["4/1 0:05", "4/1 11:55"]
}

test "in a list that's newest first, a time before 7 am lands a day late" {
  (last, woke, night): (Str, Str, Str) = each(
    ("all up 6:30am", "Tue 5 Jan 06:30", "11h 30m"),
    ("all up 7am", "Mon 4 Jan 07:00", "unknown"),
  )
  lines = ["all down 7pm", "all nap 1-2pm", "all nap 9-10am", last]
  expect entries(lines)?.last() == "Cleo woke {woke}"
  expect figures_of(on_monday(lines)).0 == [night]
}
