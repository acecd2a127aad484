// Night shifts, and lists that a date beside an entry keeps by the calendar.
import ./averages { Averages }
import ./dates
import ./helpers { pairs }
import ./log
import ./note_helpers {
  baby_names, chart_of, daytime, entries, longest_sleeps, monday, notes_of, on_monday, shown,
  shown_all, sleeps, with_names,
}
import ./note_parts { Fives, Pasting, clock_time, dated_line, range_text }
import ./wording

test "a night shift belongs to the night that begins on its date, whoever's notes are first" {
  evenings: List<Str> = ["all asleep 7pm", "Tue 5 Jan", "all asleep 7pm"]
  shifts: List<Str> = [
    "Ben up 1-1:30am", "all up 6am", "Tue 5 Jan", "Cleo up 3-3:30am", "all up 6am",
  ]
  lines = each(evenings + ["Mon 4 Jan"] + shifts, shifts + ["Mon 4 Jan"] + evenings)
  expect longest_sleeps(on_monday(lines))
    == ["4 Jan 6h 00m 19:00–01:00", "5 Jan 8h 00m 19:00–03:00"]
}

test "a parent's heading can start a night shift" {
  lines = on_monday(["all asleep 7pm", "all up 6am", "Dad's notes", "Ben up 1-1:30am"])
  expect shown_all(chart_of(lines).babies[1].lane.awake) == ["5/1 1:00 to 5/1 1:30"]
  expect longest_sleeps(lines) == ["4 Jan 6h 00m 19:00–01:00"]
}

test "a date that's kept by the calendar has no night shift" {
  expect sleeps(on_monday(["Ada 2-5am, 1-2pm", "Mon 4 Jan", "Ada asleep 2:05am, woke 5am"]))
    == ["4/1 2:00 to 4/1 5:00", "4/1 13:00 to 4/1 14:00"]
}

test "a list whose waking runs to noon isn't a night shift" {
  (end, expected) = each(("11:59am", "5/1 6:30"), ("12pm", "4/1 6:30"))
  notes = notes_of(on_monday(["Ada 7pm-11pm", "Dad's notes", "Ben up 6:30am-{end}"]))
  expect shown(notes.facts[1].event.start()) == expected
}

test "a night shift moves whole, and a range that runs to noon isn't one" {
  evening = on_monday(["Ada asleep 7pm", "Dad's notes"])
  expect sleeps(evening + ["Ada woke 6:59am, nap 11-11:59am"])
    == ["4/1 19:00 to 5/1 6:59", "5/1 11:00 to 5/1 11:59"]
  expect sleeps(evening + ["Ada woke 6:59am, nap 11am-12pm"]) == ["4/1 11:00 to 4/1 12:00"]
}

test "a feed's range moves with its night shift, and doesn't keep the shift from moving" {
  expect entries(["Ada down 7pm", "Dad's notes", "Ada fed 2-2:40am", "Ada fed 11:50am-12:10pm"])
    == [
      "Ada fell asleep Mon 4 Jan 19:00",
      "Ada fed Tue 5 Jan 02:00 to 02:40",
      "Ada fed Tue 5 Jan 11:50 to 12:10",
    ]
}

test "a night shift can have a feed with a rough amount" {
  lines = on_monday(
    daytime
      + ["all asleep 7pm", "Dad's night shift", "Ben fed 1am 3-4oz, asleep 1:40", "all up 7am"]
  )

  chart = chart_of(lines)
  expect shown_all(chart.babies[1].lane.awake).last() == "5/1 1:00 to 5/1 1:40"
  expect longest_sleeps(lines) == ["4 Jan 6h 00m 19:00–01:00"]
  least = Averages.of(chart, chart.days)?.least()
  expect least?.baby == 1 and least?.minutes == 40
}

type SmallHour = Int where 0 <= it <= 6 * 60

type Pause = Int where 1 <= it <= 90

// A night from 19:00. One baby is awake for a while in it, and all sleep on until the morning.
data Drawn { baby: log.Baby, wakes_at: SmallHour, awake_for: Pause, sleeps_on_for: Pause }

test "nights that two parents shared read back as they were slept, however they're pasted" (
  drawn: List<Drawn>,
  pasting: Pasting,
  is_shift_first: Bool,
) {
  if drawn.is_empty() { return }
  var first = "", second = "", slept = List.filled(3, List<(Int, Int)>())
  for number, night in drawn {
    (date, midnight) = (dates.date_of(monday + number), (monday + number + 1) * 1440)
    (bedtime, woke) = (midnight - 300, midnight + night.wakes_at)
    settled = woke + night.awake_for
    got_up = settled + night.sleeps_on_for
    for baby in 0..3 {
      if baby == night.baby {
        slept[baby].extend([(bedtime, woke), (settled, got_up)])
      } else {
        slept[baby].push((bedtime, got_up))
      }
    }

    evening = "all asleep 7pm\n"
    shift = "{baby_names[night.baby]} up {range_text(woke, settled)}\n"
      + "all up {wording.time_of_day(got_up)}\n"
    (above, below) = if is_shift_first { (shift, evening) } else { (evening, shift) }
    first.add("{date}\n{above}")
    match pasting {
      :one_after_the_other => second.add("{date}\n{below}")
      :date_by_date => first.add("{date}\n{below}")
      :under_headings => first.add("Dad's notes\n{below}")
    }
  }

  chart = chart_of(on_monday([first, second]))
  expect chart.babies.map(baby => pairs(baby.lane.asleep)) == slept
}

// One list's feeds, each on the hour.
type Hour = Int where 0 <= it <= 23

type Hours = List<Hour> where 1 <= it.size <= 3

test "a list moves to the next morning just when it's a night shift" (
  lists: List<(Bool, Hours, Bool)>,
) {
  var text = "", expected = List<Int>()
  for (is_tuesday, hours, is_below_date) in lists {
    same_date = lists.filter(other => other.0 == is_tuesday).map(other => other.1)
    is_shift = is_below_date and hours.any(it => it < 7) and hours.all(it => it < 12)
    has_evening = same_date.any(other => other.any(it => it >= 12))
    is_by_calendar = same_date.any(other => other.any(it => it < 5) and other.any(it => it >= 12))
    date = monday + Int(is_tuesday) + Int(is_shift and has_evening and not is_by_calendar)
    text.add(if is_tuesday { "5 Jan" } else { "4 Jan" })
    text.add(if is_below_date { "\n" } else { " " })
    for fed_at in hours.sorted() {
      text.add("Ada fed {fed_at.zero_pad(2)}:00\n")
      expected.push(date * 1440 + fed_at * 60)
    }
  }

  expect notes_of([text]).log().babies[0].feeds.map(it => it.at) == expected
}

test "notes with a date on every line are kept by the calendar" {
  lines: List<Str> = [
    "2027-01-04 19:00 all asleep", "2027-01-05 01:00 Ben woke", "2027-01-05 01:30 Ben asleep",
    "2027-01-05 06:00 all woke", "2027-01-05 19:00 all asleep", "2027-01-06 06:00 all woke",
  ]
  expect longest_sleeps(with_names(each(lines, lines.reversed())))
    == ["4 Jan 6h 00m 19:00–01:00", "5 Jan 11h 00m 19:00–06:00"]
}

test "the halves of a sleep join when each has its date beside it" {
  expect longest_sleeps([
    "Babies: Ada, Ben, Cleo",
    "Mon 4 Jan 2027 all 7pm-12am",
    "Tue 5 Jan all 12am-6am",
    "Tue 5 Jan all nap 1-2pm",
  ])[0] == "4 Jan 11h 00m 19:00–06:00"
}

test "an evening that's beside its date still has its night" {
  lines: List<Str> = each(
    ["Mon 4 Jan 2027: all down 7pm, Ben up 1-1:30am, all up 6am"],
    ["2027-01-04 19:00 all asleep", "Ben up 1-1:30am", "all up 6am"],
    ["2027-01-04 19:00 all asleep", "Mon 4 Jan 2027", "Ben up 1-1:30am", "all up 6am"],
    ["2027-01-04 19:00 all asleep", "Dad's notes", "Ben up 1-1:30am", "all up 6am"],
  )

  expect longest_sleeps(with_names(lines)) == ["4 Jan 6h 00m 19:00–01:00"]
}

// When Ada is fed at 2 am, below this line and above Monday's evening.
fn feed_below(date_line: Str) -> Text {
  lines = on_monday([date_line, "Ada fed 2am", "4 Jan", "Ben down 7pm"])
  shown(notes_of(lines).log().babies[0].feeds[0].at)
}

test "an entry beside a date keeps its list in place even if it isn't read, and a title doesn't" {
  expect feed_below(each("4 Jan Ben woke 1am", "4 Jan Bne woke 1am", "4 Jan Ben 1am")) == "4/1 2:00"
  expect feed_below(
    each("4 Jan Dad's notes", "4 Jan Ada:", "4 Jan week 12", "4 Jan Ada slept well")
  ) == "5/1 2:00"
}

// A sleep that begins a while after the baby's last one. Its lines are pasted in order of `places`.
data Logged {
  baby: log.Baby,
  awake_for: Fives,
  asleep_for: Fives,
  is_range: Bool,
  places: (u8, u8),
}

test "a log with a date on every line reads back as it was slept, in any order" (
  logged: List<Logged>,
  is_in_words: Bool,
  has_half: Bool,
) {
  if logged.is_empty() { return }
  var lines = List<(u8, Text)>(), slept = List.filled(3, List<(Int, Int)>())
  for sleep in logged {
    from = (slept[sleep.baby].last()?.1 else monday * 1440) + 35 * sleep.awake_for
    to = from + 85 * sleep.asleep_for
    slept[sleep.baby].push((from, to))
    (name, start, end) =
      (baby_names[sleep.baby], clock_time(from, has_half), clock_time(to, has_half))
    if sleep.is_range {
      lines.push((sleep.places.0, dated_line(from, is_in_words, "{name} {start}-{end}")))
    } else {
      lines.push((sleep.places.0, dated_line(from, is_in_words, "{start} {name} asleep")))
      lines.push((sleep.places.1, dated_line(to, is_in_words, "{name} woke {end}")))
    }
  }

  pasted = lines.sorted_by(line => line.0).map(line => line.1)
  chart = chart_of(with_names(pasted))
  expect chart.babies.map(baby => pairs(baby.lane.asleep)) == slept
}
