// Dates that can't be read, weekdays, and remarks that start like a date.
import sim
import ./note_helpers {
  after_plain_day, chart_of, feed_times, monday, nights_noted, notes_of, on_monday, problems, shown,
  sleeps, today, with_names,
}
import ./note_parts { DayOfMonth, Pasting }
import ./wording

test "entries under a date that can't be read are left out" {
  expect problems(["Ada 1-2pm", "31 Feb", "Ada 1-2pm", "4 Jan 2027", "5 Jan 2072", "Ada 1-2pm"])
    == [(1, :no_date), (2, :bad_date), (3, :no_date), (5, :far_date), (6, :no_date)]
}

test "a day whose date can't be read isn't drawn on the day before" {
  date = each("05-01-2027", "Dad's notes 5 Jan", "5 Janaury")
  notes = notes_of(on_monday(["Ada nap 1-2", date, "Ada nap 3-4"]))
  expect notes.facts.size == 1 and notes.problems.map(problem => problem.line) == [4, 5]
}

const date_styles: [Str] = [
  "# Jan", "Jan #th", "#/1/27", "#-01-2027", "#-1-27", "#-Jan", "#-Jan-2027", "#th", "# Janaury",
  "Day #", "Tusday # Jan",
]

const date_labels: [Str] = ["", "Date: ", "Dad's notes ", "Mum: ", "Night of ", "Week 3 - "]

const not_dates: [Str] = [
  "temp 38.5", "bath 6pm", "gave 1/2 dose", "2nd tooth!", "jabs on Friday", "Ben's jabs 12 Jan",
]

test "an entry under any way of writing a date is on that date, or is listed" (day: DayOfMonth) {
  written = sim.one_of(date_styles).replace("#", "{day}")
  lines = on_monday([
    "Ada fed 9am",
    sim.one_of(not_dates),
    "Ada fed 1pm",
    sim.one_of(date_labels) + written,
    "Ada fed 3pm",
  ])
  notes = notes_of(lines)
  is_listed = notes.problems.any(problem => problem.line == 7)
  expect notes.facts[1..].map(fact => shown(fact.event.start())).join(", ")
    == if is_listed { "4/1 13:00" } else { "4/1 13:00, {day}/1 15:00" }
}

expect notes_of(on_monday(["Day 42", "Ada fed 1pm"])).facts.size == 1

// The numbers of the lines that have entries, and of those under "Not read".
fn read_and_listed(lines: [Str]) -> (List<Int>, List<Int>) {
  notes = notes_of(with_names(lines))
  (Set.of(notes.facts.map(fact => fact.line)).keys(), notes.problems.map(problem => problem.line))
}

test "yesterday and today aren't drawn as one day" {
  expect read_and_listed(["Yesterday", "all 7pm-6am", "Today", "all nap 1-2pm"])
    == ([], [2, 3, 4, 5])
}

test "today can open the notes, and the day before can open a parent's" {
  expect read_and_listed(["Today", "all nap 1-2pm"]) == ([3], [])
  expect read_and_listed([
    "Mon", "all 7pm-6am", "Tue", "all 7pm-6am", "Dad's notes", "Mon", "Ben up 1-1:30am",
  ]) == ([3, 5, 8], [])
}

// What may be above a line, and whether it has an entry.
const lines_above: [(Str, Bool)] = [
  ("", false),
  ("Mon 4 Jan", false),
  ("Ada fed 9am", true),
  ("Mon 4 Jan\nall 7pm-6am\nTue 5 Jan", true),
  ("Mon 4 Jan\nAda fed 25:00", true),
  ("Yesterday\nall 7pm-6am", true),
]

test "yesterday, or today below an entry, holds back its entries down to the next date" {
  (text, has_entry) = each(lines_above)
  for word in ["Yesterday", "today", "TODAY"] {
    for style in ["?", "?:", " ? : ", "-- ? --", "? (teething)"] {
      written = style.replace("?", word)
      lines = [text, written, "Ben nap 1-2pm"]
      notes = notes_of(with_names(lines))
      is_held = has_entry or word == "Yesterday"
      expect notes.problems.any(problem => problem.text == written) == is_held
      expect notes.problems.any(problem => problem.text == "Ben nap 1-2pm") == is_held
      expect notes_of(lines + ["Thu 7 Jan", "Cleo fed 3pm"]).facts.last()?.event.start()
        == (monday + 3) * 1440 + 15 * 60
    }
  }
}

test "weekdays that are newest first aren't drawn six days apart" {
  expect read_and_listed(["Wed", "all 7pm-6am", "Tue", "all 7pm-3am", "Mon", "all 7pm-1am"])
    == ([3], [4, 5, 6, 7])
}

type DaysBetween = Int where 0 <= it <= 5

type Skips = List<DaysBetween> where it.size <= 20

test "an entry under a weekday is on its own date, or is listed if the days go backward" (
  first: DayOfMonth,
  skips: Skips,
  is_newest_first: Bool,
  is_beside: Bool,
) {
  var days: List<Int> = [monday + first]
  for skip in skips {
    days.push(days[days.size - 1] + if is_newest_first { -(skip % 2) } else { skip })
  }

  text = List.filled_by(days.size, i => {
    date = if i == 0 { "{dates.date_of(days[i])}" } else { wording.full_date(days[i])[..3] }
    "{date}{if is_beside { " " } else { ":\n" }}Ada fed 3pm"
  })

  notes = notes_of(text)
  kept = days.filter(day => day >= days[0])
  expect notes.facts.map(fact => fact.event.start() / 1440) == kept
  expect notes.problems.count(problem => problem.text.ends_with("3pm")) == days.size - kept.size
}

test "a weekday goes back from a date that wasn't read, and a full date may go back" {
  expect problems(["4 Jan 2027", "5 Jan 2072", "Mon"]) == [(2, :far_date), (3, :backward_date)]
  expect problems(["Wed", "Tuesday was rough", "Mon"]) == [(2, :unclear_date), (3, :backward_date)]
  expect problems(["Wed", "Tue 5 Jan", "Ada 1-2pm", "Mon 4 Jan", "Ada 1-2pm"]).is_empty()
  expect sleeps(["Mon 4 Jan", "Sat", "Ada 1-2pm"]) == ["9/1 13:00 to 9/1 14:00"]
}

test "the second parent's notes go back to the days that the first's began on" {
  lines: List<Str> = each(
    ["Mon", "Ada nap 1-2", "Tue", "Dad's notes", "Mon", "Ada nap 1-2"],
    ["1 Jun", "Ada nap 1-2", "1 Oct", "5 Jan", "1 Jun", "Ada nap 1-2"],
  )

  expect sleeps(lines).size == 1
}

type DaysNoted = Int where 1 <= it <= 350

test "both parents' notes of the same days land on the same days, however they're dated" (
  days: DaysNoted,
  has_only_weekdays: Bool,
  pasting: Pasting,
  is_mum_named: Bool,
) {
  // Weekdays by themselves can't say that the days have started again.
  if has_only_weekdays and pasting == :one_after_the_other { return }
  (count, step) = if has_only_weekdays { (1 + days % 20, 1) } else { (days, 5) }
  var mums = "", dads = ""
  for back in 0..count by step {
    written = wording.full_date(today - count + back + 1)
    day = "{if has_only_weekdays { written[..3] } else { written[4..] }}\nAda nap 1-2\n"
    is_named = is_mum_named and (back == 0 or pasting == :date_by_date)
    mums.add("{if is_named { "Mum's notes\n" } else { "" }}{day}")
    if pasting == :date_by_date { mums.add("Dad's notes\n{day}") } else { dads.add(day) }
  }

  naps = chart_of([
    mums,
    if pasting == :under_headings { "Dad's notes" } else { "" },
    dads,
  ]).babies[0].lane.asleep.spans
  expect naps.size == count.ceil_div(step)
  expect every i in 1..naps.size { naps[i].from - naps[i - 1].from == step * 1440 }
}

test "a parent who takes over the notes carries on from the last day" {
  week = ["Mon", "Tue", "Wed", "Thu", "Fri", "Sat", "Sun"].map(day => "{day}\nAda nap 1-2")
  lines = week + week[..3] + ["Dad's notes"] + week[3..]
  expect sleeps(lines).size == 14
}

test "a remark that starts like a date doesn't move the entries below it" {
  remark = each("Sat with Ada for ages", "1/2 bottle left")
  notes = notes_of(on_monday([remark, "Ada 7pm-6am"]))
  expect notes.facts.map(fact => shown(fact.event.start())) == ["4/1 19:00"]
}

const starting_like_dates: [Str] = [
  "Sat with Ben for an hour", "sat up with Cleo", "Sat in the garden", "Sat down with a tea",
  "Sun in their eyes", "1/2 bottle left", "3/4 of a feed", "1/2 an hour of quiet", "1/2 oz more",
  "Monday was better", "Thursday is jabs", "Sun will help",
]

test "an entry under a remark is on its own date, or is listed" (day: DayOfMonth) {
  date = monday + day - 4
  for remark in starting_like_dates {
    // The day's own name, or the next day's, may well be its heading.
    named = dates.weekday_names[dates.date_of(date + 1).weekday() - 1]
    if remark.words().list()[1] is "was" | "is" | "will"
        and named.starts_with(remark.first_bytes(3)) {
      continue
    }

    notes = notes_of(["Babies: Ada, Ben, Cleo", "{day} Jan 2027", remark, "Ada fed 3pm"])
    is_listed = notes.problems.any(problem => problem.line == 4)
    expect is_listed or notes.facts.map(fact => fact.event.start()) == [date * 1440 + 15 * 60]
  }
}

expect problems(on_monday([each("Fri rough day", "1/2 a long day")])) == [(3, :unclear_date)]

test "a remark that starts like a date doesn't move the nights below it" {
  remark =
    each("Sat outside for a bit", "Friday jabs booked", "2/3 slept well", "2/3 asleep by 8pm")
  lines = on_monday(["all up 7am", remark, "all 7pm-7am", "Tue", "all 7pm-7am"])
  notes = notes_of(lines, is_month_first: each(false, true))
  expect notes.problems.map(problem => problem.line) == [4, 5]
  expect notes.facts[3..].map(fact => shown(fact.event.start())) == List.filled(3, "5/1 19:00")
}

test "the next day can run into its title, and any day can have one that's set off" {
  (line, date): (Str, Str) = each(
    ("Tue jabs day", "5/1"),
    ("Fri night", "8/1"),
    ("Fri - at the coast", "8/1"),
    ("Fri 8 Jan jabs", "8/1"),
  )

  notes = notes_of(after_plain_day([line, "Ada fed 3pm"]))
  expect notes.problems.is_empty()
  expect notes.facts.last().map(fact => shown(fact.event.start())) == "{date} 15:00"
}

// What may run on from a weekday or a fraction. The last five are entries that can't be read.
const running_on: [Str] = [
  "outside for a bit", "jabs booked", "slept well", "crying", "down", "all day", "was better",
  "Grandma visiting", "& watched them", "week 12", "asleep by 8pm", "Bne up 2am", "Ada woke",
  "Ada 1pm-12pm", "Ada nap 1-2pm, didn't sleep",
]

type Weekday = Int where 0 <= it < 7

type Share = Int where 1 <= it <= 31

test "a remark that starts like a date moves no entry, unless it names that day or the next" (
  day: DayOfMonth,
  weekday: Weekday,
  share: (Share, Share),
  is_month_first: Bool,
) {
  remark = sim.one_of(running_on)
  (date, name) = (monday + day - 4, dates.weekday_names[weekday])
  (above, next) = if is_month_first {
    ("1/{day}/27", "1/{day + 1}/27")
  } else {
    ("{day}/1/27", "{day + 1}/1/27")
  }

  (named_day, named_month) = if is_month_first { (share.1, share.0) } else { share }
  for (start, days_on) in [
    ("{name}", (weekday - (day - 4)).floor_mod(7)),
    ("{share.0}/{share.1}", if named_month == 1 { named_day - day } else { -1 }),
  ] {
    for below in [next, wording.full_date(date + 1)[..3]] {
      line = "{start} {remark}"
      lines = ["Babies: Ada, Ben, Cleo", "{above}", "Ada fed 1pm", line, "Ada fed 2pm", below]
      notes = notes_of(lines + ["Ada fed 3pm"], is_month_first: is_month_first)
      days = notes.facts.map(fact => fact.event.start() / 1440 - date)
      if 0 <= days_on <= 1 {
        expect (line, days) == (line, [0, days_on, 1])
      } else {
        expect (line, days) == (line, [0, 1])
        expect notes.problems.map(problem => problem.line) == [4, 5]
      }
    }
  }
}

test "a weekday can have a heading of verbs, where two numbers are counting" {
  expect feed_times(after_plain_day(["Fri feeds", "Ada 3pm"])) == ["8/1 15:00"]
  line = each("2/3 feeds", "2/3 naps today", "8/10 day", "2/3 babies")
  expect problems(after_plain_day([line, "Ada fed 3pm"])) == [(6, :unclear_date), (7, :no_date)]
}

test "a date that runs into a remark can open the notes, or a parent's" {
  (lines, fed): (List<Str>, Str) = each(
    (["Sleep log 2027", "Wed rough day"], "6/1"),
    (["6/1 rough day"], "6/1"),
    (["Mon", "Ben fed 1pm", "Thu", "Dad's notes", "Mon rough day"], "4/1"),
    (["4/1", "Ben fed 1pm", "Dad:", "7/1 rough day"], "7/1"),
  )

  notes = notes_of(with_names(lines + ["Ada fed 3pm"]))
  expect notes.facts.last().map(fact => shown(fact.event.start())) == "{fed} 15:00"
}

test "a remark that starts like a date doesn't date notes that have none" {
  notes = notes_of(["Ada fed 1pm", "Sat outside for a bit", "Ada fed 3pm"])
  expect notes.facts.map(fact => shown(fact.event.start())) == ["8/1 13:00"]
  expect notes.problems.map(problem => problem.line) == [2, 3]
}

test "a remark doesn't hide that the weekdays around it go backward" {
  expect read_and_listed(["Wed", "Ada fed 1pm", "Sat outside", "Tue", "Ada fed 1pm"]).0 == [3]
  expect read_and_listed(["Wed good", "Ada fed 1pm", "Tue bad", "Mon", "Ada fed 1pm"]).0 == [3]
}

test "a weekday that runs into a denied sleep is only a date if it's the next day" {
  next = after_plain_day(["Tue all nap 1-2pm (didn't sleep)", "all 7pm-7am"])
  expect problems(next) == [(6, :denied)]
  expect Misread.denied.explanation() == "It says that the sleep didn't happen."
  expect nights_noted(next).map(night => (wording.full_date(night.day), night.minutes()))
    == [("Mon 4 Jan", 720), ("Tue 5 Jan", 720)]

  later = after_plain_day(["Fri all nap 1-2pm (didn't sleep)", "all 7pm-7am"])
  expect problems(later) == [(6, :unclear_date), (7, :no_date)]
  expect nights_noted(later).map(night => night.day) == [monday]
}

test "after a day that's left out, weekdays with titles are listed until one is set off" {
  lines = after_plain_day([
    "Wed rough one", "all 7pm-7am", "Thu better", "all 7pm-7am", "Fri - fine", "all 7pm-7am",
  ])

  expect problems(lines) == [(6, :unclear_date), (7, :no_date), (8, :unclear_date), (9, :no_date)]
  expect nights_noted(lines).filter(night => night.minutes() == 720).map(night => night.day)
    == [monday, monday + 4]
}
