import ./chart { Chart }
import ./clock { Days }
import ./note_helpers {
  after_plain_day, chart_of, feed_times, monday, notes_of, on_monday, problems, shown, sleeps,
  with_names,
}
import ./note_parts { DayOfMonth }
import ./pieces { pieces_of }

fn number(date: Str) -> Int { Date.parse(date)?.day_number() else panic("that's no date") }

// Reads a heading on Friday 8 January 2027.
fn read(line: Str, after: Str? = none, is_month_first: Bool = false) -> Text {
  (written, _) = date_at_start(pieces_of(line)) else return "not a date"
  calendar = Calendar { today: number("2027-01-08"), is_month_first }
  day = calendar.day_of(written, after.map(date => number(date))) else return "impossible"
  "{date_of(day)}"
}

test "a date can be written in the usual ways" {
  line = each(
    "2027-01-04",
    "4 Jan",
    "Mon 4th of January 2027",
    "Monday, Jan 4, 2027",
    "4/1",
    "4.1.27",
    "2027/1/4",
    "--- Mon ---",
    "# 4 jan: a long day",
  )

  expect read(line) == "2027-01-04"
}

test "a date with no year is recent, and follows the date before it over New Year" {
  expect read("20 Dec") == "2026-12-20" and read("3 Mar") == "2026-03-03"
  expect read("1 Jan", after: "2024-12-31") == "2025-01-01"
  expect read("20 Dec", after: "2025-01-10") == "2024-12-20"
  expect read("Tues", after: "2026-12-31") == "2027-01-05"
}

test "numbers are read in the reader's order, which a number over 12 can settle" {
  expect read("1/4/27", is_month_first: true) == "2027-01-04"
  expect Written.numbers(1, 13, none).shows_month_first() == true
  expect Written.numbers(13, 1, none).shows_month_first() == false
  expect Written.numbers(1, 12, none).shows_month_first() is none
}

test "times and babies' names aren't dates" {
  line = each("May 3-4pm", "June 7pm asleep", "April asleep 7", "4.10 Ada woke", "Ada 4 Jan", "")
  expect read(line) == "not a date"
}

expect read("31 Feb") == "impossible" and read("2027-13-01") == "impossible"
expect date_at_start(pieces_of("Jan 4 Ada 1-2pm")) is some((_, 2))

expect sleeps(["Ada 1-2pm"]) == ["8/1 13:00 to 8/1 14:00"]

expect sleeps(["Babies: April, May, June", "4 Jan", "May 3-4pm"], baby: 1)
  == ["4/1 15:00 to 4/1 16:00"]

expect sleeps(on_monday(["Weds", "Ada nap 3-4"])) == ["6/1 15:00 to 6/1 16:00"]

test "a date can have a title or an entry beside it" {
  (line, expected) = each(
    ("Tuesday was rough", "5/1"),
    ("Fri: rough day", "8/1"),
    ("Sat Ben up 2am", "9/1"),
    ("1/2 Ben fed 2am", "1/2"),
    ("1/2 - a long day", "1/2"),
  )

  expect sleeps(on_monday([line, "Ada 3-4pm"]), baby: 0) == ["{expected} 15:00 to {expected} 16:00"]
}

// Each is set off from the date before it, or is a heading, or an entry that can be read.
const after_dates: [Str] = [
  "", ": jabs", ", jabs", " - jabs", ". Jabs", " (jabs)", " jabs:", " night", " PM", " morning",
  " night shift", " Dad's notes", " Ada", " Ben's naps:", " Ben up 2am", " 2am Ben fed",
]

test "a weekday or two numbers is any date, if it doesn't run into a remark" (day: DayOfMonth) {
  for after in after_dates {
    for (start, expected) in [("{day}/2", "{day}/2"), ("Thursday", "7/1")] {
      lines = after_plain_day([start + after, "Ada fed 3pm"])
      expect (after, feed_times(lines)) == (after, ["{expected} 15:00"])
    }
  }
}

test "a date that could be either way round is read in the browser's order" {
  (is_month_first, expected) = each((false, "4/1 13:00"), (true, "1/4 13:00"))
  notes = notes_of(["4/1/27", "Ada 1-2pm"], is_month_first: is_month_first)
  expect notes.facts.map(fact => shown(fact.event.start())) == [expected]
}

expect sleeps(["12/1/26", "Ada 1-2pm", "12/13/26"]) == ["1/12 13:00 to 1/12 14:00"]

test "24/7 doesn't turn the dates above it round" {
  lines = after_plain_day(["1/5/27", "all 7pm-7am", "24/7 crying"])
  notes = notes_of(lines, is_month_first: true)
  expect Chart.of(notes.log())?.days == Days { first: monday, last: monday + 1 }
  expect notes.problems.map(problem => problem.line) == [8]
}

test "two numbers settle the order of day and month only if they don't run into a remark" {
  (lines, fed): (List<Str>, Str) = each(
    (["13/1 rough day"], "1/5"),
    (["13/1 nap 1-2pm"], "1/5"),
    (["24/7 crying", "1/13"], "1/5"),
    (["13/1"], "5/1"),
    (["13/1 Ben nap 1-2pm"], "5/1"),
    (["Ben:", "13/1 nap 1-2pm"], "5/1"),
    (["1/20 rough day", "13/1 - rough day"], "5/1"),
  )

  notes = notes_of(with_names(lines + ["5/1/27", "Ada fed 3pm"]), is_month_first: true)
  expect notes.facts.last().map(fact => shown(fact.event.start())) == "{fed} 15:00"
}

test "a date may be two years from the first, on either side, and no more" {
  expect problems(["4 Jan 2027", "4 Jan 2029", "5 Jan 2029", "3 Jan 2025", "2 Jan 2025"])
    == [(3, :far_date), (5, :far_date)]
}

expect problems(["31/12/9999", "Mon", "Mon"]) == [(1, :bad_date)]

test "a slip in one date's month doesn't move the dates below it" {
  lines = ["3 Jan", "Ada nap 1-2", each("4 Mar", "4 Jun"), "5 Jan", "Ada nap 1-2"]
  expect chart_of(lines).days.count() == 3
}
