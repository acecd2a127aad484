import ./pieces { pieces_of }

fn number(date: Str) -> Int { Date.parse(date)?.day_number() else panic("that's no date") }

// Reads a heading on Friday 8 January 2027.
fn read(line: Str, after: Str? = none, is_month_first: Bool = false) -> Text {
  (written, _) = date_at_start(pieces_of(line)) else return "not a date"
  calendar = Calendar { today: number("2027-01-08"), is_month_first }
  day = calendar.day_of(written, after.map(date => number(date))) else return "impossible"
  "{date_of(day)}"
}

test "a date can be written in the usual ways" {
  line = each(
    "2027-01-04",
    "4 Jan",
    "Mon 4th of January 2027",
    "Monday, Jan 4, 2027",
    "4/1",
    "4.1.27",
    "2027/1/4",
    "--- Mon ---",
    "# 4 jan: a long day",
  )

  expect read(line) == "2027-01-04"
}

test "a date with no year is recent, and follows the date before it over New Year" {
  expect read("20 Dec") == "2026-12-20" and read("3 Mar") == "2026-03-03"
  expect read("1 Jan", after: "2024-12-31") == "2025-01-01"
  expect read("20 Dec", after: "2025-01-10") == "2024-12-20"
  expect read("Tues", after: "2026-12-31") == "2027-01-05"
}

test "numbers are read in the reader's order, which a number over 12 can settle" {
  expect read("1/4/27", is_month_first: true) == "2027-01-04"
  expect Written.numbers(1, 13, none).shows_month_first() == true
  expect Written.numbers(13, 1, none).shows_month_first() == false
  expect Written.numbers(1, 12, none).shows_month_first() is none
}

test "times and babies' names aren't dates" {
  line = each("May 3-4pm", "June 7pm asleep", "April asleep 7", "4.10 Ada woke", "Ada 4 Jan", "")
  expect read(line) == "not a date"
}

expect read("31 Feb") == "impossible" and read("2027-13-01") == "impossible"
expect date_at_start(pieces_of("Jan 4 Ada 1-2pm")) is some((_, 2))
