import ./pieces { pieces_of }

fn read(text: Str) -> When? {
  var at = 0
  take_when(pieces_of(text), edit at)
}

fn time(hours: Int, minutes: Int, style: Style) -> Time {
  Time { minutes: hours * 60 + minutes, style }
}

test "a time can be written in the usual ways" {
  expect read(each("7:30pm", "7.30 PM", "730pm", "7:30 p.m.")) == :at(time(19, 30, :with_half))
  expect read(each("19:30", "1930", "19:30:15")) == :at(time(19, 30, :in_24_hours))
  expect read("07:30") == :at(time(7, 30, :in_24_hours))
  expect read("7ish") == :at(time(7, 0, :bare))
}

test "twelve o'clock is read the right way round" {
  expect read(each("12am", "midnight")) == :at(time(0, 0, :with_half))
  expect read(each("12pm", "noon")) == :at(time(12, 0, :with_half))
  expect read("24:00") == :at(time(0, 0, :in_24_hours))
}

test "a range may have a length, or an end that isn't known" {
  (one, two) = (time(1, 0, :bare), time(14, 0, :with_half))
  expect read(each("1-2pm", "1 – 2pm", "1 to 2pm", "1 till 2pm")) == :between(one, two)
  expect read(each("2pm for 90 min", "2pm 1.5h", "2pm for 1h30", "2pm 1 hr 30m"))
    == :lasting(two, 90)
  expect read("90 min from 2pm") == :lasting(two, 90)
  expect read("2pm-?") == :end_unknown(two) and read("2pm -") == :end_unknown(two)
  expect read("?-2pm") == :start_unknown(two) and read("until 2pm") == :until(two)
}

expect read("90ml") is none and read("4 oz") is none and read("Ada") is none
expect read("2pm - woke") == :at(time(14, 0, :with_half))
expect read("25:00") fails BadTime { text: "25:00" }
expect read("7:5") fails BadTime { .. }
expect read("7-7:60") fails BadTime { .. }
