import test_tabs { css, open_tab, wait }
import ./helpers { five_nights, open_with }

with test_tabs

test "each night has its longest shared sleep, in the table and in the bars" {
  tab = open_with(five_nights)
  expect tab.texts(css("#night-table tbody tr")) == [
    "Fri 8 Jan 10h 00m 19:00–05:00 11h 00m – none",
    "Thu 7 Jan 8h 00m 19:00–03:00 11h 30m – none",
    "Wed 6 Jan at least 3h 00m 04:00–07:00 3h 00m 9h 00m none",
    "Tue 5 Jan 4h 00m 19:00–23:00 10h 00m – none",
    "Mon 4 Jan 3h 00m 23:00–02:00 8h 30m – none",
  ]

  // The scale's 10 hours are 104 pixels.
  expect tab.texts(css("#nights .scale")) == ["5h", "10h"]
  expect tab.bounding_boxes(css(".slept")).map(box => (box.height / 10.4).round())
    == [3.0, 4.0, 3.0, 8.0, 10.0]
  expect tab.bounding_box(css(".cap")).x == tab.bounding_boxes(css(".slept"))[2].x
  tab.hover(css(".cap"))
  expect tab.texts(css("#night-readout")) == ["Wed 6 Jan: at least 3h 00m"]
}

test "the table follows the brush, sorts by length, and opens a night in the strip" {
  tab = open_with(five_nights)
  tab.type("First night", "1")
  tab.click("Longest")
  expect tab.texts(css("#night-table tbody button"))
    == ["Wed 6 Jan", "Tue 5 Jan", "Thu 7 Jan", "Fri 8 Jan"]
  tab.click(css("#night-table button", text: "Tue 5 Jan"))
  wait(1s)
  expect tab.texts(css(".date")) == ["Tue 5 Jan", "Wed 6 Jan"]
}

test "a night with no shared sleep isn't one with no notes, and the last night may be unsure" {
  tab = open_with("""
    4 Jan 2027
    Ada 19:00-01:00, up 01:00-07:00
    Ben 14:00-19:00, 01:00-08:00
    Ben up 19:00-01:00
    5 Jan 2027
    Ada 07:00-08:00
    6 Jan 2027
    all 19:00-23:30, 00:00-02:00
    all asleep 02:30
    """)
  expect tab.texts(css("#night-table tbody strong")) == ["at least 4h 30m", "unknown", "none"]
}

test "a night with a waking that wasn't read says so, and counts toward no figure of the nights" {
  tab = open_with("""
    Babies: Ada, Ben, Cleo
    Mon 4 Jan 2027
    all 7pm-6am
    Ada up 2-2:30am and woke Ben
    Tue 5 Jan
    all 7pm-3am
    all 3:30-7am
    """)
  expect tab.texts(css("#night-table tbody tr")) == [
    "Tue 5 Jan 8h 00m 19:00–03:00 11h 30m –",
    "Mon 4 Jan 11h 00m a waking wasn't read 19:00–06:00 11h 00m 1h 00m",
  ]

  expect tab.texts(css("#typical dd")) == ["8h 00m", "Median of 1 night, leaving out 1 unsure"]
  expect tab.texts(css("#best dd")) == ["8h 00m", "Tue 5 Jan"]

  // The scale still has room for the night in doubt. Only its bar is hatched.
  expect tab.texts(css("#nights .scale")) == ["6h", "12h"]
  expect tab.bounding_box(css(".doubted .slept")).x == tab.bounding_boxes(css(".slept"))[0].x
  tab.hover(css(".doubted .slept"))
  expect tab.texts(css("#night-readout")) == ["Mon 4 Jan: 11h 00m (a waking wasn't read)"]
}

test "the table begins with the newest night, and all of a night fits the screen" {
  set_time_limit(120s)
  tab = open_tab("/")
  for width in [390, 800, 1000, 1280] {
    tab.resize(width, 800)
    expect tab.texts(css("#night-table tbody td"))[..6]
      == ["Sun 27 Dec", "4h 03m", "23:24–03:27", "9h 45m", "51m", "1 feed in 1 round"]
    expect not tab.overflows_horizontally(css("#night-table .scrolling"))
    for box in tab.bounding_boxes(css("#night-table tbody td")) {
      expect box.width > 0.0 and box.x + box.width <= F64(width)
    }
  }
}
