import test_tabs { BrowserTab, css, wait }
import ./helpers { open_with }

with test_tabs

// Ben's nap is noted twice, Ada's night crosses midnight, and Cleo's second waking is forgotten.
const one_day = """
  4 Jan 2027
  Ada 09:00-11:00, 15:00-16:00, 20:00-03:00
  Ben 10:00-12:00, 16:00-17:00, 21:00-07:00
  Dad: Ben nap 10:10-12
  Cleo 07:00-11:30, asleep 15:00, 22:00-05:00
  Ada fed 12:00
  """

// The hours from 7 am at which each shape in the strip begins and ends.
fn hours_of(tab: BrowserTab, selector: Str) -> List<(F64, F64)> {
  chart = tab.bounding_box(css("#chart"))
  tab.bounding_boxes(css(selector)).map(box => {
    (half_hours(box.x - chart.x, chart.width), half_hours(box.x + box.width - chart.x, chart.width))
  })
}

fn half_hours(x: F64, day_width: F64) -> F64 { (x / day_width * 48.0).round() / 2.0 }

// The left, top and width of each box in a path.
fn boxes_in(tab: BrowserTab, selector: Str) -> List<List<F64>> {
  path = tab.attribute(css(selector), "d") else ""
  path.split('M').list()[1..].map(box => {
    box.replace("h", " ").replace("v", " ").words().list()[..3].filter_map(it => it.to_float())
  })
}

test "the strip draws each sleep once and unbroken, and hatches what's unknown" {
  tab = open_with(one_day)
  expect hours_of(tab, ".lane-0 .asleep rect") == [(2.0, 4.0), (8.0, 9.0), (13.0, 20.0)]
  expect hours_of(tab, ".lane-1 .asleep rect") == [(3.0, 5.0), (9.0, 10.0), (14.0, 24.0)]
  expect hours_of(tab, ".lane-2 .unknown rect") == [(8.0, 15.0), (22.0, 24.0)]
  expect hours_of(tab, ".lane-3 .asleep rect") == [(3.0, 4.0), (15.0, 20.0)]
  expect hours_of(tab, ".lane-3 .unknown rect") == [(0.0, 3.0), (8.0, 15.0), (20.0, 24.0)]
  expect hours_of(tab, ".lane-0 .feed") == [(5.0, 5.0)]
  expect tab.texts(css(".lane-3 .length")) == ["5h 00m"]
}

test "pointing at the strip says what's there" {
  set_time_limit(120s)
  tab = open_with(one_day)
  hour_width = tab.bounding_box(css("#chart")).width / 24.0
  tab.point_at(css("#chart"), 18.0 * hour_width, 360.0)
  expect tab.texts(css(".readout")) == ["All three asleep for 5h 00m Mon 4 Jan 22:00 to 03:00"]
  tab.point_at(css("#chart"), 10.0 * hour_width, 270.0)
  expect tab.texts(css(".readout")) == ["Cleo unknown for 7h 00m Mon 4 Jan 15:00 to 22:00"]
  tab.point_at(css("#chart"), 6.0 * hour_width, 180.0)
  expect tab.texts(css(".readout")) == ["Ben awake for 4h 00m Mon 4 Jan 12:00 to 16:00"]
  expect hours_of(tab, ".highlight rect") == [(5.0, 9.0)]
}

test "the stack puts each day in a row of its own, and dims those that aren't brushed" {
  tab = open_with(one_day + "\n5 Jan\nall 22:00-01:00")
  tab.click("Stacked days")
  wait(1s)
  track = boxes_in(tab, ".lane-3 .track")[0]
  shared = boxes_in(tab, ".lane-3 .asleep path").map(box => {
    (box[1], half_hours(box[0] - track[0], track[2]), half_hours(box[2], track[2]))
  })

  expect shared == [(46.0, 3.0, 1.0), (46.0, 15.0, 5.0), (86.0, 15.0, 3.0)]
  expect tab.texts(css("text.row")) == ["4 Jan", "5 Jan"]
  tab.type("First night", "1")
  expect boxes_in(tab, ".veil:last-of-type") == [track]
}

test "the keys can read every stretch that a pointer can" {
  set_time_limit(120s)
  tab = open_with(one_day)
  tab.press_in(css("#chart"), "down")
  expect tab.texts(css(".readout")) == ["Ada awake for 4h 00m Mon 4 Jan 16:00 to 20:00"]
  tab.press("right")
  expect tab.texts(css(".readout")) == ["Ada asleep for 7h 00m Mon 4 Jan 20:00 to 03:00"]
  for _ in 0..4 { tab.press("down") }
  tab.press("right")
  expect tab.texts(css(".readout")) == ["All three asleep for 5h 00m Mon 4 Jan 22:00 to 03:00"]
  expect hours_of(tab, ".highlight rect") == [(15.0, 20.0)]
  tab.press("up")
  tab.press("left")
  expect tab.texts(css(".readout")) == ["Cleo unknown for 7h 00m Mon 4 Jan 15:00 to 22:00"]
  tab.press("escape")
  expect tab.count(css(".highlight")) == 0
}

test "the strip follows the stretch that the keys are reading, and stops at the last" {
  set_time_limit(120s)
  tab = open_with("4 Jan 2027\nall 1-2pm\n9 Jan\nall 1-2pm")
  expect not tab.texts(css(".date")).has("Mon 4 Jan")
  tab.press_in(css("#chart"), "down")
  for _ in 0..6 { tab.press("left") }
  expect tab.texts(css(".readout")) == ["Baby 1 unknown for 6h 00m Mon 4 Jan 07:00 to 13:00"]
  expect tab.texts(css(".date"))[0] == "Mon 4 Jan"
}

test "a dream feed is a ring on the strip, and is called one as it's read" {
  tab = open_with(one_day + "\nAda dream feed 22:00\nDad: Ada fed 22:05")
  expect hours_of(tab, ".feed:not(.dream)") == [(5.0, 5.0)]
  expect hours_of(tab, ".lane-0 .feed.dream") == [(15.0, 15.0)]
  expect tab.texts(css(".legend li"))[3..] == ["Feed", "Dream feed"]
  tab.click("Edit your notes")
  tab.click("As read")
  expect tab.texts(css("#as-read li span")).last_items(3) == [
    "Ada fed Mon 4 Jan 12:00",
    "Ada had a dream feed Mon 4 Jan 22:00",
    "Ada fed Mon 4 Jan 22:05",
  ]
}
