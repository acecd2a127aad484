import test_tabs { BrowserTab, css, open_tab, wait }

with test_tabs

fn layout(tab: BrowserTab) -> List<Text> { tab.texts(css(".segmented [aria-pressed=true]")) }

fn open_strip() -> BrowserTab {
  tab = open_tab("/")
  tab.set_frame_rate(5)
  tab.click("One strip")
  wait(2s)
  tab
}

// Moves two fingers from one distance apart to another.
fn pinch(tab: BrowserTab, from: F64, to: F64) {
  tab.finger_down(css("#chart"), 400.0 - from / 2.0, 200.0)
  tab.finger_down(css("#chart"), 400.0 + from / 2.0, 200.0, finger: 2)
  tab.finger_move(css("#chart"), 400.0 - to / 2.0, 200.0)
  tab.finger_move(css("#chart"), 400.0 + to / 2.0, 200.0, finger: 2)
  tab.finger_up()
  tab.finger_up(finger: 2)
  wait(2s)
}

test "dragging the strip to the right goes back in time" {
  tab = open_strip()
  expect tab.texts(css(".date")) == ["Sun 27 Dec", "Mon 28 Dec"]
  tab.point_at(css("#chart"), 10.0, 100.0)
  tab.pointer_down()
  tab.point_at(css("#chart"), 600.0, 100.0)
  tab.pointer_up()
  expect tab.texts(css(".date")) == ["Sat 26 Dec", "Sun 27 Dec"]
}

test "a pinch widens the strip and then stacks the days, and a spread opens the row under it" {
  set_time_limit(120s)
  tab = open_strip()
  pinch(tab, 400.0, 200.0)
  expect layout(tab) == ["One strip"] and tab.count(css(".date")) > 2
  pinch(tab, 400.0, 200.0)
  expect layout(tab) == ["Stacked days"] and tab.count(css(".date")) == 0
  expect tab.texts(css("text.row"))[..2] == ["7 Sep", "14 Sep"]

  // The fingers are 154 pixels down 112 rows that take 360, which is the 48th day.
  pinch(tab, 200.0, 250.0)
  expect layout(tab) == ["One strip"] and tab.texts(css(".date"))[0] == "Sat 24 Oct"
}

test "the buttons and the keys zoom too" {
  tab = open_strip()
  tab.click("Zoom out")
  expect layout(tab) == ["One strip"]
  tab.press_in(css("#chart"), "-")
  expect layout(tab) == ["Stacked days"] and tab.is_disabled("Zoom out")
  tab.click("Zoom in")
  expect layout(tab) == ["One strip"]
}

// The test's browser can't hold Ctrl during a turn of the wheel, so a trackpad's pinch isn't tried.
test "the wheel moves the strip sideways, and otherwise scrolls the page" {
  tab = open_strip()
  tab.scroll_by(css("#chart"), -600.0, 0.0)
  expect tab.texts(css(".date")) == ["Sat 26 Dec", "Sun 27 Dec"]
  top = tab.bounding_box(css("#chart")).y
  tab.scroll_by(css("#chart"), 0.0, 100.0)
  expect tab.bounding_box(css("#chart")).y == top - 100.0
}

test "a click on a row opens that day" {
  tab = open_tab("/")
  tab.set_frame_rate(5)
  tab.point_at(css("#chart"), 130.0, 70.0)
  tab.pointer_down()
  tab.pointer_up()
  wait(2s)
  expect tab.texts(css(".date")).has("Mon 14 Sep")
}

test "a change of mind halfway through the fold ends in the last layout chosen" {
  tab = open_tab("/")
  tab.set_frame_rate(10)
  tab.click("One strip")
  wait(400ms)
  tab.click("Stacked days")
  wait(1s)
  expect tab.count(css(".date")) == 0 and tab.count(css("text.row")) == 16
}
