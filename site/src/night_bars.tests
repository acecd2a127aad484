import test_tabs { BrowserTab, css, open_tab }

with test_tabs

fn brushed(tab: BrowserTab) -> (Text, Text) { (tab.value("First night"), tab.value("Last night")) }

// The middle of a night's bar, among the sample's 112.
fn bar_x(tab: BrowserTab, index: Int) -> F64 {
  16.0 + (tab.bounding_box(css("#nights")).width - 32.0) * (F64(index) + 0.5) / 112.0
}

test "dragging over the bars brushes those nights, in either direction" {
  tab = open_tab("/")
  expect brushed(tab) == ("0", "112") and tab.count(css(".bar.outside")) == 0
  tab.point_at(css("#nights"), bar_x(tab, 20), 50.0)
  tab.pointer_down()
  tab.point_at(css("#nights"), bar_x(tab, 7), 50.0)
  tab.pointer_up()
  tab.point_at(css("#nights"), bar_x(tab, 50), 50.0)
  expect brushed(tab) == ("7", "21") and tab.count(css(".bar.outside")) == 98
}

test "dragging down the stack brushes its rows, and stops at the last" {
  tab = open_tab("/")
  tab.point_at(css("#chart"), 130.0, 70.0)
  tab.pointer_down()
  tab.point_at(css("#chart"), 130.0, 470.0)
  tab.pointer_up()
  expect brushed(tab) == ("7", "112")
  expect tab.attribute("Stacked days", "aria-pressed") == "true"
}

test "a drag that's interrupted leaves the brush as it was" {
  tab = open_tab("/")
  tab.click("First week")
  tab.finger_down(css("#nights"), bar_x(tab, 30), 50.0)
  tab.finger_move(css("#nights"), bar_x(tab, 60), 50.0)
  expect brushed(tab) == ("30", "61")
  tab.cancel_touch()
  expect brushed(tab) == ("0", "7")
}

test "the handles brush from the keyboard, and always hold at least one night" {
  tab = open_tab("/")
  tab.click("Latest week")
  tab.press_in("First night", "left")
  expect tab.count(css(".bar.outside")) == 104
  tab.press_in("First night", "end")
  expect brushed(tab) == ("111", "112") and tab.count(css(".bar.outside")) == 111
}

test "other notes start with nothing brushed" {
  set_time_limit(120s)
  tab = open_tab("/")
  tab.click("First week")
  tab.type("Notes to show", "Sample: A rough patch")
  expect brushed(tab) == ("0", "63")
}
