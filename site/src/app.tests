import test_tabs { css, open_tab }
import ./helpers { five_nights, open_with }

with test_tabs

test "the page opens on a sample, with a lane for each baby and one for all three" {
  tab = open_tab("/")
  expect tab.texts(css(".lane .name")) == ["Ada", "Ben", "Cleo", "All three"]
  tab.type("Notes to show", "Sample: One night owl")
  expect tab.texts(css(".lane .name")) == ["Ivy", "Leo", "Milo", "All three"]
}

test "the first sample's figures" {
  tab = open_tab("/")
  expect tab.texts(css("header option:checked")) == ["Sample: Finding a rhythm"]
  expect tab.texts(css("aside dd.figure")) == ["2h 39m", "8h 22m", "42%", "2.9 rounds a night"]
  expect tab.has_text(css("#followed"), ": 622 of 1,647.")
  expect tab.is_visible("Forgotten entries (18)")
}

test "the page fits a phone" {
  tab = open_tab("/")
  tab.resize(360, 740)
  expect not tab.overflows_horizontally(css("html"))
  tab.click("Paste your notes")
  expect not tab.overflows_horizontally(css("dialog"))
}

test "clicking and typing at random breaks nothing" {
  set_time_limit(180s)
  tab = open_with(five_nights)
  tab.set_frame_rate(5)
  tab.run_random_steps(60)
}
