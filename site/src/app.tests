import test_tabs { css, open_tab }
import ./helpers { five_nights, open_with, open_with_lines }
import ./note_helpers { on_monday }
import ./note_parts { readme_example }

with test_tabs

test "the page opens on a sample, with a lane for each baby and one for all three" {
  tab = open_tab("/")
  expect tab.texts(css(".lane .name")) == ["Ada", "Ben", "Cleo", "All three"]
  tab.type("Notes to show", "Sample: One night owl")
  expect tab.texts(css(".lane .name")) == ["Ivy", "Leo", "Milo", "All three"]
}

test "the first sample's figures" {
  tab = open_tab("/")
  expect tab.texts(css("header option:checked")) == ["Sample: Finding a rhythm"]
  expect tab.texts(css("aside dd.figure")) == ["2h 39m", "8h 22m", "42%", "2.9 rounds a night"]
  expect tab.has_text(css("#followed"), ": 622 of 1,647.")
  expect tab.is_visible("Forgotten entries (18)")
}

test "README.md's example gives the lanes and the figures that it says" {
  tab = open_with_lines(on_monday(readme_example))
  expect tab.texts(css(".lane .name")) == ["Ada", "Ben", "Cleo", "All three"]
  expect tab.texts(css("h1")) == ["It's too early to tell."] and tab.count(css("#unread")) == 0
  night = tab.texts(css("#night-table tbody td"))
  expect night[1..3] == ["4h 05m", "19:45–23:50"] and night.last() == "3 feeds in 3 rounds"
  expect tab.texts(css("#in-step .figure")) == ["84%"]
    and tab.has_text(css("#followed"), ": 1 of 3.")
  expect tab.texts(css("#pairs small")).last() == "1 of 1"
  expect tab.has_text(css("#day-table tbody"), "Unknown")
}

test "the page fits a phone" {
  tab = open_tab("/")
  tab.resize(360, 740)
  expect not tab.overflows_horizontally(css("html"))
  tab.click("Paste your notes")
  expect not tab.overflows_horizontally(css("dialog"))
}

test "clicking and typing at random breaks nothing" {
  set_time_limit(180s)
  tab = open_with(five_nights)
  tab.set_frame_rate(5)
  tab.run_random_steps(60)
}
