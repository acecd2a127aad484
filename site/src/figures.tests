import test_tabs { BrowserTab, css }
import ./helpers { brush_nights, five_nights, open_with, open_with_lines }
import ./note_helpers { on_monday }
import ./note_parts { three_feeds }

with test_tabs

fn figure(tab: BrowserTab, id: Str) -> List<Text> { tab.texts(css("#{id} dd")) }

test "the figures for all five nights" {
  tab = open_with(five_nights)
  expect tab.texts(css("aside hgroup")) == ["4 Jan – 8 Jan All 5 nights"]

  // The sure nights are 3, 4, 8 and 10 hours.
  expect figure(tab, "typical") == ["6h 00m", "Median of 4 nights, leaving out 1 unsure"]
  expect figure(tab, "best") == ["10h 00m", "Fri 8 Jan"]

  // 9.5, 11, 4, 12.5 and 12 hours are shared, and 1h 50m of other known time has someone asleep.
  expect figure(tab, "in-step") == ["96%", "of sleep is shared"]
  expect tab.texts(css("#pairs .who")) == [
    "Ada, then Ben", "Ada, then Cleo", "Ben, then Ada", "Ben, then Cleo", "Cleo, then Ada",
    "Cleo, then Ben",
  ]

  expect tab.texts(css("#pairs small"))
    == ["1 of 1", "0 of 1", "0 of 1", "1 of 1", "0 of 1", "1 of 1"]
  expect tab.texts(css("#followed .figure")) == ["75%"]
    and tab.has_text(css("#followed"), ": 3 of 4.")
}

test "the figures follow the brush" {
  tab = open_with(five_nights)
  brush_nights(tab, 0, 1)
  expect tab.texts(css("aside hgroup")) == ["4 Jan – 5 Jan 2 nights"]
  expect tab.has_text(css("#typical dt"), "a typical night of 4 Jan – 5 Jan")
  expect figure(tab, "typical") == ["3h 30m", "Median of 2 nights"]
  expect figure(tab, "best") == ["4h 00m", "Tue 5 Jan"]
  expect figure(tab, "in-step")[0] == "94%"
  expect tab.has_text(css("#followed"), ": 2 of 2.")
  expect tab.texts(css("#pairs small"))
    == ["1 of 1", "0 of 1", "0 of 0", "1 of 1", "0 of 0", "0 of 0"]

  brush_nights(tab, 2, 2)
  expect figure(tab, "typical")[0] == "Unknown" and figure(tab, "best")[0] == "at least 3h 00m"
  expect tab.count(css("#followed .figure")) == 0
}

test "what counts as soon can be changed" {
  tab = open_with(five_nights)
  expect tab.value(css("aside select")) == "15"
  tab.type(css("aside select"), "5 minutes")
  expect tab.has_text(css("#followed"), ": 1 of 4.")
  expect tab.texts(css("#pairs .share")) == ["0%", "0%", "0%", "0%", "0%", "100%"]
  tab.type(css("aside select"), "30 minutes")
  expect tab.texts(css("#pairs .share")) == ["100%", "100%", "0%", "100%", "0%", "100%"]
  full = tab.bounding_boxes(css(".meter"))[0].width
  expect tab.bounding_boxes(css("#pairs li:first-child .meter span")).map(box => box.width)
    == [full]
}

test "the headline compares the first nights with the last" {
  tab = open_with(five_nights)
  expect tab.texts(css("h1")) == ["Yes, it's getting better."]

  // They go from 94% in step to 98%, which is too small a change to call.
  expect tab.has_text(
    css(".answer"),
    "In the latest nights (7 Jan – 8 Jan), the longest that all three sleep at once is typically "
      + "9h 00m, up from 3h 30m in the first (4 Jan – 5 Jan). "
      + "Their rhythms are about as close as they were.",
  )
  expect tab.texts(css("#typical dt"))
    == ["Longest shared sleep on a typical night of 4 Jan – 8 Jan"]
  expect not tab.is_visible("Made-up sample")
  tab.type("Notes to show", "Sample: A rough patch")
  expect tab.texts(css("h1")) == ["It's harder than it was."] and tab.is_visible("Made-up sample")
  expect tab.has_text(css(".answer"), "drifting apart")
}

test "notes with one baby's feed and nothing else claim nothing" {
  tab = open_with("Ada fed 2pm")
  expect tab.texts(css("h1")) == ["It's too early to tell."]
  expect tab.texts(css("dd.figure")) == ["Unknown", "–", "–", "Unknown"]
}

// The table's longest shared sleep, when that was, and how much there was in all.
fn only_night(tab: BrowserTab) -> List<Text> { tab.texts(css("#night-table tbody td"))[1..4] }

test "how long a feed wakes them can be chosen, and is kept over a reload" {
  set_time_limit(120s)
  tab = open_with_lines(on_monday(three_feeds))
  choice = "A feed wakes them for"
  expect tab.value(choice) == "half_hour"
  expect only_night(tab) == ["4h 00m", "19:00–23:00", "9h 50m"]
  expect tab.texts(css("#pairs small"))[0] == "1 of 1"
  tab.type(choice, "60 minutes")
  expect only_night(tab) == ["4h 00m", "19:00–23:00", "9h 40m"]
  tab.reload()
  expect tab.value(choice) == "whole_hour" and only_night(tab)[2] == "9h 40m"
  tab.type(choice, "Feeds don't wake them")
  tab.reload()
  expect only_night(tab) == ["11h 00m", "19:00–06:00", "11h 00m"]
}

test "the table has each night's feeds, and the figures the average rounds of the sure nights" {
  tab = open_with("""
    Babies: Ada, Ben, Cleo
    Mon 4 Jan 2027
    all 7pm-6am
    Ada fed 10pm
    Ben fed 10:45pm
    Cleo fed 11:31pm
    all fed 6am
    Tue 5 Jan
    all 7pm-6am
    all fed 2am
    Wed 6 Jan
    all 7pm-6am
    Thu 7 Jan
    all 7pm-?
    Ada fed 11pm, 3am
    """)
  expect tab.texts(css("#night-table tbody td:nth-child(6)"))
    == ["2 feeds in 2 rounds", "none", "3 feeds in 1 round", "3 feeds in 2 rounds"]
  expect figure(tab, "rounds") == ["1.0 rounds a night", "Average of 3 nights, from 10 pm to 6 am"]
  brush_nights(tab, 0, 1)
  expect figure(tab, "rounds")[0] == "1.5 rounds a night"
  brush_nights(tab, 2, 2)
  expect figure(tab, "rounds")[0] == "0.0 rounds a night"
  brush_nights(tab, 3, 3)
  expect figure(tab, "rounds")[0] == "Unknown"
}

test "the table and the figures say nothing of feeds if the notes have none" {
  (notes, has_feed) = each(("all 7pm-6am", false), ("all 7pm-6am\nall fed 6am", true))
  tab = open_with(notes)
  for part in ["#night-table", "aside"] {
    text = tab.texts(css(part)).join(" ").lower_ascii()
    expect (text.contains("feed") or text.contains("round")) == has_feed
  }
}
