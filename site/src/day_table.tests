import test_tabs { BrowserTab, css }
import ./helpers { brush_nights, open_with, open_with_lines }
import ./note_helpers { after_plain_day }

with test_tabs

fn rows(tab: BrowserTab) -> List<Text> { tab.texts(css("#day-table tbody tr")) }

fn for_all(figures: Str) -> List<Text> { ["Ada {figures}", "Ben {figures}", "Cleo {figures}"] }

fn day_count(tab: BrowserTab) -> Text { tab.texts(css("#day-count")).join(" ") }

fn least(tab: BrowserTab) -> List<Text> { tab.texts(css("#least")) }

const plain_row = "14h 00m 12h 00m 10h 00m"

test "the table has a row for each baby, in the order of the lanes" {
  tab = open_with_lines(["Babies: Cleo, Ada, Ben"] + after_plain_day(["Ada up 1-1:10am"])[1..])
  expect tab.texts(css("#day-table h2")) == ["Each baby's day"]
  expect tab.texts(css("#day-table th")) == ["Baby", "Asleep", "At night", "Awake"]
  expect rows(tab) == ["Cleo {plain_row}", "Ada 13h 50m 11h 50m 10h 10m", "Ben {plain_row}"]
  expect day_count(tab) == "Average of 1 day"
}

test "a line names the baby who sleeps least, if there is one" {
  (lines, line): (Str, List<Text>) = each(
    ("", []),
    ("Ben up 1-2am\nDad: Cleo nap 12:10-2:20pm", ["Ben sleeps least, by 1h 00m a day."]),
    ("Ben up 1-1:30am", ["Ben sleeps least, by 30m a day."]),
  )
  expect least(open_with_lines(after_plain_day([lines]))) == line
}

test "the table follows the choice for feeds" {
  tab = open_with_lines(after_plain_day(["Ada fed 11pm, 3am", "Ben dream feed 10:30pm"]))
  expect rows(tab) == ["Ada 13h 00m 11h 00m 11h 00m", "Ben {plain_row}", "Cleo {plain_row}"]
  tab.type("A feed wakes them for", "60 minutes")
  expect rows(tab) == ["Ada 12h 00m 10h 00m 12h 00m", "Ben {plain_row}", "Cleo {plain_row}"]
  expect least(tab) == ["Ada sleeps least, by 2h 00m a day."]
  tab.type("A feed wakes them for", "Feeds don't wake them")
  expect rows(tab) == for_all(plain_row) and least(tab) == []
}

test "the table follows the brush, and a sleep over 7 am counts in both its days" {
  tab = open_with("""
    Babies: Ada, Ben, Cleo
    Mon 4 Jan 2027
    all up 7am
    all nap 12-2pm
    all 6:30pm-7:30am
    Tue 5 Jan
    all nap 12-1:30pm
    all 7pm-7am
    """)
  expect rows(tab) == for_all("14h 15m 12h 00m 9h 45m") and day_count(tab) == "Average of 2 days"
  brush_nights(tab, 0, 0)
  expect rows(tab) == for_all("14h 30m 12h 00m 9h 30m") and day_count(tab) == "Average of 1 day"
  brush_nights(tab, 1, 1)
  expect rows(tab) == for_all(plain_row)
  expect tab.has_text(css("#day-table hgroup"), "Tue 5 Jan.")
}

test "the table says how many days it left out, and has no figures if that's all of them" {
  tab = open_with_lines(after_plain_day([
    "Tue 5 Jan",
    "all nap 12-3pm",
    "Ada and Cleo 7pm-7am",
    "Ben 7pm-?",
  ]))
  expect rows(tab) == for_all(plain_row) and least(tab) == []
  expect day_count(tab) == "Average of 1 day, leaving out 1 with unknown time"
  brush_nights(tab, 1, 1)
  expect rows(tab) == for_all("Unknown Unknown Unknown") and least(tab) == []
  expect day_count(tab) == "An average needs a day with no unknown time for any baby."
}

test "all of the table fits a phone, however long a name is" {
  set_time_limit(120s)
  name = each("Ada", "Maximilianaconstantinopolina")
  lines = after_plain_day(["Tue 5 Jan", "all nap 12-2pm", "all 7pm-7am", "Ada up 1-1:03am"])
  renamed = lines.map(line => line.replace("Ada", name))
  tab = open_with_lines(renamed)
  for width in [390, 360] {
    tab.resize(width, 800)
    expect rows(tab)[0] == "{name} 13h 59m 11h 59m 10h 01m"
      and day_count(tab) == "Average of 2 days"
    expect not tab.overflows_horizontally(css("html"))
    expect not tab.overflows_horizontally(css("#day-table div:has(> table)"))
    panel = tab.bounding_box(css("#day-table"))
    for box in tab.bounding_boxes(css("#day-table th, #day-table td")) {
      expect box.width > 0.0 and box.x + box.width <= panel.x + panel.width
    }
  }
}

test "remarks and rough amounts leave each baby's day as it was" {
  tab = open_with_lines(after_plain_day([
    "Mum's exhausted",
    "Dad: Ada nap 9-9:10am",
    "Ada up 2-3am",
    "Ben fed 11pm 3-4oz, drank it all, up 4-4:10am",
    "Cleo fed 2am - 120",
  ]))

  expect rows(tab) == [
    "Ada 13h 10m 11h 00m 10h 50m",
    "Ben 13h 20m 11h 20m 10h 40m",
    "Cleo 13h 30m 11h 30m 10h 30m",
  ]
  expect day_count(tab) == "Average of 1 day"
}
