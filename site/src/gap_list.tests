import test_tabs { css }
import ./helpers { five_nights, open_with }

with test_tabs

test "a forgotten entry is listed, and mending it restores the night" {
  tab = open_with(five_nights)
  expect tab.texts(css("#gaps li p"))
    == ["Cleo fell asleep, but no waking was noted Wed 6 Jan 19:00 to 04:00"]
  tab.click("Mend Cleo's gap from Wed 6 Jan 19:00")
  for key in [",", "u", "p", "3"] { tab.press(key) }
  tab.click("Draw the chart")
  expect tab.is_visible("Nothing seems to be missing from these days.")
  expect tab.texts(css("#night-table tbody strong"))[2] == "8h 00m"
}

test "a gap can be shown in the strip" {
  tab = open_with(five_nights)
  tab.click("Show Cleo's gap from Wed 6 Jan 19:00")
  expect tab.texts(css(".date")) == ["Wed 6 Jan", "Thu 7 Jan"]
  expect tab.count(css(".lane-2 .unknown rect")) == 1
}

test "only the brushed days' gaps are listed" {
  tab = open_with(five_nights)
  expect tab.texts(css("#gaps h2")) == ["Forgotten entries (1)"]
  tab.type("First night", "3")
  expect tab.texts(css("#gaps h2")) == ["Forgotten entries (0)"]
}

test "every baby's gaps are listed in time order, with one that began before the brushed days" {
  tab = open_with("""
    Babies: Ada, Ben, Cleo
    4 Jan 2027
    all 13:00-14:00
    Cleo 15:00-?
    Ada 19:00-?
    Ben 19:00-06:00
    5 Jan 2027
    all 09:00-10:00
    Ben woke 12:00
    """)
  listed: List<Text> = [
    "Cleo fell asleep, but no waking was noted Mon 4 Jan 15:00 to 09:00",
    "Ada fell asleep, but no waking was noted Mon 4 Jan 19:00 to 09:00",
    "Ben woke, but falling asleep wasn't noted Tue 5 Jan 10:00 to 12:00",
  ]
  expect tab.texts(css("#gaps li p")) == listed
  tab.type("First night", "1")
  expect tab.texts(css("#gaps li p")) == listed
}

test "the page owns up to lines that it left out" {
  tab = open_with("4 Jan\nAda 1-2pm\nAda bath 6-6:30")
  expect tab.has_text(css("#unread"), "leaves out 1 line of your notes")
  tab.click("See why")
  expect tab.texts(css("#problems code")) == ["Ada bath 6-6:30"]
}

test "a sleep that was forgotten at night is listed, and leaves the night unsure" {
  tab = open_with("Babies: Ada, Ben, Cleo\nMon 4 Jan 2027\nall 7-11pm\nall 5-7am")
  expect tab.texts(css("#gaps li p")) == ["Ada", "Ben", "Cleo"].map(name => {
    "{name} has no sleep noted for much of the night Mon 4 Jan 23:00 to 05:00"
  })

  expect tab.texts(css("#night-table tbody strong")) == ["at least 4h 00m"]
}
