import test_tabs { BrowserTab, css, open_blank_tab, open_tab, wait }
import ./helpers { open_with, paste_in }

with test_tabs

const one_night = "4 Jan\nZoë 7pm-6am\nYan 8pm-5am\nXia 9pm-4am"

fn names(tab: BrowserTab) -> List<Text> { tab.texts(css(".lane .name"))[..3] }

test "pasted notes are drawn, and are still there after a reload or a look at a sample" {
  set_time_limit(120s)
  tab = open_with(one_night)
  expect names(tab) == ["Zoë", "Yan", "Xia"]
  tab.reload()
  expect names(tab) == ["Zoë", "Yan", "Xia"]
  tab.type("Notes to show", "Sample: A rough patch")
  expect names(tab) == ["Noor", "Omar", "Pia"]
  tab.type("Notes to show", "Your babies")
  tab.click("Edit your notes")
  expect tab.value("Notes") == one_night and names(tab) == ["Zoë", "Yan", "Xia"]
}

test "notes with no date stay on the day that they were saved" {
  set_time_limit(120s)
  tab = open_with("all 7pm-6am")
  expect tab.texts(css("#brushed-dates")) == ["Mon 1 Mar"]
  wait(48h)
  tab.reload()
  expect tab.texts(css("#brushed-dates")) == ["Mon 1 Mar"]
}

test "a date in numbers is read in the order of the browser's language" {
  set_time_limit(120s)
  (language, date) = each(("en-GB", "Mon 4 Jan"), ("en-US", "Thu 1 Apr"))
  tab = open_blank_tab()
  tab.set_language(language)
  tab.visit("/")
  paste_in(tab, "4/1/27\nall 7pm-6am")
  expect tab.texts(css("#brushed-dates")) == [date]
}

test "the dialog says how each line was read, and which weren't" {
  tab = open_tab("/")
  tab.click("Paste your notes")
  expect tab.is_disabled("Draw the chart")
  tab.paste("Notes", "4 Jan\nAda 7pm-2am, fed 2:05\nBen asleep 25:00\nCleo woke 3")
  expect tab.texts(css("#summary"))
    == ["3 entries for Ada, Ben, and Cleo. 1 line couldn't be read."]
  tab.click("1 line couldn't be read.")
  expect tab.texts(css("#problems li")) == ["3 Ben asleep 25:00 “25:00” isn't a time of day."]
  tab.click("Go to line 3")
  tab.press("x")
  expect tab.value("Notes").lines()[2] == "Ben asleep 25:00x"
  tab.click("As read")
  expect tab.texts(css("#as-read li span")) == [
    "Ada slept Mon 4 Jan 19:00 to 02:00",
    "Ada fed Tue 5 Jan 02:05",
    "Cleo woke Tue 5 Jan 03:00",
  ]
}

test "a rough waking, and a remark that starts like a date, are listed with what to write" {
  tab = open_tab("/")
  tab.click("Paste your notes")
  tab.paste(
    "Notes",
    "Mon 4 Jan 2027\nall 7pm-7am\nall up 11pm for 1-2 hours\nSat outside\nall 1-2pm",
  )
  tab.click("3 lines couldn't be read.")
  expect tab.texts(css("#problems li")) == [
    "3 all up 11pm for 1-2 hours A sleep or a waking needs a single length, such as “90 min”.",
    "4 Sat outside Write a date as “Mon 4 Jan”, and a remark in brackets.",
    "5 all 1-2pm There's no date above it that could be read.",
  ]
}

test "the example and every style in the guide can be read" {
  tab = open_tab("/")
  tab.click("Paste your notes")
  styles = tab.texts(css("dt code")).join("\n")
  expect styles.contains("Ben fed 3am") and styles.contains("all dream feed 10:30pm")
  tab.click("Try an example")
  expect tab.texts(css("#summary")) == ["36 entries for Ada, Ben, and Cleo."]
  tab.press_in("Notes", "ctrl+a")
  tab.paste("Notes", styles)
  expect tab.texts(css("#summary")) == ["11 entries for Ada, Ben, and Cleo."]
}

test "going to a line far down the notes brings it into view" {
  tab = open_with(one_night + "\n".repeat(200) + "Zoë bath 6-7pm" + "\n".repeat(200))
  tab.click("See why")
  tab.click("Go to line 204")
  line = tab.bounding_boxes(css(".halves *", text: "Zoë bath 6-7pm"))[0]
  expect line.overlaps(tab.bounding_box(css(".halves")))
}

test "closing the dialog keeps the draft, and doesn't draw it" {
  set_time_limit(120s)
  tab = open_tab("/")
  tab.click("Paste your notes")
  tab.paste("Notes", one_night)
  tab.click("Close")
  expect names(tab) == ["Ada", "Ben", "Cleo"]
  tab.click("Paste your notes")
  expect tab.value("Notes") == one_night
}

test "forgetting the notes can be undone" {
  set_time_limit(120s)
  tab = open_with(one_night)
  tab.click("Edit your notes")
  tab.click("Forget my notes")
  expect names(tab) == ["Ada", "Ben", "Cleo"]
  expect not (tab.stored(:local, "notes") else "").contains("Yan")
  tab.click("Undo")
  expect names(tab) == ["Zoë", "Yan", "Xia"]
}

test "a draft doesn't silently replace what another tab has saved" {
  set_time_limit(120s)
  first = open_with(one_night)
  first.click("Edit your notes")
  expect not first.is_visible("Use the other tab's notes")
  second = open_tab("/")
  second.click("Edit your notes")
  second.type("Notes", "Ivy, Leo, Milo 1-2pm")
  second.click("Draw the chart")
  expect names(first) == ["Ivy", "Leo", "Milo"]
  first.click("Use the other tab's notes")
  expect first.value("Notes") == "Ivy, Leo, Milo 1-2pm"
}

test "notes are still drawn when the browser has no room to keep them" {
  tab = open_tab("/")
  tab.set_storage_full(true)
  tab.click("Paste your notes")
  tab.paste("Notes", one_night)
  tab.click("Draw the chart")
  expect names(tab) == ["Zoë", "Yan", "Xia"]
}

test "a look in, an exception and a night shift are shown as they were read" {
  set_time_limit(120s)
  tab = open_tab("/")
  tab.click("Paste your notes")
  tab.paste("Notes", "Babies: Ada, Ben, Cleo\nMon 4 Jan 2027\nAda still asleep 11pm")
  expect tab.is_disabled("Draw the chart")
  tab.press_in("Notes", "ctrl+a")
  tab.paste(
    "Notes",
    """
      Babies: Ada, Ben, Cleo
      Mon 4 Jan 2027
      all nap 1-2:30pm (Cleo awake)
      all down 7pm
      Cleo still awake 8pm, asleep 8:30
      Dad's notes
      all but Ada and Cleo up 1-1:15am, 1:15-1:30am
      Ada still asleep 3am
      all up 6:15am
      """,
  )
  tab.click("1 line couldn't be read.")
  expect tab.texts(css("#problems small"))
    == ["It says “all”, and names a baby with no time of their own."]
  tab.click("As read")
  expect tab.texts(css("#as-read li span"))[3..8] == [
    "Cleo was still awake Mon 4 Jan 20:00",
    "Cleo fell asleep Mon 4 Jan 20:30",
    "Ben was awake Tue 5 Jan 01:00 to 01:15",
    "Ben was awake Tue 5 Jan 01:15 to 01:30",
    "Ada was still asleep Tue 5 Jan 03:00",
  ]

  tab.click("Draw the chart")
  expect tab.texts(css("#night-table tbody tr"))
    == ["Mon 4 Jan 4h 45m a waking wasn't read 01:30–06:15 9h 15m 1h 45m"]
  expect tab.texts(css("#gaps li p"))
    == ["Cleo went down, but was later still awake Mon 4 Jan 19:00 to 20:00"]
}

test "dated lines, a waking after but, a denial and amounts are shown as they were read" {
  set_time_limit(120s)
  tab = open_tab("/")
  tab.click("Paste your notes")
  expect tab.screen().contains("A date beside an entry is the calendar's")
  tab.paste(
    "Notes",
    """
      Babies: Ada, Ben, Cleo
      2027-01-05 01:00 Ben woke
      2027-01-05 01:20 Ben asleep
      2027-01-05 Cleo nap 1-2pm, didn't sleep
      2027-01-05 all fed 6pm, Ada 90ml, Ben 120ml
      2027-01-04 all 7pm-6am but Cleo up 2-2:30am
      """,
  )
  tab.click("1 line couldn't be read.")
  expect tab.texts(css("#problems li"))
    == ["4 2027-01-05 Cleo nap 1-2pm, didn't sleep It says that the sleep didn't happen."]
  tab.click("As read")
  expect tab.texts(css("#as-read li span")) == [
    "Ben woke Tue 5 Jan 01:00",
    "Ben fell asleep Tue 5 Jan 01:20",
    "Ada fed Tue 5 Jan 18:00",
    "Ben fed Tue 5 Jan 18:00",
    "Cleo fed Tue 5 Jan 18:00",
    "Ada slept Mon 4 Jan 19:00 to 06:00",
    "Ben slept Mon 4 Jan 19:00 to 06:00",
    "Cleo slept Mon 4 Jan 19:00 to 06:00",
    "Cleo was awake Tue 5 Jan 02:00 to 02:30",
  ]

  tab.click("Draw the chart")
  expect tab.texts(css("#night-table tbody tr"))
    .any(row => row.starts_with("Mon 4 Jan 6h 00m 19:00–01:00 10h 10m"))
}

test "notes that haven't been drawn yet are still there after a reload" {
  set_time_limit(120s)
  tab = open_tab("/")
  tab.click("Paste your notes")
  tab.paste("Notes", one_night)
  tab.reload()
  tab.click("Paste your notes")
  expect tab.value("Notes") == one_night
}

type Leaving = closing | reloading | closing_the_tab | forgetting_and_undoing

test "an edit that hasn't been drawn comes back, however the dialog was left" {
  set_time_limit(240s)
  edited = "{one_night}\nZoë up 1-2am"
  var tab = open_with(one_night)
  tab.click("Edit your notes")
  tab.type("Notes", edited)
  for leaving in Leaving.all {
    match leaving {
      :closing => tab.click("Close")
      :reloading => tab.reload()
      :closing_the_tab => {
        tab.close()
        tab = open_tab("/")
      }
      :forgetting_and_undoing => {
        tab.click("Forget my notes")
        expect not (tab.stored(:local, "draft") else "").contains("Zoë")
        tab.click("Undo")
      }
    }

    expect tab.texts(css("#best .figure")) == ["7h 00m"]
    tab.click("Edit your notes")
    expect tab.value("Notes") == edited
  }
}

test "an edit can be discarded for good, and one that's drawn leaves no draft" {
  set_time_limit(120s)
  tab = open_with(one_night)
  expect not (tab.stored(:local, "draft") else "").contains("Zoë")
  tab.click("Edit your notes")
  tab.type("Notes", "Zoë")
  expect (tab.stored(:local, "draft") else "").contains("Zoë")
  tab.click("Discard changes")
  expect tab.value("Notes") == one_night
  tab.reload()
  tab.click("Edit your notes")
  expect tab.value("Notes") == one_night
}
