import ./note_helpers { chart_of, entries, on_monday, shown, shown_all }

test "a feed that both parents noted counts once" {
  expect once_each([300, 100, 110, 100, 121].map(at => Feed { at }))
    == [100, 121, 300].map(at => Feed { at })
}

test "it runs from the earlier start to the later written end" {
  (first, second, minutes): (Length?, Length?, Length) =
    each((none, 40, 50), (5, none, 5), (60, 40, 60), (15, 10, 20))
  expect once_each([Feed { at: 110, minutes: second }, Feed { at: 100, minutes: first }])
    == [Feed { at: 100, minutes }]
}

test "it's a dream feed if either account says so" (first: Bool, second: Bool) {
  expect once_each([Feed { at: 100, is_dream: first }, Feed { at: 120, is_dream: second }])
    == [Feed { at: 100, is_dream: first or second }]
}

test "a feed that has a range is at its start, and breaks a sleep for that long" {
  ada = chart_of(on_monday(["Ada 7pm-6am", "Ada fed 11-11:20pm"])).babies[0]
  expect ada.feeds.map(it => shown(it.at)) == ["4/1 23:00"]
  expect shown_all(ada.lane.asleep) == ["4/1 19:00 to 4/1 23:00", "4/1 23:20 to 5/1 6:00"]
}

test "a feed keeps its range or its length, unless that's a sleep's" {
  (line, read_as) = each(
    ("Ada fed 11:10-11:50pm", "Ada fed Mon 4 Jan 23:10 to 23:50"),
    ("Ada fed 11pm for 20 min", "Ada fed Mon 4 Jan 23:00 to 23:20"),
    ("Ada up and fed 11-11:45pm", "Ada fed Mon 4 Jan 23:00 to 23:45"),
    ("Ada fed and slept 7pm-6am", "Ada fed Mon 4 Jan 19:00"),
    ("Ada fed 11pm-?", "Ada fed Mon 4 Jan 23:00"),
    ("Ada fed until 11pm", "Ada fed Mon 4 Jan 23:00"),
  )

  expect entries([line])?.last() == read_as
}
