import sim
import ./chart { Chart }
import ./guide
import ./note_helpers {
  after_plain_day, baby_names, chart_of, entries, longest_sleeps, nights_noted, notes_of, on_monday,
  problems, shown, shown_all, today,
}
import ./note_parts { range_text }
import ./wording

test "a night that's written in three styles gives its shared sleep" {
  chart = chart_of([
    "Mon 4 Jan",
    "Ada 19:30-02:10",
    "Ben down 7:45pm",
    "cleo 8pm-6am",
    "1:15am Ben woke, fed 1:20 90ml",
    "Ben back to sleep 1:40",
    "Ada asleep 2:30 (finally)",
    "Tue",
    "Ada and Ben up 6:15",
  ])

  expect chart.babies.map(baby => baby.name) == ["Ada", "Ben", "cleo"]
  expect shown_all(chart.shared)
    == ["4/1 20:00 to 5/1 1:15", "5/1 1:40 to 5/1 2:10", "5/1 2:30 to 5/1 6:00"]
  expect chart.babies[1].feeds.map(it => shown(it.at)) == ["5/1 1:20"]
}

test "a feed that has a range is at its start, and breaks a sleep for that long" {
  ada = chart_of(on_monday(["Ada 7pm-6am", "Ada fed 11-11:20pm"])).babies[0]
  expect ada.feeds.map(it => shown(it.at)) == ["4/1 23:00"]
  expect shown_all(ada.lane.asleep) == ["4/1 19:00 to 4/1 23:00", "4/1 23:20 to 5/1 6:00"]
}

test "a line is left out whole if any of it can't be read" {
  lines = ["4 Jan", "Ada 9-10, 14:00-13:00", "Ada slept well", "So tired"]
  expect problems(lines) == [(2, :too_long), (3, :no_time)]
  expect notes_of(lines).facts.is_empty()
}

const vocabulary: List<Text> = [
  "Ada", "Ben", "all", "asleep", "woke", "nap", "fed", "Dad:", "7", "7:30", "19:45", "0", "24",
  "930", "am", "pm", "-", "?", ",", "for", "until", "h", "min", "\n", "\n", "Jan", "Mon", "4/1",
  "1/1/0000", "31/12/9999", "0000-01-01", "99999999999999999999", "(", "é", ")", "#", "but",
  "except", "not", "and", "Cleo", "90", "ml", "who", "refused", "no", "dream", "DF",
]

type JumbleSize = Int where 0 <= it <= 1000

test "no jumble of words makes the reader panic" (size: JumbleSize, noise: Text) {
  text = List.filled_by(size, _ => sim.one_of(vocabulary)).join(" ") + noise
  notes = notes_of([text])
  expect notes.problems.all(problem => not notes.facts.any(fact => fact.line == problem.line))
  _ = Chart.of(notes.log())
}

test "the page's example is read as two days in a row, whatever year it is" {
  later = today + 365 * each(0..7)
  chart = Chart.of(notes_of([guide.example], read_on: later).log())
  expect chart?.days.count() == 2
}

test "a page of notes that has lost its line breaks is listed, and doesn't hang the reader" {
  notes = notes_of(["Ada Ada 930 but ".repeat(1250), "Ada nap 1-2"])
  expect notes.problems.map(problem => problem.line) == [1] and notes.facts.size == 1
}

// Each makes the reader go over its line again.
const costly_entries: [Str] = [
  "Ada Ada 930 but ", "all 7pm-6am but Cleo up 2-2:30am, ", "all fed 6pm, Ada 90ml, ",
  "Ada up 2am, refused, ", "all 1-2 (Ben up 1:30) ", "all 1-2 not Ada ",
]

test "a line of any length is soon read, or listed" {
  (entry, size) = (each(costly_entries), each(3000, 100_000))
  notes = notes_of(on_monday([entry.repeat(size / entry.size)]))
  expect notes.problems.size + Int(not notes.facts.is_empty()) == 1
}

test "a line may have a whole busy day in it" {
  day = List.filled_by(72, i => "{baby_names[i % 3]} slept {range_text(20 * i, 20 * i + 15)}")
  expect entries([day.join(", ")])?.size == 72
}

test "a feed keeps its range or its length, unless that's a sleep's" {
  (line, read_as) = each(
    ("Ada fed 11:10-11:50pm", "Ada fed Mon 4 Jan 23:10 to 23:50"),
    ("Ada fed 11pm for 20 min", "Ada fed Mon 4 Jan 23:00 to 23:20"),
    ("Ada up and fed 11-11:45pm", "Ada fed Mon 4 Jan 23:00 to 23:45"),
    ("Ada fed and slept 7pm-6am", "Ada fed Mon 4 Jan 19:00"),
    ("Ada fed 11pm-?", "Ada fed Mon 4 Jan 23:00"),
    ("Ada fed until 11pm", "Ada fed Mon 4 Jan 23:00"),
  )

  expect entries([line])?.last() == read_as
}

const dream_words: [Str] = ["dream feed", "Dream fed", "dreamfeed", "DF", "df", "dream-feed"]

test "a dream feed is written in its entry, straight after it or in its heading" {
  word = each(dream_words)
  for written in [
    "Ada ? 10:30pm", "? Ada 10:30pm", "10:30pm Ada ?", "Ada 10:30pm ?", "Dad: Ada ? 10:30pm 120",
    "Ada had a ? at 10:30pm", "Ada fed (?) 10:30pm", "Ada fed 10:30pm ?", "Ada fed 10:30pm, ?",
    "Ada fed 10:30pm - ?", "Ada fed 10:30pm (?)", "Ada fed 10:30pm # ?", "Ada 10:30pm (?)",
    "10:30pm (?) Ada fed", "Ada fed 10:30pm 120ml (?)", "Ada fed 10:30pm, 120ml, ?",
    "Ada fed 10:30pm (120ml) (?)", "Ada fed 10:30pm (? 120ml)", "Ada fed 10:30pm (?, burped 2)",
    "Ada fed 10:30pm, was a ?", "?:\nAda 10:30pm", "?\nAda fed 10:30pm", "Ada ?:\n10:30pm",
    "Ada:\n? 10:30pm", "?:\nAda:\nbottle 10:30pm", "Feeds (?):\nAda 10:30pm",
    "Mon 4 Jan (?) Ada fed 10:30pm",
  ] {
    expect (written, entries([written.replace("?", word)]))
      == (written, ["Ada had a dream feed Mon 4 Jan 22:30"])
  }
}

test "a dream feed is only the feed that it's written beside" {
  (line, meant): (Str, Str) = each(
    ("all dream feed 10:30pm, Ada fed 2am", "all DF 10:30pm\nAda fed 2am"),
    ("Ada DF 10:30pm, Ben 10:45", "Ada DF 10:30pm\nBen DF 10:45pm"),
    ("Ada fed 10:30pm (DF), 2am", "Ada DF 10:30pm\nAda fed 2am"),
    ("Ada fed 10:30pm, DF, Ben fed 2am", "Ada DF 10:30pm\nBen fed 2am"),
    ("Ada fed 10:30pm, (DF), Ben fed 2am", "Ada DF 10:30pm\nBen fed 2am"),
    ("Ada fed 10:30pm 90ml (DF) Ben fed 2am", "Ada DF 10:30pm\nBen fed 2am"),
    ("Ada fed 7pm, fed (DF) 10:30pm", "Ada fed 7pm\nAda DF 10:30pm"),
    ("Ada fed 7pm dream feed 10:30pm", "Ada fed 7pm\nAda DF 10:30pm"),
    ("all fed 10:30pm (dream feed, Ada 90ml)", "all DF 10:30pm"),
    ("all fed 10:30pm, Ada 90ml, Ben 4oz (DF)", "all DF 10:30pm"),
    ("all DF 10:30pm except Cleo 60ml", "all DF 10:30pm"),
    ("all fed 10:30pm (DF) except Cleo", "Ada and Ben DF 10:30pm"),
    ("Dream feeds:\nAda 10:30pm\nFeeds:\nAda 2am", "Ada DF 10:30pm\nAda fed 2am"),
    ("Dream feeds:\nAda 10:30pm\n5 Jan\nAda fed 2am", "Ada DF 10:30pm\nAda fed 2am"),
  )

  expect entries([line]) is not none and entries([line]) == entries([meant])
}

test "any other mention of a dream feed leaves an entry as it was" {
  word = each(dream_words)
  for remark in [
    " (not a ?)", ", no ?", " not a ?", " instead of ?", ", then ?", ", fussy, ?", " (? 10:30pm)",
    " (Ben ?)",
  ] {
    expect entries(["Ada fed 2am" + remark.replace("?", word)]) == entries(["Ada fed 2am"])
  }

  for entry in ["Ada 7pm-6am", "Ada down 7pm", "Ada up 2-3am", "Ada nap 1-2pm, didn't sleep"] {
    for remark in [" (?)", ", ?"] {
      expect entries([entry + remark.replace("?", word)]) == entries([entry])
    }
  }
}

test "a dream feed isn't a baby, and a baby can be called Dream" {
  expect notes_of(["all down 7pm, dream feed 10pm", "DF 11pm Ada", "Ben fed 2am"]).names
    == ["Ada", "Ben"]
  notes = notes_of(["Dream down 7pm", "Dream fed 10pm", "Dream DF 11pm"])
  expect notes.log().babies[0].feeds.map(feed => feed.is_dream) == [false, true]
}

test "a page of numbers that has lost its line breaks doesn't hang the reader" {
  expect problems([each("1-", "1 1+", "1 or ").repeat(50_000)]) == [(1, :long_line)]
}

test "a day in several styles gives its longest sleep and its rounds" {
  lines = on_monday([
    "all nap 1-2:30",
    "Dad: Ben nap 1:05-2:30",
    "Ada down 7pm, Ben 7:20, Cleo 7:45",
    "Ada dream feed 10:30pm",
    "Cleo woke 11:50, fed 11:55 120ml, asleep 12:20",
    "Ben up 12-12:40am",
    "Ada fed 2am",
    "all up 6:30",
  ])

  expect longest_sleeps(lines).last() == "4 Jan 4h 05m 19:45–23:50"
  expect nights_noted(lines).map(wording.feeds_of) == ["3 feeds in 3 rounds"]
}

test "a dream feed of all is still one with each baby's amount" {
  lines = after_plain_day([
    each("all fed 11pm (DF) (Ada 90, Ben 3-4oz)", "all fed 11pm except Cleo 60ml (dream feed)"),
  ])

  expect nights_noted(lines).map(wording.feeds_of) == ["3 feeds in 1 round"]
  expect longest_sleeps(lines) == ["4 Jan 12h 00m 19:00–07:00"]
}
