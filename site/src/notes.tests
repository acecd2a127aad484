import sim
import ./chart { Chart }
import ./guide
import ./note_helpers {
  after_plain_day, asleep_a_day, baby_names, chart_of, entries, feed_times, figures_of,
  longest_sleeps, nights_noted, notes_of, on_monday, problems, shown, shown_all, sleeps, today,
}
import ./note_parts { Fives, MinuteOfDay, Setting, clock_time, excepting, range_text }
import ./wording

test "a night that's written in three styles gives its shared sleep" {
  chart = chart_of([
    "Mon 4 Jan",
    "Ada 19:30-02:10",
    "Ben down 7:45pm",
    "cleo 8pm-6am",
    "1:15am Ben woke, fed 1:20 90ml",
    "Ben back to sleep 1:40",
    "Ada asleep 2:30 (finally)",
    "Tue",
    "Ada and Ben up 6:15",
  ])

  expect chart.babies.map(baby => baby.name) == ["Ada", "Ben", "cleo"]
  expect shown_all(chart.shared)
    == ["4/1 20:00 to 5/1 1:15", "5/1 1:40 to 5/1 2:10", "5/1 2:30 to 5/1 6:00"]
  expect chart.babies[1].feeds.map(it => shown(it.at)) == ["5/1 1:20"]
}

test "a feed that has a range is at its start, and breaks a sleep for that long" {
  ada = chart_of(on_monday(["Ada 7pm-6am", "Ada fed 11-11:20pm"])).babies[0]
  expect ada.feeds.map(it => shown(it.at)) == ["4/1 23:00"]
  expect shown_all(ada.lane.asleep) == ["4/1 19:00 to 4/1 23:00", "4/1 23:20 to 5/1 6:00"]
}

test "a line is left out whole if any of it can't be read" {
  lines = ["4 Jan", "Ada 9-10, 14:00-13:00", "Ada slept well", "So tired"]
  expect problems(lines) == [(2, :too_long), (3, :no_time)]
  expect notes_of(lines).facts.is_empty()
}

const vocabulary: List<Text> = [
  "Ada", "Ben", "all", "asleep", "woke", "nap", "fed", "Dad:", "7", "7:30", "19:45", "0", "24",
  "930", "am", "pm", "-", "?", ",", "for", "until", "h", "min", "\n", "\n", "Jan", "Mon", "4/1",
  "1/1/0000", "31/12/9999", "0000-01-01", "99999999999999999999", "(", "é", ")", "#", "but",
  "except", "not", "and", "Cleo", "90", "ml", "who", "refused", "no", "dream", "DF",
]

type JumbleSize = Int where 0 <= it <= 1000

test "no jumble of words makes the reader panic" (size: JumbleSize, noise: Text) {
  text = List.filled_by(size, _ => sim.one_of(vocabulary)).join(" ") + noise
  notes = notes_of([text])
  expect notes.problems.all(problem => not notes.facts.any(fact => fact.line == problem.line))
  _ = Chart.of(notes.log())
}

test "a feed of all can give each baby's amount" {
  lines = on_monday([
    "all fed 6pm, Ada 90ml, Ben 120ml, Cleo 100ml",
    "all fed 2am (Ada 90, Ben 120)",
    "all fed 5am (Cleo refused)",
  ])

  expect problems(lines) == [(5, :all_and_name)]
  babies = notes_of(lines).log().babies
  expect babies.all(baby => baby.feeds.map(it => shown(it.at)) == ["4/1 18:00", "5/1 2:00"])
}

test "amounts can come first, or be compared" {
  line: Str = each(
    "all fed 6pm, 90ml Ada, 4oz for Ben and Cleo",
    "all fed 6pm, Ada 90ml, but Cleo only 30ml",
    "all fed 6pm, Ada 90ml but",
  )
  expect entries([line]) == entries(["all fed 6pm"])
}

test "an amount doesn't lend its baby to the next entry" {
  expect entries(["all fed 6pm, Ada 90ml, Ben down 7pm"]) == entries(["all fed 6pm, Ben down 7pm"])
  expect entries(["all fed 6pm Ada 90ml Ben down 7pm"]) == entries(["all fed 6pm, Ben down 7pm"])
  expect entries([
    each("all fed 6pm Ada 90ml all down 7pm", "18:00 all fed, Ada 90ml all down 7pm"),
  ]) == entries(["all fed 6pm, all down 7pm"])
  expect entries(["all fed 6pm, Ada 90ml, not Cleo"]) == entries(["Ada and Ben fed 6pm"])
  expect entries(["all fed and down 7pm - Ada 90ml", "all up 6am"])
    == entries(["all fed and down 7pm", "all up 6am"])
  expect entries(["All:", "Feeds:", "6pm (Ada 90)"]) == entries(["all fed 6pm"])
  expect entries(["all fed 6pm, down 7pm, Ada 90ml"]) == entries(["all fed 6pm, down 7pm"])
}

test "a name with an amount can still have a time of its own" {
  own: Str = each(
    ", Cleo 6:30 100ml",
    ", Cleo 100ml at 6:30",
    ", 6:30 Cleo 100ml",
    " (Cleo 6:30)",
    " (Cleo 6.30)",
    " (Cleo 1830)",
  )

  expect entries(["all fed 6pm{own}"]) == entries(["all fed 6pm, Cleo fed 6:30pm"])
  expect entries(["all fed 6pm Ada 90ml Ben 120ml down 7pm"])
    == entries(["all fed 6pm, Ada and Ben down 7pm"])
}

test "a number is still a time where it can't be an amount" {
  expect entries([each("all fed 6pm, Cleo 7", "all fed 6pm (Cleo at 7)", "all fed 6pm # Cleo 7")])
    == entries(["all fed 6pm, Cleo fed 7pm"])
  expect entries(["all fed 6pm, down 7pm (Cleo 8)"])
    == entries(["all fed 6pm, down 7pm, Cleo down 8pm"])
}

test "any other name after all is still refused" {
  line: Str = each(
    "all fed 6pm, Ada 90",
    "all fed 6pm # Ada 90",
    "all fed 6pm, Ada 90ml, Ben",
    "all fed 6pm, Ada 90ml and Ben",
    "all fed 6pm, Ada fussy Ben 90ml",
    "all fed 6pm (Ada 90, Cleo refused)",
    "all fed 6pm, Ada refused 90ml",
    "all fed 6pm, Ada 20 min",
    "all fed 6pm, down 7pm, Ada 90ml still awake",
    "all nap 1-2pm, Ada 90ml",
  )

  expect problems(on_monday([line])) == [(3, :all_and_name)]
}

const feeds_of_all: [Str] = [
  "all fed 6pm", "18:00 everyone fed", "all but Ben fed 2am", "all up 2am, fed 2:10",
  "all bottles 6-6:30pm", "triplets fed 2am, 5am",
]

const amounts_written: [Str] = [
  "? #ml", "?: # ml", "? took #.5oz", "? - # oz formula", "? (#ml)", "? (#)", "? and Ada #ml",
]

// These are only amounts in brackets.
const amounts_in_brackets: [Str] = ["? #", "?: #.5"]

const after_amounts: [Str] = [
  "",
  ", down 7pm",
  ", Ben down 7pm",
  ", all down 7pm",
  ", Cleo fed 6:30pm 90ml",
  ", all hungry",
]

// Each is a baby and her amount.
type Servings = List<(log.Baby, u8)> where 1 <= it.size <= 3

test "amounts after a feed of all only feed an excepted baby, and any other name is refused" (
  servings: Servings,
  setting: Setting,
) {
  (start, end) = (sim.one_of(feeds_of_all), sim.one_of(after_amounts))

  // In "all up 2am, fed 2:10 Ada 90ml", the feed is Ada's own.
  if setting == :bare and start.has(',') { return }
  ways = if setting == :brackets { amounts_written + amounts_in_brackets } else { amounts_written }
  var remarks = servings.map(((baby, number)) => {
    sim.one_of(ways).replace("?", baby_names[baby]).replace("#", "{number}")
  })

  // The feed that leaves Ben out is his too if he has an amount.
  is_ben_fed = any i, (baby, number) in servings {
    baby == 1 and (number > 0 or remarks[i].contains(".5"))
  }

  with_ben = entries([start.replace(" but Ben", "")]) else []
  for is_refused in [false, true] {
    if is_refused { remarks.push("Cleo asleep") }
    listed = match setting {
      :bare => " {remarks.join(" ")}"
      :commas => ", {remarks.join(", ")}"
      :brackets => " ({remarks.join(", ")})"
    }

    if is_refused {
      expect entries([start + listed]) is none
    } else {
      plain = entries([start + end]) else panic("the line isn't read without its amounts")
      rest = plain[entries([start])?.size else 0..]
      expect entries([start + listed + end]) == if is_ben_fed { with_ben + rest } else { plain }
    }
  }
}

test "the page's example is read as two days in a row, whatever year it is" {
  later = today + 365 * each(0..7)
  chart = Chart.of(notes_of([guide.example], read_on: later).log())
  expect chart?.days.count() == 2
}

test "a page of notes that has lost its line breaks is listed, and doesn't hang the reader" {
  notes = notes_of(["Ada Ada 930 but ".repeat(1250), "Ada nap 1-2"])
  expect notes.problems.map(problem => problem.line) == [1] and notes.facts.size == 1
}

// Each makes the reader go over its line again.
const costly_entries: [Str] = [
  "Ada Ada 930 but ", "all 7pm-6am but Cleo up 2-2:30am, ", "all fed 6pm, Ada 90ml, ",
  "Ada up 2am, refused, ", "all 1-2 (Ben up 1:30) ", "all 1-2 not Ada ",
]

test "a line of any length is soon read, or listed" {
  (entry, size) = (each(costly_entries), each(3000, 100_000))
  notes = notes_of(on_monday([entry.repeat(size / entry.size)]))
  expect notes.problems.size + Int(not notes.facts.is_empty()) == 1
}

test "a line may have a whole busy day in it" {
  day = List.filled_by(72, i => "{baby_names[i % 3]} slept {range_text(20 * i, 20 * i + 15)}")
  expect entries([day.join(", ")])?.size == 72
}

test "the hours that a baby had slept aren't the length of her waking" {
  expect entries(["Ada down 7pm", "Ada woke 6am 11h sleep"])
    == ["Ada fell asleep Mon 4 Jan 19:00", "Ada woke Tue 5 Jan 06:00"]
  expect entries(["Ada down 1pm 45 min nap"]) == ["Ada slept Mon 4 Jan 13:00 to 13:45"]
}

const wakings_told: [Str] = [
  "Ada woke 6am",
  "all up at 06:00",
  "6am Ada woke",
  "Ada 6am awake",
  "Ada woke and fed 6am",
  "Ada down 7pm woke 6",
]

const lengths_told: [Str] = ["11h", "45 min", "1h30", "10.5 hours", "1h 20m", "for 2 hrs"]

const words_for_sleep: [Str] = ["sleep", "nap", "of sleep", "asleep", "Slept", "zzz"]

test "a length with a word for a sleep changes nothing after a waking, unlike a sleep" {
  (start, own) = (each(wakings_told), each(lengths_told))
  remark = "{own} {each(words_for_sleep)}"
  for end in ["", ", fed 7am", " fed 7am", " nap 9-10am", " (good)"] {
    // With no comma, a verb that follows its time would go with the next entry's.
    if start is "6am Ada woke" | "Ada 6am awake" and end.starts_with(" ") { continue }
    expect entries([start + end]) is not none
    expect entries(["{start} {remark}{end}"]) == entries([start + end])
  }

  nap = "Ada nap 9am {own}"
  expect entries(["Ada woke 6am {own}"])?.first()?.contains("was awake") == true
  for joint in [", ", " "] {
    expect entries(["Ada woke 6am{joint}9am {own} nap"]) == entries(["Ada woke 6am", nap])
  }
}

test "a word for a sleep after a waking's length can still begin the next entry" {
  next = each("asleep 2:30am", "down again at 2:30am")
  expect sleeps(on_monday(["Ada 7pm-6am", "Ada up 2am for 30 min {next}"]))
    == ["4/1 19:00 to 5/1 2:00", "5/1 2:30 to 5/1 6:00"]
}

test "a baby who's excepted for her amount was fed with the rest" {
  expect entries([each("all fed 6pm except Cleo 60ml", "all fed 6pm but Cleo only 30ml")])
    == entries(["all fed 6pm"])
  expect entries([each("all fed 6pm except Cleo", "all fed 6pm except Cleo 0ml")])
    == entries(["Ada and Ben fed 6pm"])
}

const own_amounts: [Str] = ["#ml", "only # ml", "(#oz)", "who had #ml", "- #ml formula", "only (#)"]

const volumes: [(Str, Bool)] = [
  ("0", false), ("00", false), ("0.0", false), ("0.5", true), ("4", true), ("120", true),
]

test "an excepted baby is fed with the rest just when her amount is above zero" (
  first: log.Baby,
  second: log.Baby,
) {
  excepted = Set.of([first, second]).keys().map(baby => baby_names[baby]).join(" and ")
  (number, is_fed) = sim.one_of(volumes)
  (left_out, amount) =
    ("{sim.one_of(excepting)} {excepted}", sim.one_of(own_amounts).replace("#", number))
  for (line, meant) in [
    ("all fed 6pm {left_out} {amount}", "? fed 6pm"),
    ("all fed 6pm 90ml, {left_out} {amount}", "? fed 6pm"),
    ("all {left_out} fed 6pm, {excepted} {amount}", "? fed 6pm"),
    (
      "all fed 2pm, fed 6pm {left_out} {amount}, all down 7pm",
      "all fed 2pm, ? fed 6pm, all down 7pm",
    ),
  ] {
    found = entries([line])
    expect found is not none
    expect found == entries([meant.replace("?", if is_fed { "all" } else { "all {left_out}" })])
  }
}

test "an amount gives an excepted baby just the feed, and only if she has no time of her own" {
  (line, meant): (Str, Str) = each(
    ("all fed 6pm (except Cleo 60ml)", "all fed 6pm"),
    ("all fed 6pm (but Cleo only 30)", "all fed 6pm"),
    ("all fed 6pm except Cleo (only 30ml)", "all fed 6pm"),
    ("all fed 2pm, 6pm except Cleo 60ml", "all fed 2pm, 6pm"),
    ("Feeds:\nall 6pm but Cleo only 30ml", "all fed 6pm"),
    ("all fed 6pm except Cleo, 60ml", "Ada and Ben fed 6pm"),
    ("all fed 6pm except Ben and Cleo, Ben 0ml, Cleo 60ml", "Ada and Cleo fed 6pm"),
    ("all fed 6pm except Ben and Cleo, Ben 60ml Cleo 0ml", "Ada and Ben fed 6pm"),
    ("all fed 6pm except Cleo, 60ml Cleo", "all fed 6pm"),
    ("all fed 2pm except Cleo, 6pm, Ada 90ml", "Ada and Ben fed 2pm, 6pm"),
    ("all but Cleo fed 6pm 90ml", "Ada and Ben fed 6pm"),
    ("all fed 6pm except Cleo 60ml at 6:30", "Ada and Ben fed 6pm, Cleo fed 6:30pm"),
    ("all fed 6pm except Cleo 6:30, Cleo 60ml", "Ada and Ben fed 6pm, Cleo fed 6:30pm"),
    ("all fed and down 7pm except Cleo 60ml", "Ada and Ben fed and down 7pm, Cleo fed 7pm"),
    ("all fed 6pm except Cleo 60ml, down 7pm", "all fed 6pm, Ada and Ben down 7pm"),
    ("all down 7pm except Cleo 60ml", "Ada and Ben down 7pm"),
  )

  expect entries([line]) is not none and entries([line]) == entries([meant])
}

test "a feed keeps its range or its length, unless that's a sleep's" {
  (line, read_as) = each(
    ("Ada fed 11:10-11:50pm", "Ada fed Mon 4 Jan 23:10 to 23:50"),
    ("Ada fed 11pm for 20 min", "Ada fed Mon 4 Jan 23:00 to 23:20"),
    ("Ada up and fed 11-11:45pm", "Ada fed Mon 4 Jan 23:00 to 23:45"),
    ("Ada fed and slept 7pm-6am", "Ada fed Mon 4 Jan 19:00"),
    ("Ada fed 11pm-?", "Ada fed Mon 4 Jan 23:00"),
    ("Ada fed until 11pm", "Ada fed Mon 4 Jan 23:00"),
  )

  expect entries([line])?.last() == read_as
}

const dream_words: [Str] = ["dream feed", "Dream fed", "dreamfeed", "DF", "df", "dream-feed"]

test "a dream feed is written in its entry, straight after it or in its heading" {
  word = each(dream_words)
  for written in [
    "Ada ? 10:30pm", "? Ada 10:30pm", "10:30pm Ada ?", "Ada 10:30pm ?", "Dad: Ada ? 10:30pm 120",
    "Ada had a ? at 10:30pm", "Ada fed (?) 10:30pm", "Ada fed 10:30pm ?", "Ada fed 10:30pm, ?",
    "Ada fed 10:30pm - ?", "Ada fed 10:30pm (?)", "Ada fed 10:30pm # ?", "Ada 10:30pm (?)",
    "10:30pm (?) Ada fed", "Ada fed 10:30pm 120ml (?)", "Ada fed 10:30pm, 120ml, ?",
    "Ada fed 10:30pm (120ml) (?)", "Ada fed 10:30pm (? 120ml)", "Ada fed 10:30pm (?, burped 2)",
    "Ada fed 10:30pm, was a ?", "?:\nAda 10:30pm", "?\nAda fed 10:30pm", "Ada ?:\n10:30pm",
    "Ada:\n? 10:30pm", "?:\nAda:\nbottle 10:30pm", "Feeds (?):\nAda 10:30pm",
    "Mon 4 Jan (?) Ada fed 10:30pm",
  ] {
    expect (written, entries([written.replace("?", word)]))
      == (written, ["Ada had a dream feed Mon 4 Jan 22:30"])
  }
}

test "a dream feed is only the feed that it's written beside" {
  (line, meant): (Str, Str) = each(
    ("all dream feed 10:30pm, Ada fed 2am", "all DF 10:30pm\nAda fed 2am"),
    ("Ada DF 10:30pm, Ben 10:45", "Ada DF 10:30pm\nBen DF 10:45pm"),
    ("Ada fed 10:30pm (DF), 2am", "Ada DF 10:30pm\nAda fed 2am"),
    ("Ada fed 10:30pm, DF, Ben fed 2am", "Ada DF 10:30pm\nBen fed 2am"),
    ("Ada fed 10:30pm, (DF), Ben fed 2am", "Ada DF 10:30pm\nBen fed 2am"),
    ("Ada fed 10:30pm 90ml (DF) Ben fed 2am", "Ada DF 10:30pm\nBen fed 2am"),
    ("Ada fed 7pm, fed (DF) 10:30pm", "Ada fed 7pm\nAda DF 10:30pm"),
    ("Ada fed 7pm dream feed 10:30pm", "Ada fed 7pm\nAda DF 10:30pm"),
    ("all fed 10:30pm (dream feed, Ada 90ml)", "all DF 10:30pm"),
    ("all fed 10:30pm, Ada 90ml, Ben 4oz (DF)", "all DF 10:30pm"),
    ("all DF 10:30pm except Cleo 60ml", "all DF 10:30pm"),
    ("all fed 10:30pm (DF) except Cleo", "Ada and Ben DF 10:30pm"),
    ("Dream feeds:\nAda 10:30pm\nFeeds:\nAda 2am", "Ada DF 10:30pm\nAda fed 2am"),
    ("Dream feeds:\nAda 10:30pm\n5 Jan\nAda fed 2am", "Ada DF 10:30pm\nAda fed 2am"),
  )

  expect entries([line]) is not none and entries([line]) == entries([meant])
}

test "any other mention of a dream feed leaves an entry as it was" {
  word = each(dream_words)
  for remark in [
    " (not a ?)", ", no ?", " not a ?", " instead of ?", ", then ?", ", fussy, ?", " (? 10:30pm)",
    " (Ben ?)",
  ] {
    expect entries(["Ada fed 2am" + remark.replace("?", word)]) == entries(["Ada fed 2am"])
  }

  for entry in ["Ada 7pm-6am", "Ada down 7pm", "Ada up 2-3am", "Ada nap 1-2pm, didn't sleep"] {
    for remark in [" (?)", ", ?"] {
      expect entries([entry + remark.replace("?", word)]) == entries([entry])
    }
  }
}

test "a dream feed isn't a baby, and a baby can be called Dream" {
  expect notes_of(["all down 7pm, dream feed 10pm", "DF 11pm Ada", "Ben fed 2am"]).names
    == ["Ada", "Ben"]
  notes = notes_of(["Dream down 7pm", "Dream fed 10pm", "Dream DF 11pm"])
  expect notes.log().babies[0].feeds.map(feed => feed.is_dream) == [false, true]
}

test "a rough amount or length doesn't make up a feed" {
  lines = after_plain_day([
    each(
      "Ada fed 11pm 3-4oz",
      "Ada fed 11pm, 3-4oz",
      "Ada fed 11pm 3 1/2 oz",
      "Ada fed 11pm 10-15 min",
    ),
  ])

  expect feed_times(lines) == ["4/1 23:00"] and figures_of(lines).0 == ["7h 30m"]
}

test "a time that's set off from its amount is still a feed" {
  lines = after_plain_day(["Ada fed 11pm - 4oz, 3 - 4oz"])
  expect feed_times(lines) == ["4/1 23:00", "5/1 3:00"] and figures_of(lines).0 == ["4h 00m"]
}

test "a waking with a rough length is listed, and puts its night in doubt" {
  lines = after_plain_day(["Ada up 11pm for 1-2 hours"])
  expect problems(lines).map(problem => problem.0) == [6]
  expect figures_of(lines).0 == ["12h 00m (a waking wasn't read)"]
}

test "a feed doesn't last as long as its amount, or as the sleep after it" {
  (line, settled, asleep): (Str, Str, Str) = each(
    ("Ada fed 2am - 120", "2:30", "13h 30m"),
    ("Ada fed 2am 4h sleep", "2:30", "13h 30m"),
    ("Ada fed 2am-245", "2:45", "13h 15m"),
  )

  lines = after_plain_day([line])
  expect shown_all(chart_of(lines).babies[0].lane.awake).last() == "5/1 2:00 to 5/1 {settled}"
  expect asleep_a_day(lines) == [asleep, "14h 00m", "14h 00m"]
}

// Lines with a feed, where "#" may have its amount or its length.
const feeds_told: [Str] = [
  "Ada fed 11pm#", "Ada fed 23:00#, up 2-3am", "Ada fed 11# up 2-3am", "all fed 11pm#, 3am#",
  "Ada woke 2am, fed 2:05#, asleep 2:30", "Feeds:\nAda 11pm#", "Ada DF 10:30pm#, Ben 10:45#",
  "11pm# Ada fed", "Ada fed 11-11:20pm#",
]

// The first two only stand for one quantity straight after a time.
const quantities: [Str] = [
  "< - >", "< + >", "<-># ", "<–> #", "<.5->#", "< to > #", "< or >#", "< 1/2 #", "< and 3/4#",
  "< 1/2->#", "<-> 1/2 #",
]

type Quantity = Int where 1 <= it <= 250

// Each way to write a rough quantity, with what comes between it and the time before it.
fn rough_quantities(low: Int, high: Int, unit: Str) -> List<Text> {
  (
    quantities[..2].map(it => " {it}#")
      + quantities[2..].flat_map(it => [" {it}", ", {it}", " - {it}"])
  ).map(it => it.replace("<", "{low}").replace(">", "{high}").replace("#", unit))
}

test "an amount never adds a feed or changes one, however roughly it's written" (
  low: Quantity,
  high: Quantity,
) {
  (form, volume) = (sim.one_of(feeds_told), sim.one_of(["oz", "ml", "OZ"]))
  plain = entries([form.replace("#", "")])
  expect plain is not none
  for amount in rough_quantities(low, high, volume) + [" {low}ish {volume}", " {low} fl {volume}"] {
    // A time by itself has no entry before a comma.
    if form.starts_with("11pm") and amount.has(',') { continue }
    line = form.replace("#", amount)
    expect (line, entries([line])) == (line, plain)
  }
}

test "an amount doesn't add a feed by its decimals, its eighths or a word before it" {
  amount =
    each("3-3.25oz", "3.25-4oz", "3,5oz", "3 1/8 oz", "2+1+1oz", "about 3 - 4oz", ": 3 - 4oz")
  expect entries(["Ada fed 11pm {amount}"]) == entries(["Ada fed 11pm"])
}

expect entries(["Ada fed 11pm 2-2:30 - 4oz"]) == entries(["Ada fed 11pm 2-2:30"])

expect entries(["Ada feed 1: 7 - 4oz"]) == entries(["Ada fed 7"])

test "a page of numbers that has lost its line breaks doesn't hang the reader" {
  expect problems([each("1-", "1 1+", "1 or ").repeat(50_000)]) == [(1, :long_line)]
}

test "a rough amount is one baby's amount after a feed of all" (low: Quantity, high: Quantity) {
  for form in [", Ada #, Ben #", " (Ada #)", " except Cleo #", " but Cleo (only #)"] {
    for amount in ["{low}-{high}oz", "{low} 1/2 oz"] {
      expect entries(["all fed 6pm" + form.replace("#", amount)]) == entries(["all fed 6pm"])
    }
  }
}

const sleeps_and_wakings: [Str] = [
  "Ada up 11pm#", "Ada nap 1pm#, fed 3pm", "Ada fed 6pm, down 7pm# fed 11pm", "Wakings:\nAda 2am#",
  "Ada 7pm-7am (up 2am#)", "Ada fed and down 7pm#",
]

test "a feed's rough length is skipped, and a sleep's or a waking's is listed" (
  low: Quantity,
  high: Quantity,
) {
  (form, other) = (sim.one_of(feeds_told), sim.one_of(sleeps_and_wakings))
  word = sim.one_of(["min", "h", "hours"])
  for length in rough_quantities(low, high, word) + [" for {low} - {high} {word}"] {
    for (written, is_feed) in [(form, true), (other, false)] {
      // After a comma, it's the length of whichever entry follows in its clause.
      if written.contains("# ") and length.has(',') { continue }
      line = written.replace("#", length)
      meant = if is_feed { entries([form.replace("#", "")]) } else { none }
      expect (line, entries([line])) == (line, meant)
    }
  }
}

test "a rough length belongs to the verb beside it, and a rough count isn't a time" {
  expect entries(["Ada up 2am, fed 10-15 min, asleep 2:30"]) == entries(["Ada up 2am, asleep 2:30"])
  expect entries(["Ada down 7pm, 10-15 min feed at 11pm"]) == entries(["Ada down 7pm, fed 11pm"])
  line = each(
    "Ada fed 2am, slept 3-4 hours",
    "Ada fed 11pm, 1-2 hours awake from 2am",
    "Ada up 1-2 hours from 11pm",
    "Ada 7pm-7am (up 1-2 hours)",
    "Ada 7pm-7am, woke 2-3 times",
  )
  expect entries([line]) is none
}

test "a time with a colon, a leading zero or four digits is still a time before an amount" {
  time = each("3:30", "3.30", "03", "0330", "3am")
  expect entries(["Ada fed 11pm {time}-4oz"]) == entries(["Ada fed 11pm, {time}"])
}

type ThreeDigits = Int where 100 <= it <= 999

test "three digits after a feed's time end it within the hour, or else are its amount" (
  start: MinuteOfDay,
  digits: ThreeDigits,
  soon: Fives,
) {
  near = (start + 10 * soon) % 720
  for number in [digits, near / 60 * 100 + near % 60].filter(it => 100 <= it <= 999) {
    minutes = (number / 100 * 60 + number % 100 - start).floor_mod(720)
    is_end = number % 100 < 60 and 0 < minutes <= 60
    time = clock_time(start, true)
    meant = if is_end { "{time} for {minutes} min" } else { time }
    for form in ["Ada fed #", "# Ada fed", "Feeds:\nAda #", "Ada up and fed #, Ben down 7pm"] {
      for dash in ["-", " - "] {
        expect entries([form.replace("#", "{time}{dash}{number}")])
          == entries([form.replace("#", meant)])
      }
    }
  }
}

test "three digits are an amount in each feed of a line, and still end a sleep or a waking" {
  (line, meant): (Str, Str) = each(
    ("Ada fed 11pm - 120, 2am - 150", "Ada fed 11pm, 2am"),
    ("Ada fed 11pm, Ben 2am - 150", "Ada fed 11pm, Ben 2am"),
    ("Ada fed 2am-300", "Ada fed 2-3am"),
    ("Ada fed 2am-301", "Ada fed 2am"),
    ("Ada fed 2am-330am", "Ada fed 2-3:30am"),
    ("Ada fed 2am till 330", "Ada fed 2-3:30am"),
    ("Ada fed 11pm, up 2am-330", "Ada fed 11pm, up 2-3:30am"),
    ("Ada fed and slept 7pm-600", "Ada fed and slept 7pm-6am"),
    ("Ada 7pm-600", "Ada 7pm-6am"),
    ("Ada fed 6:30pm, 7-630", "Ada fed 6:30pm, slept 7pm-6:30am"),
    ("Ada fed 6:30pm, 7pm-400", "Ada fed 6:30pm, slept 7pm-4am"),
  )

  expect entries([line]) is not none and entries([line]) == entries([meant])
}

expect problems(on_monday(["Ada up 2am - 180"])) == [(3, :bad_time("180"))]

test "a length with a word for a sleep changes nothing after a feed" {
  (length, word) = (each(lengths_told), each(words_for_sleep))
  for start in ["Ada fed 2am", "all DF 22:30", "2am Ada fed", "Ada down 7pm fed 2 120ml"] {
    for slept in [length, "3-4h"] {
      expect entries(["{start} {slept} {word}, up 7am"]) == entries(["{start}, up 7am"])
    }
  }
}

test "a rough length slept is a remark after a waking, and an exact one is still a sleep's own" {
  expect entries(["Ada woke 6am 10-11h sleep"]) == entries(["Ada woke 6am"])
  expect entries(["Ada fed and down 7pm 11h sleep"]) == entries(["Ada fed and slept 7pm-6am"])
}

test "a day in several styles gives its longest sleep and its rounds" {
  lines = on_monday([
    "all nap 1-2:30",
    "Dad: Ben nap 1:05-2:30",
    "Ada down 7pm, Ben 7:20, Cleo 7:45",
    "Ada dream feed 10:30pm",
    "Cleo woke 11:50, fed 11:55 120ml, asleep 12:20",
    "Ben up 12-12:40am",
    "Ada fed 2am",
    "all up 6:30",
  ])

  expect longest_sleeps(lines).last() == "4 Jan 4h 05m 19:45–23:50"
  expect nights_noted(lines).map(wording.feeds_of) == ["3 feeds in 3 rounds"]
}

test "a dream feed of all is still one with each baby's amount" {
  lines = after_plain_day([
    each("all fed 11pm (DF) (Ada 90, Ben 3-4oz)", "all fed 11pm except Cleo 60ml (dream feed)"),
  ])

  expect nights_noted(lines).map(wording.feeds_of) == ["3 feeds in 1 round"]
  expect longest_sleeps(lines) == ["4 Jan 12h 00m 19:00–07:00"]
}

test "a rough amount from zero doesn't make the reader panic" {
  expect entries(["all fed 6pm (90) {each("0-4oz", "24-4oz")} Ada"]) == entries(["all fed 6pm"])
}
