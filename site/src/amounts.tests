// Whether a number is an amount or a time.
import sim
import ./note_helpers {
  after_plain_day, asleep_a_day, chart_of, entries, feed_times, figures_of, on_monday, problems,
  shown_all,
}
import ./note_parts { Fives, MinuteOfDay, Quantity, clock_time, feeds_told, rough_quantities }

test "a rough amount or length doesn't make up a feed" {
  lines = after_plain_day([
    each(
      "Ada fed 11pm 3-4oz",
      "Ada fed 11pm, 3-4oz",
      "Ada fed 11pm 3 1/2 oz",
      "Ada fed 11pm 10-15 min",
    ),
  ])

  expect feed_times(lines) == ["4/1 23:00"] and figures_of(lines).0 == ["7h 30m"]
}

test "a time that's set off from its amount is still a feed" {
  lines = after_plain_day(["Ada fed 11pm - 4oz, 3 - 4oz"])
  expect feed_times(lines) == ["4/1 23:00", "5/1 3:00"] and figures_of(lines).0 == ["4h 00m"]
}

test "an amount never adds a feed or changes one, however roughly it's written" (
  low: Quantity,
  high: Quantity,
) {
  (form, volume) = (sim.one_of(feeds_told), sim.one_of(["oz", "ml", "OZ"]))
  plain = entries([form.replace("#", "")])
  expect plain is not none
  for amount in rough_quantities(low, high, volume) + [" {low}ish {volume}", " {low} fl {volume}"] {
    // A time by itself has no entry before a comma.
    if form.starts_with("11pm") and amount.has(',') { continue }
    line = form.replace("#", amount)
    expect (line, entries([line])) == (line, plain)
  }
}

test "an amount doesn't add a feed by its decimals, its eighths or a word before it" {
  amount =
    each("3-3.25oz", "3.25-4oz", "3,5oz", "3 1/8 oz", "2+1+1oz", "about 3 - 4oz", ": 3 - 4oz")
  expect entries(["Ada fed 11pm {amount}"]) == entries(["Ada fed 11pm"])
}

expect entries(["Ada fed 11pm 2-2:30 - 4oz"]) == entries(["Ada fed 11pm 2-2:30"])

expect entries(["Ada feed 1: 7 - 4oz"]) == entries(["Ada fed 7"])

test "a time with a colon, a leading zero or four digits is still a time before an amount" {
  time = each("3:30", "3.30", "03", "0330", "3am")
  expect entries(["Ada fed 11pm {time}-4oz"]) == entries(["Ada fed 11pm, {time}"])
}

test "a feed doesn't last as long as its amount, or as the sleep after it" {
  (line, settled, asleep): (Str, Str, Str) = each(
    ("Ada fed 2am - 120", "2:30", "13h 30m"),
    ("Ada fed 2am 4h sleep", "2:30", "13h 30m"),
    ("Ada fed 2am-245", "2:45", "13h 15m"),
  )

  lines = after_plain_day([line])
  expect shown_all(chart_of(lines).babies[0].lane.awake).last() == "5/1 2:00 to 5/1 {settled}"
  expect asleep_a_day(lines) == [asleep, "14h 00m", "14h 00m"]
}

type ThreeDigits = Int where 100 <= it <= 999

test "three digits after a feed's time end it within the hour, or else are its amount" (
  start: MinuteOfDay,
  digits: ThreeDigits,
  soon: Fives,
) {
  near = (start + 10 * soon) % 720
  for number in [digits, near / 60 * 100 + near % 60].filter(it => 100 <= it <= 999) {
    minutes = (number / 100 * 60 + number % 100 - start).floor_mod(720)
    is_end = number % 100 < 60 and 0 < minutes <= 60
    time = clock_time(start, true)
    meant = if is_end { "{time} for {minutes} min" } else { time }
    for form in ["Ada fed #", "# Ada fed", "Feeds:\nAda #", "Ada up and fed #, Ben down 7pm"] {
      for dash in ["-", " - "] {
        expect entries([form.replace("#", "{time}{dash}{number}")])
          == entries([form.replace("#", meant)])
      }
    }
  }
}

test "three digits are an amount in each feed of a line, and still end a sleep or a waking" {
  (line, meant): (Str, Str) = each(
    ("Ada fed 11pm - 120, 2am - 150", "Ada fed 11pm, 2am"),
    ("Ada fed 11pm, Ben 2am - 150", "Ada fed 11pm, Ben 2am"),
    ("Ada fed 2am-300", "Ada fed 2-3am"),
    ("Ada fed 2am-301", "Ada fed 2am"),
    ("Ada fed 2am-330am", "Ada fed 2-3:30am"),
    ("Ada fed 2am till 330", "Ada fed 2-3:30am"),
    ("Ada fed 11pm, up 2am-330", "Ada fed 11pm, up 2-3:30am"),
    ("Ada fed and slept 7pm-600", "Ada fed and slept 7pm-6am"),
    ("Ada 7pm-600", "Ada 7pm-6am"),
    ("Ada fed 6:30pm, 7-630", "Ada fed 6:30pm, slept 7pm-6:30am"),
    ("Ada fed 6:30pm, 7pm-400", "Ada fed 6:30pm, slept 7pm-4am"),
  )

  expect entries([line]) is not none and entries([line]) == entries([meant])
}

expect problems(on_monday(["Ada up 2am - 180"])) == [(3, :bad_time("180"))]
