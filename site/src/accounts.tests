// A waking that either parent noted breaks the sleep.
import sim
import ./helpers { pairs }
import ./note_helpers { chart_of, longest_sleeps, on_monday, shown_all, sleeps }
import ./note_parts { Fives, Telling, account, lane_of_night, late, picture, seven_pm, six_am }
import ./wording

test "a waking can be noted inside a night" {
  expect sleeps(["4 Jan", "Ada 7pm-6am", "Ada up 1-1:30"])
    == ["4/1 19:00 to 5/1 1:00", "5/1 1:30 to 5/1 6:00"]
}

test "two accounts of a waking that touch are one waking" {
  accounts: List<Str> = each(
    ["Cleo up 1-1:15am", "Dad: Cleo up 1:15-1:30am"],
    ["Cleo woke 1am, asleep 1:15am", "Dad: Cleo woke 1:15am, asleep 1:30am"],
  )

  lines = on_monday(["all 7pm-6am"] + accounts)
  expect sleeps(lines, baby: 2) == ["4/1 19:00 to 5/1 1:00", "5/1 1:30 to 5/1 6:00"]
  expect shown_all(chart_of(lines).babies[2].lane.awake) == ["5/1 1:00 to 5/1 1:30"]
  expect longest_sleeps(lines) == ["4 Jan 6h 00m 19:00–01:00"]
}

test "two wakings that overlap run from the earlier start to the later end" {
  lines = on_monday(["all 7pm-6am", "Cleo up 1-1:30am", "Dad: Cleo up 1:05-1:35am"])
  expect shown_all(chart_of(lines).babies[2].lane.awake) == ["5/1 1:00 to 5/1 1:35"]
  expect longest_sleeps(lines) == ["4 Jan 6h 00m 19:00–01:00"]
}

test "a waking at either end of a sleep isn't sleep" {
  lines = on_monday(["Ada nap 3-4pm, 7pm-6am", "Ada up 7-7:10pm, 5:50-6am", "Tue", "Ada nap 9-10"])
  expect sleeps(lines)[1] == "4/1 19:10 to 5/1 5:50"
  expect chart_of(lines).babies[0].lane.gaps.is_empty()
}

test "a waking whose ends are on lines of their own isn't lost to the other's account" {
  waking: List<Str> = ["Ada 7pm-6am", "Ada woke 1am", "Ada asleep 1:15am"]
  expect sleeps(on_monday(waking + [each("Dad: Ada woke 1:15am", "Dad: Ada asleep 1am")]))
    == ["4/1 19:00 to 5/1 1:00", "5/1 1:15 to 5/1 6:00"]
  expect sleeps(on_monday(waking + ["Dad: Ada woke 1:15am", "Dad: Ada asleep 2am"]))
    == ["4/1 19:00 to 5/1 1:00", "5/1 2:00 to 5/1 6:00"]
}

test "a waking between two ranges isn't lost to a range that ends just as it does" {
  expect sleeps(on_monday(["Ada 7pm-1am, 2-6am", each("Dad: Ada 7pm-2am", "Dad: Ada 1-6am")]))
    == ["4/1 19:00 to 5/1 1:00", "5/1 2:00 to 5/1 6:00"]
}

test "a line's waking isn't lost among other lines' ends" {
  others: List<Str> = ["Ada asleep 1am", "Ada woke 1:05am, asleep 1:05am", "Ada up 1:10-1:15am"]
  expect sleeps(on_monday(["Ada 7pm-6am", "Ada woke 1am, asleep 1:10am"] + others))
    == ["4/1 19:00 to 5/1 1:00", "5/1 1:15 to 5/1 6:00"]
}

test "a baby is awake for just the minutes of the wakings that have a length" (
  wakings: List<(Bool, Fives, Fives)>,
) {
  var accounts = List<Text>(), awake = Set<Int>()
  for (is_range, start, length) in wakings {
    (from, to) = (late + 5 * start, late + 5 * (start + length))
    accounts.push(account(if is_range { :as_range } else { :with_length }, from, to))
    for minute in from..to { awake.add(minute) }
  }

  night = lane_of_night(accounts)
  expect night.gaps.is_empty()
  expect every minute in seven_pm..six_am {
    night.state(minute) == if awake.has(minute) { :awake } else { :asleep }
  }
}

type Relay = List<(Telling, Fives)> where 1 <= it.size <= 4

test "accounts that each begin as the last ends are one waking, however they're written" (
  relay: Relay,
  is_reversed: Bool,
) {
  var accounts = List<Text>(), settled = late
  for (telling, length) in relay {
    accounts.push(account(telling, settled, settled + 5 * length))
    settled += 5 * length
  }

  if is_reversed { accounts.reverse() }
  night = lane_of_night(accounts)
  expect pairs(night.asleep) == [(seven_pm, late), (settled, six_am)]
  expect pairs(night.awake) == [(late, settled)] and night.gaps.is_empty()
}

test "every waking breaks the sleep, whatever else was noted" (
  wakings: List<(Telling, Fives, Fives)>,
  strays: List<(Bool, Fives)>,
) {
  spans = wakings.map(((_, start, length)) => { (late + 5 * start, late + 5 * (start + length)) })

  var accounts = List.filled_by(spans.size, i => account(wakings[i].0, spans[i].0, spans[i].1))
  for (is_waking, time) in strays {
    verb = if is_waking { "woke" } else { "asleep" }
    accounts.push("Ada {verb} {wording.time_of_day(late + 5 * time)}")
  }

  night = lane_of_night(accounts)
  for i, (from, to) in spans {
    // A long gap between two ranges isn't a waking if other lines have the baby asleep for just it.
    is_filled = (strays.any(it => not it.0 and late + 5 * it.1 == from)
        or spans.any(other => other.1 == from))
      and (strays.any(it => it.0 and late + 5 * it.1 == to) or spans.any(other => other.0 == to))
    if wakings[i].0 == :between_sleeps and to - from > 20 and is_filled { continue }
    slept = night.asleep.minutes_in(Span { from, to })
    expect if wakings[i].0 is :as_range | :with_length { slept == 0 } else { slept < to - from }
  }
}

type Tellings = List<(Telling, Fives, Fives)> where it.size <= 10

type RepeatCount = Int where 0 <= it <= 10

test "a night's lines can be repeated or reordered, even where their ends meet" (
  wakings: Tellings,
  repeats: RepeatCount,
) {
  accounts = wakings.map(((telling, start, length)) => {
    account(telling, late + 5 * start, late + 5 * (start + length))
  })

  again =
    List.filled_by(repeats, _ => Sim.below(accounts.size + 1)).filter_map(it => accounts.get(it))
  expect picture(lane_of_night(accounts.reversed() + again)) == picture(lane_of_night(accounts))
}

test "the wakings that README.md gives as limits don't break the sleep" {
  lines: List<Str> = each(
    ["Ada 7pm-6am", "Ada woke 1am, asleep 1am"],
    ["Ada 7pm-1am", "Ada 2-6am", "Dad: Ada 7pm-2am"],
    ["Ada 7pm-1am", "Ada 2-6am", "Dad: Ada 1-6am"],
    ["Ada 7pm-1am, 2-6am", "Dad: Ada 1-2am"],
  )

  expect sleeps(on_monday(lines)) == ["4/1 19:00 to 5/1 6:00"]
}
