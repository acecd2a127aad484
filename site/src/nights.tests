import ./feeds { Feed }
import ./helpers { at, chart_of_sleeps, log_of }

fn nights_if_all_sleep(sleeps: List<(Int, Int)>) -> List<Night> {
  nights_of(chart_of_sleeps([sleeps, sleeps, sleeps]))
}

fn night(minutes: Int, is_sure: Bool = true, is_in_doubt: Bool = false) -> Night {
  longest = if minutes > 0 { some(Span { from: 0, to: minutes }) } else { none }
  Night { day: minutes, longest, is_sure, is_in_doubt, shared_minutes: minutes, unknown_minutes: 0 }
}

test "a night's longest sleep runs through midnight" {
  nights = nights_if_all_sleep([(at(19), at(21, 30)), (at(22), at(26)), (at(27), at(30))])
  expect nights == [
    Night {
      day: 0,
      longest: Span { from: at(22), to: at(26) },
      is_sure: true,
      is_in_doubt: false,
      shared_minutes: 570,
      unknown_minutes: 60,
    },
  ]
}

test "a sleep that runs past either end of the night counts in full, for that night alone" {
  nights = nights_if_all_sleep([(at(18), at(32))])
  expect nights.map(it => it.minutes()) == [840, 0]
}

test "a long nap isn't a night's sleep" {
  nights = nights_if_all_sleep([(at(15), at(20)), (at(23), at(24)), (at(29), at(34))])
  expect nights[0].longest == Span { from: at(23), to: at(24) }
}

test "a night is unsure only if a longer sleep could be hiding in it" {
  whole_night = [(at(19), at(31))].list()
  short_gap = nights_of(chart_of_sleeps([whole_night, whole_night, [(at(19), at(25))]]))
  expect short_gap[0].minutes() == 360 and short_gap[0].is_sure
  long_gap = nights_of(chart_of_sleeps([whole_night, whole_night, [(at(19), at(24, 59))]]))
  expect long_gap[0].minutes() == 359 and not long_gap[0].is_sure
}

test "a longer sleep may hide in the last night, and run past the end of the chart" {
  var log = log_of([[(at(19), at(25))], [(at(19), at(25))], [(at(19), at(25))]])
  if each(false, true) { log.babies[0].feeds.push(Feed { at: at(42) }) }
  night = nights_of(Chart.of(log) else panic("there are sleeps"))[0]
  expect night.minutes() == 360 and not night.is_sure
}

test "no sleep hides across a waking, even if nothing is noted after it" {
  var log = log_of([[(at(19), at(30))], [(at(19), at(31))], [(at(19), at(25))]])
  if each(false, true) { log.babies[0].feeds.push(Feed { at: at(42) }) }
  night = nights_of(Chart.of(log) else panic("there are sleeps"))[0]
  expect night.minutes() == 360 and night.is_sure
}

test "a night with no notes isn't a night with no sleep" {
  nights = nights_if_all_sleep([(at(19), at(31)), (at(67), at(79))])
  expect nights.map(it => (it.minutes(), it.is_sure)) == [(720, true), (0, false), (720, true)]
  expect typical_minutes(nights) == 720
}

test "the typical night is the median of the sure ones, and the best may be any" {
  nights = [night(300), night(0), night(400, is_sure: false), night(100), night(60)]
  expect typical_minutes(nights) == 80 and typical_minutes(nights[..4]) == 100
  expect best(nights)?.day == 400
  expect typical_minutes(nights[2..3]) is none and best(nights[1..2]) is none
}

test "a night in doubt is neither typical nor the best, even if it's the only one" {
  nights = [night(660, is_sure: each(true, false), is_in_doubt: true), night(100), night(300)]
  expect typical_minutes(nights) == 200 and best(nights)?.day == 300
  expect typical_minutes(nights[..1]) is none and best(nights[..1]) is none
}
