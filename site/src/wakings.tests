import ./helpers { at, chart_of_sleeps }

fn tally(followed: Size, chances: Size) -> Tally {
  require followed <= chances

  Tally { followed, chances }
}

// Ben wakes 15 minutes after Ada and Cleo 16, and in the morning they all wake together.
fn one_night() -> List<Waking> {
  wakings_of(chart_of_sleeps([
    [(at(19), at(24)), (at(25), at(30))],
    [(at(19), at(24, 15)), (at(25), at(30))],
    [(at(19), at(24, 16)), (at(25), at(30))],
  ]))
}

test "a waking is followed only by a sibling who was asleep, and woke soon after" {
  expect tally_pair(one_night(), 0, 1, 15) == tally(1, 1)
  expect tally_pair(one_night(), 0, 2, 15) == tally(0, 1)
  expect tally_pair(one_night(), 1, 2, 15) == tally(1, 1)
  expect tally_pair(one_night(), 1, 0, 15) == tally(0, 0)
  expect tally_all(one_night(), 15) == tally(2, 2)
  expect tally_all(one_night(), 14) == tally(1, 2)
}

test "a waking that two siblings follow counts once" {
  expect tally_all(one_night(), 30) == tally(2, 2)
}

test "a waking is left out for a sibling whose sleep is unknown" {
  wakings =
    wakings_of(chart_of_sleeps([[(at(19), at(24))], [(at(19), at(24, 5))], [(at(9), at(10))]]))
  expect tally_pair(wakings, 0, 1, 15) == tally(1, 1)
  expect tally_pair(wakings, 0, 2, 15) == tally(0, 0)
  expect tally_all(wakings, 15) == tally(0, 0)
}

test "a sibling whose last note is waking in the same minute isn't unknown" {
  wakings =
    wakings_of(chart_of_sleeps([[(at(19), at(24))], [(at(19), at(24))], [(at(19), at(26))]]))
  expect tally_all(wakings, 15) == tally(0, 2)
}

test "a waking belongs to the days that its sleep ended in" {
  expect during(one_night(), Span { from: at(24), to: at(30) }).size == 5
}

expect tally(2, 3).percent() == 67 and tally(1, 3).percent() == 33 and tally(0, 0).percent() is none
