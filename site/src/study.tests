import ./helpers { at, chart_of_sleeps }

// Ada and Ben sleep from 7 pm to 7 am, with a nap at 1 pm. Cleo is awake for the start of each
// night, and sleeps its last `hours`. She has a nap of her own at 6 pm.
fn study_of(hours: [Int]) -> Study {
  var twins = List<(Int, Int)>(), cleo = List<(Int, Int)>()
  for day, slept in hours {
    start = 24 * day
    twins.extend([(at(start + 13), at(start + 14)), (at(start + 19), at(start + 31))])
    cleo.extend([(at(start + 13), at(start + 14)), (at(start + 18), at(start + 19))])
    cleo.push((at(start + 31 - slept), at(start + 31)))
  }

  Study.of(chart_of_sleeps([twins, twins, cleo]))
}

test "being in step is the share of anyone's sleep that all three had" {
  study = study_of([6, 10])
  expect study.in_step(Days.between(0, 0)) == 50  // 7 of 14 hours.
  expect study.in_step(Days.between(1, 1)) == 79  // 11 of 14 hours.
  expect study.in_step(Days.between(5, 6)) is none
}

test "time that's unknown for one baby counts neither for nor against being in step" {
  night = [(at(19), at(31))].list()
  study = Study.of(chart_of_sleeps([night, night, [(at(19), at(22))]]))
  expect study.in_step(study.chart.days) == 100
}

test "a trend compares the first seven nights with the last seven" {
  study = study_of([6, 6, 6, 7, 7, 7, 7, 11, 11, 8, 8, 8, 9, 9, 9, 9])
  (early, late) = (Days.between(0, 6), Days.between(9, 15))
  expect study.sleep_trend(study.chart.days)
    == Trend { early, late, before: 420, after: 540, direction: :up }
  expect study.step_trend(study.chart.days)
    == Trend { early, late, before: 54, after: 68, direction: :up }
  expect study.weeks() == [Days.between(0, 6), Days.between(7, 13), Days.between(14, 15)]
}

test "a few nights are compared by halves, and fewer than four aren't compared" {
  study = study_of([8, 8, 8, 8, 6, 6])
  expect study.sleep_trend(Days.between(0, 3))?.direction == :level
  expect study.sleep_trend(Days.between(2, 5)) == Trend {
    early: Days.between(2, 3),
    late: Days.between(4, 5),
    before: 480,
    after: 360,
    direction: :down,
  }

  expect study.sleep_trend(Days.between(3, 5)) is none
    and study.step_trend(Days.between(3, 5)) is none
}
