// Lemmas for the claims in study.stet.
part of study

spec fn are_by_day(all: [Night]) -> Bool {
  every later in 0..all.size {
    every earlier in 0..later { all[earlier].day < all[later].day }
  }
}

// The days from one counted night to another have no other counted nights than those between them.
proof fn a_run_of_counted_nights(all: [Night], days: Days, from: Int, to: Int, run: Days) {
  spec counted = all.filter(night => days.first <= night.day <= days.last).filter(nights.counts)

  require are_by_day(all) and 0 <= from < to <= counted.size
  require run == Days.between(counted[from].day, counted[to - 1].day)

  claim all.filter(night => run.first <= night.day <= run.last).filter(nights.counts)
    == counted[from..to].filter(nights.counts)

  prove are_by_day(counted)
  fewer_days(all, days, run)
  prove counted == counted[..from] + counted[from..to] + counted[to..]
  prove counted[..from].filter(night => run.first <= night.day <= run.last) == []
  prove counted[to..].filter(night => run.first <= night.day <= run.last) == []
  prove counted[from..to].filter(night => run.first <= night.day <= run.last) == counted[from..to]
  prove counted.filter(night => run.first <= night.day <= run.last) == counted[from..to]
}

proof fn fewer_days(all: [Night], days: Days, run: Days) {
  require days.first <= run.first and run.last <= days.last
  claim all.filter(night => run.first <= night.day <= run.last).filter(nights.counts)
    == all
      .filter(night => days.first <= night.day <= days.last)
      .filter(nights.counts)
      .filter(night => run.first <= night.day <= run.last)

  if all.size > 0 { fewer_days(all[..all.size - 1], days, run) }
}
