// Lemmas for the claims in wakings.stet.
part of wakings

proof fn count_by_times(wakings: [Waking], baby: Baby, f: fn(Waking) -> Bool, g: fn(Int) -> Bool) {
  require every waking in wakings {
    if waking.baby == baby { f(waking) == g(waking.at) }
  }

  claim wakings.count(waking => waking.baby == baby and f(waking))
    == times_of(wakings, baby).count(g)
}

proof fn count_by_babies(wakings: [Waking], g: fn(Baby, Int) -> Bool) {
  claim wakings.count(waking => g(waking.baby, waking.at))
    == times_of(wakings, 0).count(at => g(0, at))
      + times_of(wakings, 1).count(at => g(1, at))
      + times_of(wakings, 2).count(at => g(2, at))

  // Each baby's count is one of its wakings, and every waking is of just one baby.
  count_by_times(wakings, 0, it => g(it.baby, it.at), at => g(0, at))
  count_by_times(wakings, 1, it => g(it.baby, it.at), at => g(1, at))
  count_by_times(wakings, 2, it => g(it.baby, it.at), at => g(2, at))
  count_splits(wakings, it => g(it.baby, it.at))
}

proof fn count_splits(wakings: [Waking], f: fn(Waking) -> Bool) {
  claim wakings.count(f)
    == wakings.count(it => it.baby == 0 and f(it))
      + wakings.count(it => it.baby == 1 and f(it))
      + wakings.count(it => it.baby == 2 and f(it))
}

proof fn times_in_window(wakings: [Waking], baby: Baby, window: Span) {
  claim times_of(wakings.filter(waking => window.from < waking.at <= window.to), baby)
    == times_of(wakings, baby).filter(at => window.from < at <= window.to)
}
