// Gives a sleep for all back to a baby who's only excepted for waking or feeding in it, as Cleo is
// in "all 7pm-6am but Cleo up 2-2:30am".
import ./facts { Fact }
import ./phrases { Phrase }

// Returns none if no baby is excepted in that way. `facts_of` places a line's phrases, since only
// the lines above can settle which minutes they mean.
pub fn give_sleep<E>(
  found: [Phrase],
  facts_of: fn([Phrase]) -> List<Fact> fails E,
) -> List<Phrase>? {
  var kept: List<Phrase> = found
  for index, own in found {
    if own.excepted.is_empty() or not own.begins_with_waking_or_feed() { continue }
    for_all = found[..index].find_last_where(phrase => phrase.is_all) else continue
    if not found[for_all].is_whole_sleep() { continue }
    for baby in own.excepted {
      var tried = copy kept
      tried[for_all].babies.push(baby)
      tried[for_all].babies.sort()
      hers = facts_of(tried[..index + 1]).filter(fact => fact.baby == baby)
      if hers.last_where(fact => fact.event is :slept(_)) is some(sleep)
          and hers.last() is some(waking)
          and sleep.event.start() < waking.event.start() < sleep.event.end() {
        kept = tried
      }
    }
  }

  if kept == found { none } else { kept }
}
