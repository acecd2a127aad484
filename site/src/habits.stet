// A baby's usual day: how likely it is to be asleep at each time.
import ./clock { Days }
import ./lane { Lane }
import ./stretches { Stretches }

pub const slot_minutes = 15
pub const slot_count = clock.day / slot_minutes

// For each quarter of an hour from 7 am, the share of its known minutes that were slept. It's none
// where nothing is known on any of the days.
pub fn usual_day(lane: Lane, days: Days) -> List<F64?> {
  (asleep, awake) = (minutes_by_slot(lane.asleep, days), minutes_by_slot(lane.awake, days))
  List.filled_by(slot_count, slot => {
    known = asleep[slot] + awake[slot]
    if known == 0 { none } else { some(F64(asleep[slot]) / F64(known)) }
  })
}

fn minutes_by_slot(stretches: Stretches, days: Days) -> List<Int> {
  window = days.span()
  var slots = List.filled(slot_count, 0)
  for span in stretches.spans {
    var at = max(span.from, window.from) - window.from
    end = min(span.to, window.to) - window.from
    while at < end {
      slot_end = min((at / slot_minutes + 1) * slot_minutes, end)
      slots[at / slot_minutes % slot_count] += slot_end - at
      at = slot_end
    }
  }

  slots
}
