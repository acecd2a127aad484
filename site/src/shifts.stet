// Moves a night shift to the morning that it means.
//
// Read by itself, a list of small hours is on its own date. Only the date's other lists can show
// that it goes on from that date's evening.
import ./clock { day, hour, morning, noon }
import ./facts { Fact }

// A list that runs from before this into the afternoon isn't keeping each night under one date.
const dawn = 5 * hour

// The entries from a date, or from a heading such as "Dad's notes", down to the next of either.
// A date that shares its line with an entry is the calendar's.
pub data DateList { date: Int, is_beside_date: Bool, facts: List<Fact> }

fn DateList.starts_before(self, time: Int, fact: Fact) -> Bool {
  fact.event.start() < @date * day + time
}

pub fn DateList.reaches_noon(self) -> Bool {
  @facts.any(fact => fact.event.end() >= @date * day + noon)
}

fn DateList.is_night_shift(self) -> Bool {
  not @is_beside_date
    and @facts.first() is some(first)
    and @starts_before(morning, first)
    and not @reaches_noon()
}

fn DateList.is_by_calendar(self) -> Bool {
  @facts.any(fact => @starts_before(dawn, fact)) and @reaches_noon()
}

// The facts of all the lists, in the order that they were written.
pub fn place(take lists: List<DateList>) -> List<Fact> {
  // A list that starts beside its date never moves, whatever the other lists are.
  claim every list in old lists {
    if list.is_beside_date {
      every fact in list.facts { result.has(fact) }
    }
  }

  var reaching_noon = Set<Int>(), by_calendar = Set<Int>()
  for list in lists {
    if list.reaches_noon() { reaching_noon.add(list.date) }
    if list.is_by_calendar() { by_calendar.add(list.date) }
  }

  var placed = List<Fact>()
  for list in take lists {
    if list.is_night_shift() and reaching_noon.has(list.date) and not by_calendar.has(list.date) {
      placed.append(list.facts.map(fact => Fact { ..fact, event: fact.event.later_by(day) }))
    } else {
      placed.append(take list.facts)
    }
  }

  placed
}
