// Places each line's entries after those above it, and gathers them into lists. A list runs from a
// date, or from a parent's heading, down to the next of either.
import ./facts { Fact }
import ./phrases { Phrase }
import ./placing { Cursor }
import ./shifts { DateList }

pub type Lists {
  lists: List<DateList> = [],
  // The rest is about the current list, which joins the others with its first entry.
  cursors: [Cursor?; 3] = [none, none, none],
  // The cursor after the list's first entry, which a baby's own first entry is taken to be near.
  list_start: Cursor? = none,
  // Whether the list began with an entry on its date's own line.
  is_beside_date: Bool = false,
}

pub fn Lists.new() -> Lists { Lists {} }

pub fn Lists.start_another(edit self) {
  (@cursors, @list_start, @is_beside_date) = ([none, none, none], none, false)
}

pub fn Lists.pass_entry_beside_date(edit self) { @is_beside_date = true }

pub fn Lists.add(edit self, found: [Phrase], date: Int, line: Int) {
  Placed { facts: added, cursors, start } = take @place(found, date, line)
  if @list_start is none {
    @list_start = start
    @lists.push(DateList { date, is_beside_date: @is_beside_date, facts: [] })
  }

  @cursors = cursors
  @lists[@lists.size - 1].facts.append(added)
}

// The facts that `add` would make of these entries, if their date were day 0.
pub fn Lists.try_out(self, found: [Phrase]) -> List<Fact> { @place(found, 0, 0).facts }

pub fn Lists.can_place(self, found: [Phrase]) -> Bool {
  _ = @try_out(found) catch _ { return false }
  true
}

// The date of the latest entry.
pub fn Lists.last_date(self) -> Int? { @lists.last()?.date }

// The nights that a line under `date` may be about. Until its list reaches noon, it may still be
// about the small hours of its own date.
pub fn Lists.nights_of_line(self, date: Int) -> List<Int> {
  is_past_noon = @list_start is not none and @lists[@lists.size - 1].reaches_noon()
  if is_past_noon { [date] } else { [date - 1, date] }
}

// Every fact, with the night shifts moved to their mornings.
pub fn Lists.into_facts(take self) -> List<Fact> { shifts.place(take @lists) }

// A line's facts, the cursors after it, and the cursor after its first entry.
data Placed { facts: List<Fact>, cursors: [Cursor?; 3], start: Cursor? }

// This works on a copy of the cursors, so that a line that fails partway leaves no trace.
fn Lists.place(self, found: [Phrase], date: Int, line: Int) -> Placed {
  var cursors = @cursors, added = List<Fact>(), line_start: Cursor? = none
  for index, phrase in found {
    for baby in phrase.babies {
      var cursor = cursors[baby] else @first_cursor()
      is_new_to_line = index > 0 and not added.any(fact => fact.baby == baby)
      if is_new_to_line and line_start is some(sibling) { cursor.move_near(sibling) }
      var events = facts.events_of(phrase, date, edit cursor)
      if phrase.only_fed.has(baby) { events.retain(event => event is :fed(_)) }

      // In "all woke 6am, Ada 6:15", the second time is a waking too, and isn't "still awake".
      if found[..index].all(it => it.babies == phrase.babies or not it.babies.has(baby))
          and added.last_where(it => it.baby == baby and it.event is not :fed(_)) is some(before) {
        events = events.map(event => event.following(before.event))
      }

      added.append(events.map(event => Fact { line, baby, event }))
      if line_start is none { line_start = copy cursor }
      cursors[baby] = cursor
    }
  }

  Placed { facts: added, cursors, start: line_start }
}

fn Lists.first_cursor(self) -> Cursor {
  var cursor = Cursor()
  if @list_start is some(sibling) { cursor.move_near(sibling) }
  cursor
}
