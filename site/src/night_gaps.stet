// Finds where the notes are silent for much of a night, which is no sign that a baby was awake.
import ./accounts { WholeWaking }
import ./clock { day, hour }
import ./joining
import ./lane { Mark }
import ./stretches { Span, Stretches, covers }

const dead_of_night = Span { from: 22 * hour, to: day + 6 * hour }
const longest_gap = 3 * hour

// The long gaps at night from one mark to the next, other than wakings that were written whole.
pub fn find(marks: [Mark], wakings: [WholeWaking]) -> Stretches {
  claim every minute: Int {
    result.has(minute) == joining.is_in_night_gap(marks, wakings, minute)
  }

  all = marks + wakings.map(waking => waking.start) + wakings.map(waking => waking.end)
  sorted = all.sorted_by(mark => mark.at)
  proof joining.same_long_gaps(sorted, joining.all_marks(marks, wakings))
  long_gaps(sorted).without(Stretches.of(wakings.map(waking => waking.span())))
}

fn long_gaps(marks: [Mark]) -> Stretches {
  proved require marks.sorted((a, b) => a.at < b.at)
  claim every minute: Int { result.has(minute) == joining.is_in_long_gap(marks, minute) }

  var found = List<Span>()
  for i in 1..marks.size {
    invariant every minute: Int {
      covers(found, minute)
        == (i <= marks.size and minute < marks[i - 1].at and joining.is_in_long_gap(marks, minute))
    }

    (from, to) = (marks[i - 1].at, marks[i].at)
    if from < to and is_long(Span { from, to }) { found.push(Span { from, to }) }
  }

  Stretches.of(found)
}

// Two nights are enough to look at, since a gap that reaches a third has all of the second in it.
fn is_long(gap: Span) -> Bool {
  claim result == joining.is_long_at_night(gap.from, gap.to)

  first = clock.day_of(gap.from)
  for number in [first, first + 1] {
    minutes = gap.overlap(dead_of_night.later_by(number * day))
    prove minutes == max(0, joining.minutes_at_night(gap.from, gap.to, number))
    if minutes > longest_gap { return true }
  }

  false
}
