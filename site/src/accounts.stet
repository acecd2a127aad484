// Joins the parents' accounts of a waking, so that the rules for joining sleeps can't wear it away.
import ./joining
import ./lane { Mark, is_in_order, leeway, longest_awake }
import ./stretches { Span, Stretches }

part proofs/accounts

// A waking whose two ends are known to belong together, as in "up 1-1:30am".
pub data WholeWaking { start: Mark, end: Mark }
  where start.at < end.at and start.change != :fell_asleep and end.change == :fell_asleep

pub fn WholeWaking.span(self) -> Span { Span { from: @start.at, to: @end.at } }

// All the marks in order, less those that fall within a waking.
pub fn join(marks: [Mark], wakings: [WholeWaking]) -> List<Mark> {
  claim is_in_order(result)
  claim every mark: Mark {
    result.has(mark) == joining.kept_marks(marks, wakings).has(mark)
  }

  claim every waking in wakings {
    every minute in waking.start.at..waking.end.at { is_held_awake(result, minute) }
  }

  claim every mark in marks {
    if mark.change == :still_awake {
      every i in 1..result.size {
        if result[i - 1].at <= mark.at < result[i].at { result[i - 1].change == :still_awake }
      }
    }
  }

  all = in_order(marks + wakings.map(waking => waking.start) + wakings.map(waking => waking.end))
  proof joining.reordering_says_no_more(all, joining.all_marks(marks, wakings))
  proof joining.same_hidden(all, joining.all_marks(marks, wakings))
  joined = wakings + hidden_wakings(all)
  prove every minute: Int {
    joining.is_written(joined, minute)
      == joining.is_in_waking(joining.all_marks(marks, wakings), wakings, minute)
  }

  outside(all, joined)
}

fn in_order(marks: [Mark]) -> List<Mark> {
  claim is_in_order(result) and every mark: Mark { result.has(mark) == marks.has(mark) }

  marks.sorted_by(mark => (mark.at, Int(mark.change), Int(mark.source)))
}

// Whether the mark before a minute isn't a falling asleep, and the one after it isn't a waking.
spec fn is_held_awake(marks: [Mark], minute: Int) -> Bool {
  every i in 1..marks.size {
    if marks[i - 1].at <= minute < marks[i].at {
      marks[i - 1].change != :fell_asleep and marks[i].change != :woke
    }
  }
}

spec fn has_ends(marks: [Mark], wakings: [WholeWaking]) -> Bool {
  every waking in wakings { marks.has(waking.start) and marks.has(waking.end) }
}

fn outside(marks: [Mark], wakings: [WholeWaking]) -> List<Mark> {
  proved require is_in_order(marks) and has_ends(marks, wakings)
  claim is_in_order(result)
  claim every mark: Mark {
    result.has(mark)
      == (marks.has(mark)
        and not (mark.change == :fell_asleep and joining.is_written(wakings, mark.at))
        and not (mark.change == :woke and joining.is_written(wakings, mark.at - 1)))
  }

  claim every waking in wakings {
    every minute in waking.start.at..waking.end.at { is_held_awake(result, minute) }
  }

  awake = Stretches.of(wakings.map(waking => waking.span()))
  kept = marks.filter(mark => not is_within(mark, awake))
  prove every minute: Int {
    if awake.has(minute) { is_held_awake(kept, minute) }
  } by {
    if awake.around(minute) is some(stretch) {
      prove awake.has(stretch.from) and not awake.has(stretch.from - 1)
      prove awake.has(stretch.to - 1) and not awake.has(stretch.to)
      prove wakings.any(waking => waking.start.at == stretch.from)
      prove wakings.any(waking => waking.end.at == stretch.to)
      prove kept.any(mark => mark.at == stretch.from)
      prove kept.any(mark => mark.at == stretch.to)
    }
  }

  kept
}

// A baby doesn't fall asleep in a minute that it's awake for, or wake just after one.
fn is_within(mark: Mark, awake: Stretches) -> Bool {
  match mark.change {
    :fell_asleep => awake.around(mark.at) is not none
    :woke => awake.around(mark.at - 1) is not none
    :still_awake => false
  }
}

// A minute with both a waking and a falling asleep. It's usually where two halves of a sleep meet,
// but it may be where a waking meets another entry, and is hidden.
fn is_seam(minute: [Mark]) -> Bool {
  minute.any(mark => mark.change == :woke) and minute.any(mark => mark.change == :fell_asleep)
}

fn hidden_wakings(marks: [Mark]) -> List<WholeWaking> {
  proved require is_in_order(marks)
  claim has_ends(marks, result)
  claim every minute: Int {
    joining.is_written(result, minute) == joining.is_in_hidden(marks, minute)
  }

  minutes = marks.chunks_by(mark => mark.at)
  proof joining.chunks_are_minutes(marks)
  seams = Set.of(minutes.filter(is_seam).map(minute => minute[0].at))
  prove every run in minutes { is_seam(run) == joining.is_seam(marks, run[0].at) }
  prove every at: Int { seams.has(at) == joining.is_seam(marks, at) }
  proof joining.hidden_at_seams(marks)
  if seams.is_empty() { return [] }
  (beside_seams(marks) + lost_from_lines(marks, seams)).filter(
    waking => waking.span().length() <= longest_awake
  )
}

fn beside_seams(marks: [Mark]) -> List<WholeWaking> {
  proved require is_in_order(marks)
  claim has_ends(marks, result)
  claim every waking in result { joining.is_beside_seam(marks, waking.start, waking.end) }
  claim every start in marks {
    every end in marks {
      if joining.is_beside_seam(marks, start, end) { has_waking(result, start.at, end.at) }
    }
  }

  minutes = marks.chunks_by(mark => mark.at)
  proof joining.chunks_are_minutes(marks)
  var found = List<WholeWaking>(), awake_since: Mark? = none
  for i in 1..minutes.size {
    invariant if awake_since is some(start) { marks.has(start) }
    invariant every waking in found { joining.is_beside_seam(marks, waking.start, waking.end) }
    invariant if i <= minutes.size and awake_since is some(start) {
      is_waking_before(marks, start, minutes[i - 1][0].at)
    }

    invariant if i <= minutes.size {
      is_only_waking_before(marks, awake_since, minutes[i - 1][0].at)
    }

    invariant if i <= minutes.size { has_all_by(marks, found, minutes[i - 1][0].at) }

    (here, next) = (minutes[i - 1], minutes[i])
    proof minutes_adjoin(marks, minutes, i)
    woke = here.first_where(mark => mark.change != :fell_asleep)
    if not is_seam(here) { awake_since = woke }
    if is_seam(here) and here.any(mark => mark.source == :open_range) { awake_since = none }
    if is_seam(here) == is_seam(next) { continue }
    end = next.first_where(mark => mark.change == :fell_asleep) else continue

    // With only seams from a waking to a falling asleep, each account ends as another begins.
    if is_seam(here) and awake_since is some(start) { found.push(WholeWaking { start, end }) }

    // One end of a short waking may be noted twice. But ranges that meet are still two halves,
    // unless somebody wrote that the baby woke.
    is_said = here.any(mark => mark.source != :range)
      or (is_seam(next) and next.any(mark => mark.source != :range))
    if is_said and woke is some(start) and end.at - start.at <= leeway {
      found.push(WholeWaking { start, end })
    }
  }

  found
}

// The wakings that have both their ends in one line, and are still within a sleep at its widest.
fn lost_from_lines(marks: [Mark], seams: Set<Int>) -> List<WholeWaking> {
  proved require is_in_order(marks)
    and every at: Int { seams.has(at) == joining.is_seam(marks, at) }
  claim has_ends(marks, result)
  claim every waking in result { joining.is_lost_from_line(marks, waking.start, waking.end) }
  claim every start in marks { has_all_from(marks, result, start) }

  asleep = lane.widest_sleeps(marks)
  var found = List<WholeWaking>()
  lines = marks.group_by(mark => mark.line)
  for number, line in lines {
    invariant has_ends(marks, found)
    invariant every waking in found { joining.is_lost_from_line(marks, waking.start, waking.end) }
    invariant every start in marks {
      if not _rest.has(start.line) { has_all_from(marks, found, start) }
    }

    spec earlier = found
    prove identical(line, marks.filter(mark => mark.line == number))
    proof joining.told_by_index(marks, line, number)
    for i in 1..line.size {
      invariant has_ends(marks, found)
      invariant every waking in found { joining.is_lost_from_line(marks, waking.start, waking.end) }
      invariant every waking in earlier { found.has(waking) }
      invariant every k in 1..min(i, line.size) {
        if joining.is_lost_from_line(marks, line[k - 1], line[k]) {
          has_waking(found, line[k - 1].at, line[k].at)
        }
      }

      (start, end) = (line[i - 1], line[i])
      if start.change == :fell_asleep or end.change != :fell_asleep or start.at == end.at {
        continue
      }

      // A long gap between two ranges may just be the part of a sleep that the other parent noted.
      is_filled = start.source == :range
        and end.at - start.at > leeway
        and seams.has(start.at)
        and seams.has(end.at)
      proof joining.is_one_sleep(marks, asleep, start.at, end.at)
      if not is_filled and asleep.around(start.at) is some(sleep) and end.at <= sleep.to {
        found.push(WholeWaking { start, end })
      }
    }
  }

  found
}
