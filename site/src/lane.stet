// Turns what was noted about one baby into the times that it was asleep, awake or unknown.
//
// Both parents' entries become marks on one line, and each mark is judged against the next.
import ./accounts { WholeWaking }
import ./clock { hour }
import ./joining
import ./night_gaps
import ./pairing { rank }
import ./stretches { Span, Stretches, covers }

// Two parents' times for the same moment may differ by this many minutes.
pub const leeway = 20

// Anything longer than these is taken to hide an entry that was forgotten.
pub const longest_sleep = 14 * hour
pub const longest_awake = 6 * hour

// Within a minute a waking sorts first, so a sleep that starts as another ends carries it on. Being
// still awake sorts last, so no sleep goes on from that minute.
pub type Change = woke | fell_asleep | still_awake

// A mark is one end of "1-2pm", or stands alone as in "woke 2pm". Or it's the known end of a sleep
// such as "1pm-?", or of a waking such as "up 1am-?".
pub type Source = range | single | open_range | open_waking

pub data Mark { at: Int, change: Change, source: Source, line: Int }

pub type State = asleep | awake | unknown

pub table Reason   | description: Str {
  waking_forgotten | "fell asleep, but no waking was noted"
  start_forgotten  | "woke, but falling asleep wasn't noted"
  never_settled    | "went down, but was later still awake"
  waking_left_open | "was awake, but nobody knew for how long"
  nothing_noted    | "has no sleep noted for over 6 hours"
  night_gap        | "has no sleep noted for much of the night"
}

// A time that's unknown, and the line of the notes that it's best mended beside.
pub data Gap { span: Span, reason: Reason, line: Int }

pub type Lane {
  pub readonly asleep: Stretches,
  pub readonly awake: Stretches,
  pub readonly gaps: List<Gap>,
  // The minutes at which two halves of a sleep meet. If one half is unknown, the other's stretch
  // stops there, though the sleep didn't.
  pub readonly joints: Set<Int>,
}
  // No minute is both asleep and awake.
  claim every minute: Int { not (@asleep.has(minute) and @awake.has(minute)) }
  // The time of a listed forgotten entry is neither.
  claim every minute: Int {
    if is_listed(@gaps, minute) { not @asleep.has(minute) and not @awake.has(minute) }
  }

pub spec fn is_listed(gaps: [Gap], minute: Int) -> Bool {
  any gap in gaps { gap.span.has(minute) }
}

// Whether a lane has just the sleep, the time awake and the forgotten entries that these say.
pub spec fn Lane.follows(self, marks: [Mark], wakings: [WholeWaking], whole: Span) -> Bool {
  kept = joining.kept_marks(marks, wakings)
  every minute: Int {
    seems_awake = pairing.is_awake(kept, minute)
    is_silent = joining.is_in_night_gap(marks, wakings, minute)
    @asleep.has(minute) == pairing.is_asleep(kept, minute)
      and @awake.has(minute) == (seems_awake and not is_silent)
      and is_listed(@gaps, minute)
        == (pairing.is_forgotten(kept, whole, minute) or (seems_awake and is_silent))
      and @joints.has(minute) == pairing.is_joint(kept, minute)
  }
}

// `whole` is the time that the chart covers.
pub fn Lane.of(marks: [Mark], whole: Span, wakings: [WholeWaking] = []) -> Lane {
  claim result.follows(marks, wakings, whole)

  // No minute of a waking that was written whole is sleep, whatever else was noted.
  claim every waking in wakings {
    every minute in waking.start.at..waking.end.at { not result.asleep.has(minute) }
  }

  // Nor is a minute in which the baby was noted as still awake.
  claim every mark in marks {
    if mark.change == :still_awake { not result.asleep.has(mark.at) }
  }

  sorted = accounts.join(marks, wakings)
  proof pairing.alike_agree(sorted, joining.kept_marks(marks, wakings), whole)
  prove every minute: Int { pairing.has_one_state(sorted, whole, minute) } by {
    pairing.states_are_apart(sorted, whole, minute)
  }

  proof pairing.sleep_between_by_index(sorted)
  seems_awake = waking_hours(sorted)
  silent = seems_awake.intersection(night_gaps.find(marks, wakings))
  Lane {
    asleep: widest_sleeps(sorted).without(woken(sorted)),
    awake: seems_awake.without(silent),
    gaps: gaps(sorted, whole) + gaps_at_night(sorted, silent),
    joints: joints(sorted),
  }
}

// The lane with some of its unknown time made known, and no longer listed.
pub fn Lane.filled_in(self, asleep: Stretches, awake: Stretches) -> Lane {
  proved require every minute: Int {
    Int(asleep.has(minute))
        + Int(awake.has(minute))
        + Int(@asleep.has(minute) or @awake.has(minute))
      <= 1
  }

  claim every minute: Int {
    result.asleep.has(minute) == (@asleep.has(minute) or asleep.has(minute))
      and result.awake.has(minute) == (@awake.has(minute) or awake.has(minute))
      and is_listed(result.gaps, minute)
        == (is_listed(@gaps, minute) and not (asleep.has(minute) or awake.has(minute)))
      and result.joints.has(minute) == @joints.has(minute)
  }

  Lane {
    asleep: @asleep.union(asleep),
    awake: @awake.union(awake),
    gaps: gaps_without(@gaps, asleep.union(awake)),
    joints: @joints,
  }
}

// The lane with these minutes of its sleep spent awake.
pub fn Lane.awake_for(self, minutes: Stretches) -> Lane {
  proved require every minute: Int {
    if minutes.has(minute) { @asleep.has(minute) }
  }

  claim every minute: Int {
    result.asleep.has(minute) == (@asleep.has(minute) and not minutes.has(minute))
      and result.awake.has(minute) == (@awake.has(minute) or minutes.has(minute))
      and is_listed(result.gaps, minute) == is_listed(@gaps, minute)
      and result.joints.has(minute) == (@joints.has(minute) and not minutes.has(minute))
  }

  Lane {
    asleep: @asleep.without(minutes),
    awake: @awake.union(minutes),
    gaps: @gaps,
    joints: Set.of(@joints.keys().filter(at => minutes.around(at) is none)),
  }
}

// The minutes at which a sleep ended in a waking.
pub fn Lane.wakings(self) -> List<Int> {
  claim every minute: Int { result.has(minute) == @wakes_at(minute) }

  @asleep.spans.map(sleep => sleep.to).filter(at => not @joints.has(at))
}

pub spec fn Lane.wakes_at(self, minute: Int) -> Bool {
  not @joints.has(minute) and any sleep in @asleep.spans { sleep.to == minute }
}

pub fn Lane.known(self) -> Stretches { @asleep.union(@awake) }

pub fn Lane.state(self, minute: Int) -> State {
  claim (result == :asleep) == @asleep.has(minute)
  claim (result == :unknown) == not (@asleep.has(minute) or @awake.has(minute))

  if @asleep.around(minute) is not none { return :asleep }
  if @awake.around(minute) is not none { :awake } else { :unknown }
}

// Whether two neighboring marks are one moment that was noted twice. Two ranges that begin or end
// side by side must overlap, so they're the same sleep however far apart their ends are.
pub fn are_twins(a: Mark, b: Mark) -> Bool {
  if a.change == :still_awake { return false }
  a.change == b.change and (b.at - a.at <= leeway or (a.source == :range and b.source == :range))
}

// Whether the mark at `index` ends a sleep that the one before it begins.
fn is_sleep(marks: [Mark], index: Size) -> Bool {
  require 1 <= index < marks.size
  claim if is_in_order(marks) {
    result == pairing.are_paired(marks, marks[index - 1], marks[index])
  }

  (a, b) = (marks[index - 1], marks[index])
  if a.change != :fell_asleep or b.change != :woke or b.at - a.at > longest_sleep { return false }
  if a.source == :range or b.source == :range { return true }

  // An end that one parent didn't know can only be supplied by the other's account of both ends.
  marks[first_twin(marks, index - 1)..index].any(mark => mark.source != :open_range)
    and marks[index..last_twin(marks, index) + 1].any(mark => mark.source != :open_range)
}

fn Mark.is_lone_waking(self) -> Bool { @change == :woke and @source == :single }

// For each mark, whether it's a waking that's a time by itself, or a later note of one.
fn still_up(marks: [Mark]) -> List<Bool> {
  proved require is_in_order(marks)
  claim result.size == marks.size
    and every i in 0..marks.size { result[i] == pairing.is_still_up(marks, marks[i]) }

  var up = List<Bool>()
  for i, mark in marks {
    invariant up.size == i and every k in 0..i { up[k] == pairing.is_still_up(marks, marks[k]) }

    carries_on =
      i > 0 and up[i - 1] and mark.change != :fell_asleep and mark.at - marks[i - 1].at <= leeway
    up.push(mark.is_lone_waking() or carries_on)
  }

  up
}

// The minutes from each waking that's a time by itself to the next falling asleep, or else to the
// last mark.
fn woken(marks: [Mark]) -> Stretches {
  proved require is_in_order(marks)
  claim every minute: Int {
    result.has(minute)
      == (pairing.has_woken(marks, minute) and any mark in marks { minute < mark.at })
  }

  var spans = List<Span>(), has_woken = false
  for i, mark in marks {
    invariant has_woken == pairing.has_woken_before(marks, i)
    invariant every minute: Int {
      covers(spans, minute)
        == (i > 0 and minute < marks[i - 1].at and pairing.has_woken(marks, minute))
    }

    if has_woken and marks[i - 1].at < mark.at {
      spans.push(Span { from: marks[i - 1].at, to: mark.at })
    }

    has_woken = mark.is_lone_waking() or (has_woken and mark.change != :fell_asleep)
  }

  Stretches.of(spans)
}

fn is_awake(marks: [Mark], open: [Mark], a: Mark, b: Mark, is_still_up: Bool) -> Bool {
  proved require are_open_wakings(marks, open) and is_still_up == pairing.is_still_up(marks, a)
  claim result == pairing.stays_awake(marks, a, b)

  if b.change == :woke { return is_still_up and b.at - a.at <= leeway }
  a.change != :fell_asleep
    and b.at - a.at <= longest_awake
    and not (is_left_open(marks, open, a) or is_left_open(marks, open, b))
}

// Whether a mark is the known end of a waking such as "up 1am-?", which nobody noted plainly too.
// `open` has those ends, which are few, so that most marks need no search.
pub fn is_left_open(marks: [Mark], open: [Mark], mark: Mark) -> Bool {
  proved require are_open_wakings(marks, open)
  claim result == pairing.is_left_open(marks, mark)

  open.any(other => is_near(other, mark))
    and not marks.any(other => other.source == :single and is_near(other, mark))
}

fn is_near(a: Mark, b: Mark) -> Bool { a.change == b.change and (a.at - b.at).abs() <= leeway }

pub fn open_wakings(marks: [Mark]) -> List<Mark> {
  marks.filter(mark => mark.source == :open_waking)
}

pub spec fn are_open_wakings(marks: [Mark], open: [Mark]) -> Bool {
  every mark: Mark {
    open.has(mark) == (marks.has(mark) and mark.source == :open_waking)
  }
}

pub spec fn is_in_order(marks: [Mark]) -> Bool {
  every later in 0..marks.size {
    every earlier in 0..later {
      marks[earlier].at <= marks[later].at and rank(marks[earlier]) <= rank(marks[later])
    }
  }
}

// Each sleep, from the first note of its start to the last note of its end.
pub fn widest_sleeps(marks: [Mark]) -> Stretches {
  proved require is_in_order(marks)
  claim every minute: Int { result.has(minute) == pairing.may_be_asleep(marks, minute) }

  var spans = List<Span>()
  for i in 1..marks.size {
    invariant every minute: Int {
      covers(spans, minute) == any k in 1..min(i, marks.size) {
        pairing.is_in_sleep(marks, marks[k - 1], marks[k], minute)
      }
    }

    if not is_sleep(marks, i) { continue }
    (from, to) = (marks[first_twin(marks, i - 1)].at, marks[last_twin(marks, i)].at)
    prove every minute: Int {
      pairing.is_in_sleep(marks, marks[i - 1], marks[i], minute) == (from <= minute < to)
    }

    if from < to { spans.push(Span { from, to }) }
  }

  proof pairing.asleep_by_index(marks)
  Stretches.of(spans)
}

pub fn first_twin(marks: [Mark], index: Size) -> Size {
  require index < marks.size
  claim result <= index and marks[result].change == marks[index].change
  claim every i in result + 1..index + 1 { are_twins(marks[i - 1], marks[i]) }
  claim if is_in_order(marks) and marks[index].change != :still_awake {
    every mark in marks {
      pairing.is_one_moment(marks, mark, marks[index])
        == (rank(marks[result]) <= rank(mark) <= rank(marks[index]))
    }
  }

  var first = index
  while first > 0 and are_twins(marks[first - 1], marks[first]) { first -= 1 }

  // The twins in the list are just the marks of that moment.
  proof pairing.moment_starts(marks, first, index)
  first
}

fn last_twin(marks: [Mark], index: Size) -> Size {
  require index < marks.size
  claim index <= result < marks.size and marks[result].change == marks[index].change
  claim every i in index + 1..result + 1 { are_twins(marks[i - 1], marks[i]) }
  claim if is_in_order(marks) and marks[index].change != :still_awake {
    every mark in marks {
      pairing.is_one_moment(marks, marks[index], mark)
        == (rank(marks[index]) <= rank(mark) <= rank(marks[result]))
    }
  }

  var last = index
  while last + 1 < marks.size and are_twins(marks[last], marks[last + 1]) { last += 1 }
  proof pairing.moment_ends(marks, index, last)
  last
}

fn joints(marks: [Mark]) -> Set<Int> {
  claim every minute: Int { result.has(minute) == pairing.is_joint(marks, minute) }

  (woke, still_awake) = (Set.of(times_of(marks, :woke)), Set.of(times_of(marks, :still_awake)))
  Set.of(times_of(marks, :fell_asleep).filter(at => woke.has(at) and not still_awake.has(at)))
}

fn times_of(marks: [Mark], change: Change) -> List<Int> {
  marks.filter(mark => mark.change == change).map(mark => mark.at)
}

// A baby is only called awake from a note that it's awake, to a sleep, a "still awake" or another
// note of that waking soon after.
fn waking_hours(marks: [Mark]) -> Stretches {
  proved require is_in_order(marks)
  claim every minute: Int { result.has(minute) == pairing.is_awake(marks, minute) }

  (open, up) = (open_wakings(marks), still_up(marks))
  var spans = List<Span>()
  for i in 1..marks.size {
    invariant every minute: Int {
      covers(spans, minute) == any k in 1..min(i, marks.size) {
        marks[k - 1].at <= minute < marks[k].at
          and pairing.stays_awake(marks, marks[k - 1], marks[k])
      }
    }

    (a, b) = (marks[i - 1], marks[i])
    if is_awake(marks, open, a, b, up[i - 1]) and a.at < b.at {
      spans.push(Span { from: a.at, to: b.at })
    }
  }

  proof pairing.awake_by_index(marks)
  Stretches.of(spans)
}

// The places where the notes show that something was left out.
fn gaps(marks: [Mark], whole: Span) -> List<Gap> {
  proved require is_in_order(marks)
  claim every minute: Int {
    is_listed(result, minute) == pairing.is_forgotten(marks, whole, minute)
  }

  proof pairing.forgotten_by_index(marks, whole)
  (open, up) = (open_wakings(marks), still_up(marks))
  var found = List<Gap>()
  for i, mark in marks {
    invariant every minute: Int {
      is_listed(found, minute)
        == ((i > 0 and pairing.is_before_all(marks, whole, minute))
          or pairing.lacks_entry_before(marks, i, minute))
    }

    if i == 0 {
      if mark.change == :woke {
        add_gap(edit found, whole.from, mark.at, :start_forgotten, mark)
      }

      continue
    }

    before = marks[i - 1]
    if are_twins(before, mark) and not up[i - 1] { continue }
    if is_sleep(marks, i) or is_awake(marks, open, before, mark, up[i - 1]) { continue }

    (reason, culprit) = match (before.change, mark.change) {
      (:fell_asleep, :still_awake) => (Reason.never_settled, before)
      (:fell_asleep, _) => (Reason.waking_forgotten, before)
      (_, :woke) => (Reason.start_forgotten, mark)
      _ if is_left_open(marks, open, before) => (Reason.waking_left_open, before)
      _ if is_left_open(marks, open, mark) => (Reason.waking_left_open, mark)
      else => (Reason.nothing_noted, before)
    }

    add_gap(edit found, before.at, mark.at, reason, culprit)
  }

  if marks.last() is some(last) and last.change == :fell_asleep {
    add_gap(edit found, last.at, whole.to, :waking_forgotten, last)
  }

  found
}

// Each is best mended beside the last mark before it.
fn gaps_at_night(marks: [Mark], silent: Stretches) -> List<Gap> {
  claim every minute: Int { is_listed(result, minute) == silent.has(minute) }

  silent.spans.map(span => {
    before = marks[marks.partition_point(mark => mark.at <= span.from) - 1]
    Gap { span, reason: :night_gap, line: before.line }
  })
}

fn gaps_without(listed: [Gap], known: Stretches) -> List<Gap> {
  claim every minute: Int {
    is_listed(result, minute) == (is_listed(listed, minute) and not known.has(minute))
  }

  var left = List<Gap>()
  for gap in listed {
    left.append(known.gaps_in(gap.span).spans.map(span => Gap { ..gap, span }))
  }

  left
}

fn add_gap(edit found: List<Gap>, from: Int, to: Int, reason: Reason, culprit: Mark) {
  claim every minute: Int {
    is_listed(found, minute) == (is_listed(old found, minute) or from <= minute < to)
  }

  if from < to {
    found.push(Gap { span: Span { from, to }, reason, line: culprit.line })
  }
}
