import sim
import ./helpers { pairs }

const whole = Span { from: 0, to: 3000 }

fn mark(change: Change, at: Int, source: Source = :single) -> Mark {
  Mark { at, change, source, line: at }
}

fn nap(from: Int, to: Int) -> List<Mark> {
  [mark(:fell_asleep, from, source: :range), mark(:woke, to, source: :range)]
}

fn asleep(marks: [Mark]) -> List<(Int, Int)> { pairs(Lane.of(marks, whole).asleep) }

fn reasons(marks: [Mark]) -> List<(Int, Int, Reason)> {
  Lane.of(marks, whole).gaps.map(gap => (gap.span.from, gap.span.to, gap.reason))
}

test "a baby is awake between sleeps, and unknown outside its notes" {
  lane = Lane.of(nap(300, 400) + [mark(:fell_asleep, 100), mark(:woke, 200)], whole)
  expect pairs(lane.asleep) == [(100, 200), (300, 400)]
  expect pairs(lane.awake) == [(200, 300)]
  expect [99, 100, 200, 400].map(at => lane.state(at)) == [:unknown, :asleep, :awake, :unknown]
  expect lane.gaps.is_empty()
}

test "a nap that both parents noted is one nap, whichever way each wrote it" {
  expect asleep(nap(100, 200) + nap(105, 195)) == [(100, 200)]
  expect asleep(nap(100, 200) + nap(150, 260)) == [(100, 260)]
  expect asleep(nap(100, 200) + [mark(:fell_asleep, 95), mark(:woke, 210)]) == [(95, 210)]
  expect asleep(nap(100, 200) + [mark(:fell_asleep, 105, source: :open_range)]) == [(100, 200)]
  twice = [mark(:fell_asleep, 100), mark(:fell_asleep, 120), mark(:woke, 200), mark(:woke, 205)]
  expect asleep(twice) == [(100, 200)] and reasons(twice).is_empty()
}

test "a waking that one parent slept through still breaks the sleep" {
  expect asleep(nap(100, 700) + nap(100, 300) + nap(330, 700)) == [(100, 300), (330, 700)]
}

test "a sleep that was written in two halves is one stretch" {
  expect asleep(nap(1300, 1440) + nap(1440, 1600)) == [(1300, 1600)]
}

test "a forgotten waking makes the time until the next entry unknown" {
  marks = [mark(:fell_asleep, 100), mark(:fell_asleep, 121), mark(:woke, 300)]
  expect asleep(marks) == [(121, 300)]
  expect reasons(marks) == [(100, 121, :waking_forgotten)]
  expect Lane.of(marks, whole).state(110) == :unknown
}

test "a forgotten start makes the time since the last entry unknown" {
  marks = nap(100, 200) + [mark(:woke, 400)]
  expect asleep(marks) == [(100, 200)]
  expect reasons(marks) == [(200, 400, :start_forgotten)]
}

test "an end that's marked as unknown isn't paired with a later waking" {
  marks = [mark(:fell_asleep, 100, source: :open_range), mark(:woke, 400)]
  expect asleep(marks).is_empty() and reasons(marks) == [(100, 400, :waking_forgotten)]
}

type Offset = Int where -20 <= it <= 20

test "an account with an unknown end takes nothing from the other parent's nap" (
  start: Offset?,
  end: Offset?,
  is_range: Bool,
) {
  var marks = if is_range { nap(100, 200) } else { [mark(:fell_asleep, 100), mark(:woke, 200)] }
  if start is some(offset) {
    marks.push(mark(:fell_asleep, 100 + offset, source: :open_range))
  }

  if end is some(offset) { marks.push(mark(:woke, 200 + offset, source: :open_range)) }
  to = if is_range { 200 + max(0, end else 0) } else { 200 }
  expect asleep(marks) == [(100 + min(0, start else 0), to)]
  expect reasons(marks).is_empty()
}

test "an unknown end stays unknown unless the other parent noted the same falling asleep" {
  others: List<Mark> = each(
    [mark(:fell_asleep, 79)],
    [mark(:fell_asleep, 95, source: :open_range)],
    [mark(:fell_asleep, 90), mark(:woke, 95)],
  )

  marks = others + [mark(:fell_asleep, 100, source: :open_range), mark(:woke, 400)]
  expect reasons(marks).last() == (100, 400, :waking_forgotten)
}

test "over 14 hours asleep, or 6 hours awake, means that something was forgotten" {
  expect asleep([mark(:fell_asleep, 0), mark(:woke, 840)]) == [(0, 840)]
  expect asleep([mark(:fell_asleep, 0), mark(:woke, 841)]).is_empty()
  expect reasons(nap(600, 610) + nap(970, 1000)).is_empty()
  expect reasons(nap(600, 610) + nap(971, 1000)) == [(610, 971, :nothing_noted)]
  expect reasons(nap(0, 10) + nap(370, 400)) == [(10, 370, :night_gap)]
  expect reasons(nap(0, 10) + nap(371, 400)) == [(10, 371, :nothing_noted)]
}

test "notes that begin or end partway through a sleep leave that sleep unknown" {
  marks = [mark(:woke, 100), mark(:fell_asleep, 200)]
  expect reasons(marks) == [(0, 100, :start_forgotten), (200, 3000, :waking_forgotten)]
}

test "each forgotten entry says what's missing, and points to the line to mend" {
  marks = [
    mark(:woke, 50), mark(:fell_asleep, 100), mark(:fell_asleep, 200), mark(:still_awake, 250),
    mark(:fell_asleep, 700), mark(:woke, 800), mark(:woke, 900), mark(:fell_asleep, 1000),
  ]

  expect Lane.of(marks, whole).gaps.map(gap => (gap.span.from, gap.span.to, gap.reason, gap.line))
    == [
      (0, 50, :start_forgotten, 50),
      (100, 200, :waking_forgotten, 100),
      (200, 250, :never_settled, 200),
      (250, 700, :nothing_noted, 250),
      (800, 900, :start_forgotten, 900),
      (1000, 3000, :waking_forgotten, 1000),
    ]
}

type Quarter = Int where 0 <= it <= 100

test "neither repeating entries nor reordering them changes a lane" (
  entries: List<(Quarter, Change, Source)>,
  repeated: u8,
) {
  marks = entries.map(((quarter, change, source)) => mark(change, quarter * 15, source: source))
  again = marks.reversed() + marks[..min(Int(repeated), marks.size)]
  expect Lane.of(again, whole) == Lane.of(marks, whole)
}

type Minutes = Int where 21 <= it <= 300

test "forgetting one entry loses only its own sleep, which becomes unknown" (
  lengths: List<(Minutes, Minutes)>,
) {
  if lengths.is_empty() { return }
  var marks = List<Mark>(), naps = List<(Int, Int)>(), now = 0
  for (awake_for, asleep_for) in lengths {
    (from, to) = (now + awake_for, now + awake_for + asleep_for)
    marks.extend([mark(:fell_asleep, from), mark(:woke, to)])
    naps.push((from, to))
    now = to
  }

  forgotten = Sim.below(marks.size)
  _ = marks.remove(forgotten)
  (lost_from, lost_to) = naps.remove(forgotten / 2)
  lane = Lane.of(marks, whole)
  expect pairs(lane.asleep) == naps
  expect every minute in lost_from..lost_to { lane.state(minute) == :unknown }
}

test "a gap is unknown if over 3 hours of it are between 10 pm and 6 am, and points to its start" {
  (from, to, is_unknown) =
    each((1200, 1500, false), (1200, 1501, true), (1620, 1900, false), (1619, 1900, true))
  gaps = Lane.of(nap(from - 60, from) + nap(to, to + 60), whole).gaps
  expect gaps.map(gap => (gap.span.from, gap.span.to, gap.reason, gap.line))
    == if is_unknown { [(from, to, Reason.night_gap, from)].list() } else { [] }
}
