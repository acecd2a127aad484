// Sets of minutes, kept as unbroken stretches.
//
// Minutes are numbered along one line that knows nothing of days, so midnight can't cut a stretch.

part proofs/stretches

// The minutes from `from` up to, but not including, `to`.
pub data Span { from: Int, to: Int } where from < to

pub fn Span.length(self) -> Int { @to - @from }

pub fn Span.has(self, minute: Int) -> Bool { @from <= minute < @to }

pub fn Span.later_by(self, minutes: Int) -> Span {
  Span { from: @from + minutes, to: @to + minutes }
}

// How many minutes the two have in common.
pub fn Span.overlap(self, other: Span) -> Int {
  max(0, min(@to, other.to) - max(@from, other.from))
}

pub type Stretches { pub readonly spans: List<Span> = [] }
  // They're in order, and a real gap parts each from the next. So no minute is held twice, and
  // minutes that follow each other are always in one stretch.
  claim every later in 0..@spans.size {
    every earlier in 0..later { @spans[earlier].to < @spans[later].from }
  }

pub fn covers(spans: [Span], minute: Int) -> Bool { spans.any(span => span.has(minute)) }

pub fn Stretches.has(self, minute: Int) -> Bool { covers(@spans, minute) }

// The minutes of all these spans, which may overlap, repeat or be out of order.
pub fn Stretches.of(spans: [Span]) -> Stretches {
  claim every minute: Int { result.has(minute) == covers(spans, minute) }

  var joined = Stretches {}
  for span in spans.sorted_by(span => span.from) { joined.extend(span) }
  joined
}

// Adds a span that starts no earlier than those before it.
fn Stretches.extend(edit self, span: Span) {
  proved require every other in @spans { other.from <= span.from }
  claim every minute: Int { @has(minute) == (old @has(minute) or span.has(minute)) }
  claim every other in @spans { other.from <= span.from }

  if @spans.last() is some(last) and span.from <= last.to {
    @spans[@spans.size - 1] = Span { from: last.from, to: max(last.to, span.to) }
  } else {
    @spans.push(span)
  }
}

pub fn Stretches.union(self, other: Stretches) -> Stretches {
  claim every minute: Int { result.has(minute) == (@has(minute) or other.has(minute)) }

  Stretches.of(@spans + other.spans)
}

// The minutes of `whole` that aren't among these.
pub fn Stretches.gaps_in(self, whole: Span) -> Stretches {
  claim every minute: Int {
    result.has(minute) == (whole.has(minute) and not @has(minute))
  }

  var gaps = List<Span>(), from = whole.from
  for at, span in @spans {
    invariant from >= whole.from and (at == 0 or from == max(whole.from, @spans[at - 1].to))
    invariant at > 0 or from == whole.from
    invariant every minute: Int {
      covers(gaps, minute) == (whole.has(minute) and minute < from and not @has(minute))
    }

    to = min(span.from, whole.to)
    if from < to { gaps.push(Span { from, to }) }
    from = max(from, span.to)
  }

  if from < whole.to { gaps.push(Span { from, to: whole.to }) }
  Stretches.of(gaps)
}

pub fn Stretches.intersection(self, other: Stretches) -> Stretches {
  claim every minute: Int { result.has(minute) == (@has(minute) and other.has(minute)) }

  first = @spans.first() else return Stretches {}
  whole = Span { from: first.from, to: @spans[@spans.size - 1].to }
  @gaps_in(whole).union(other.gaps_in(whole)).gaps_in(whole)
}

pub fn Stretches.without(self, other: Stretches) -> Stretches {
  claim every minute: Int {
    result.has(minute) == (@has(minute) and not other.has(minute))
  }

  first = @spans.first() else return Stretches {}
  whole = Span { from: first.from, to: @spans[@spans.size - 1].to }
  @gaps_in(whole).union(other).gaps_in(whole)
}

// The whole stretch that a minute is in.
pub fn Stretches.around(self, minute: Int) -> Span? {
  claim (result is none) == not @has(minute)
  claim if result is some(span) { @spans.has(span) and span.has(minute) }

  span = try @spans.get(@spans.partition_point(span => span.to <= minute))
  if span.has(minute) { span } else { none }
}

pub spec fn Stretches.count_in(self, from: Int, to: Int) -> Int {
  range_list(from, to).count(minute => any span in @spans { span.from <= minute < span.to })
}

pub fn Stretches.minutes_in(self, window: Span) -> Int {
  claim result == @count_in(window.from, window.to)

  // It's asked of every day as the brush moves, so it only looks at the spans in the window.
  first = @spans.partition_point(span => span.to <= window.from)
  end = @spans.partition_point(span => span.from < window.to)
  proof overlaps_add_up(@spans, window.from, window.to)
  @spans[first..end].sum(span => span.overlap(window))
}

// Minutes that follow each other are in one stretch, midnight or not.
pub proof fn holds_whole(stretches: Stretches, part: Span) {
  require every minute in part.from..part.to { stretches.has(minute) }
  claim any span in stretches.spans { span.from <= part.from and part.to <= span.to }

  if stretches.spans.first_where(span => span.has(part.from)) is some(span) {
    prove not stretches.has(span.to)
  }
}
