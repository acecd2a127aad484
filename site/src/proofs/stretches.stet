// Lemmas for the claims in stretches.stet.
part of stretches

spec fn overlap_of(span: Span, from: Int, to: Int) -> Int {
  max(0, min(span.to, to) - max(span.from, from))
}

spec fn are_apart(spans: [Span]) -> Bool {
  every later in 0..spans.size {
    every earlier in 0..later { spans[earlier].to < spans[later].from }
  }
}

proof fn overlaps_add_up(spans: [Span], from: Int, to: Int) {
  require are_apart(spans) and Int.min_value() <= from <= to <= Int.max_value()
  decreases to - from
  claim spans.sum(span => overlap_of(span, from, to))
    == range_list(from, to).count(minute => any span in spans { span.from <= minute < span.to })

  if from < to {
    overlaps_add_up(spans, from, to - 1)
    counts_once(spans, from, to - 1)
  }
}

proof fn counts_once(spans: [Span], from: Int, minute: Int) {
  require are_apart(spans) and Int.min_value() <= from <= minute <= Int.max_value()
  claim spans.sum(span => overlap_of(span, from, minute + 1))
    == spans.sum(span => overlap_of(span, from, minute)) + Int(covers(spans, minute))

  if spans.size > 0 { counts_once(spans[..spans.size - 1], from, minute) }
}
