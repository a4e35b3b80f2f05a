// Stretches of time, and sets of them that can be searched quickly.

// The time from `start` up to but not including `end`. It's empty unless `start` is earlier.
pub data Span { start: Moment, end: Moment }

pub spec fn Span.has(self, moment: Moment) -> Bool { @start <= moment < @end }

// Spans that only meet at an edge don't overlap, so meetings can be back to back.
pub fn Span.overlaps(self, other: Span) -> Bool {
  claim result == any moment: Moment { @has(moment) and other.has(moment) }

  max(@start, other.start) < min(@end, other.end)
}

pub spec fn is_in_any(spans: [Span], moment: Moment) -> Bool {
  any span in spans { span.has(moment) }
}

spec fn are_apart(spans: [Span]) -> Bool {
  (every span in spans { span.start < span.end }) and every i in 0..spans.size {
    every j in i + 1..spans.size { spans[i].end < spans[j].start }
  }
}

// A set of moments, kept as spans in order with a gap between each and the next.
pub type Timeline { pub readonly spans: List<Span> }
  claim are_apart(@spans)

pub spec fn Timeline.has(self, moment: Moment) -> Bool { is_in_any(@spans, moment) }

// Joins spans that may be in any order, overlap or be empty.
pub fn Timeline.of(spans: [Span]) -> Timeline {
  claim every moment: Moment { result.has(moment) == is_in_any(spans, moment) }

  sorted = spans.sorted_by(span => span.start)
  var joined = List<Span>()
  for at, span in sorted {
    invariant every done in joined {
      every later in sorted[at..] { done.start <= later.start }
    }

    invariant every moment: Moment { is_in_any(joined, moment) == is_in_any(sorted[..at], moment) }

    if span.start >= span.end { continue }
    if joined.last() is some(last) and span.start <= last.end {
      joined[joined.size - 1].end = max(last.end, span.end)
    } else {
      joined.push(span)
    }
  }

  Timeline { spans: joined }
}

// Returns the span that `moment` is in, or else the next one.
fn Timeline.first_ending_after(self, moment: Moment) -> Span? {
  @spans.get(@spans.partition_point(span => span.end <= moment))
}

pub fn Timeline.has_some_of(self, span: Span) -> Bool {
  claim result == any moment: Moment { span.has(moment) and @has(moment) }

  @first_ending_after(span.start) is some(found) and found.overlaps(span)
}

pub fn Timeline.has_all_of(self, span: Span) -> Bool {
  claim result == every moment: Moment {
    if span.has(moment) { @has(moment) }
  }

  if span.start >= span.end { return true }
  @first_ending_after(span.start) is some(found)
    and found.start <= span.start
    and span.end <= found.end
}
