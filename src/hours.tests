// Helpers for tests that count time in whole hours.
import ./timeline { Span, Timeline }

// There are only a few hours, so that generated spans often meet and overlap.
pub type Hour = Int where 0 <= it <= 9

pub fn hours(first: Int, end: Int) -> Span {
  Span { start: Moment.epoch() + 1h * first, end: Moment.epoch() + 1h * end }
}

pub fn timeline_of(pairs: [(Hour, Hour)]) -> Timeline {
  Timeline.of(pairs.map(pair => hours(pair.0, pair.1)))
}
