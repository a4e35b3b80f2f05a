import ./hours { Hour, hours, timeline_of }

test "spans that meet at an edge don't overlap" {
  expect not hours(1, 2).overlaps(hours(2, 3))
  expect hours(1, 3).overlaps(hours(2, 4))
  expect not hours(1, 3).overlaps(hours(2, 2))
}

test "spans that meet or overlap are joined, and empty ones are dropped" {
  spans = [hours(7, 8), hours(2, 3), hours(5, 5), hours(1, 2), hours(6, 9)]
  expect Timeline.of(spans).spans == [hours(1, 3), hours(6, 9)]
}

test "a timeline agrees with a search of each hour" (
  pairs: List<(Hour, Hour)>,
  first: Hour,
  end: Hour,
) {
  timeline = timeline_of(pairs)
  var covered = List<Bool>()
  for hour in first..end { covered.push(pairs.any(pair => pair.0 <= hour < pair.1)) }

  expect timeline.has_some_of(hours(first, end)) == covered.has(true)
  expect timeline.has_all_of(hours(first, end)) == not covered.has(false)
}
