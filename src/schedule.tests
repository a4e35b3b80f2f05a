import ./hours { hours, timeline_of }

fn busy_from_3_to_4(take problems: List<Text>) -> Schedule {
  Schedule { busy: timeline_of([(3, 4)]), working: timeline_of([(1, 6)]), problems }
}

test "a guest is free only for a meeting that fits wholly in a gap in their working hours" {
  schedule = busy_from_3_to_4([])
  expect schedule.status(hours(1, 3)) == :free
  expect schedule.status(hours(4, 6)) == :free
  expect schedule.status(hours(2, 5)) == :busy
  expect schedule.status(hours(5, 7)) == :off_hours
}

test "a partly read calendar keeps what's known, and the rest is unknown" {
  schedule = busy_from_3_to_4(["a page is missing"])
  expect schedule.status(hours(1, 3)) == :unknown
  expect schedule.status(hours(2, 5)) == :busy
  expect schedule.status(hours(5, 7)) == :off_hours
}

test "an unreadable calendar is unknown" {
  expect Schedule.unreadable("the server is down").status(hours(1, 2)) == :unknown
}
