import ./hours { Hour, hours, timeline_of }

fn guest(is_required: Bool, busy: [(Hour, Hour)]) -> Guest {
  schedule = Schedule { busy: timeline_of(busy), working: timeline_of([(1, 9)]), problems: [] }
  Guest { address: "guest", is_required, schedule }
}

fn unreadable_guest() -> Guest {
  Guest { address: "guest", is_required: true, schedule: Schedule.unreadable("it's down") }
}

// Every two-hour meeting that starts on the hour.
fn candidates() -> List<Span> { List.filled_by(9, hour => hours(hour, hour + 2)) }

test "times avoid a required guest's commitments, and each other" {
  expect best_times([guest(true, [(4, 5)])], candidates(), 5)
    == [hours(1, 3), hours(5, 7), hours(7, 9)]
}

test "a later time wins if an optional guest can attend it" {
  guests = [guest(true, []), guest(false, [(0, 6)])]
  expect best_times(guests, candidates(), 2) == [hours(6, 8), hours(1, 3)]
}

test "an unreadable calendar neither rules a time out nor supports one" {
  expect best_times([guest(true, []), unreadable_guest()], candidates(), 1) == [hours(1, 3)]
  expect best_times([unreadable_guest()], candidates(), 1).is_empty()
}

test "the order of the candidates doesn't matter" (
  busy: List<(Hour, Hour)>,
  other: List<(Hour, Hour)>,
) {
  guests = [guest(true, busy), guest(false, other)]
  expect best_times(guests, candidates().reversed(), 3) == best_times(guests, candidates(), 3)
}
