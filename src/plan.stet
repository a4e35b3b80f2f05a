// Chooses the best times for a meeting. Nothing here calls a server.
import ./schedule { Schedule }
import ./timeline { Span }

pub data Guest { address: Text, is_required: Bool, schedule: Schedule }

fn free_count(guests: [Guest], meeting: Span) -> Int {
  claim result == guests.count(guest => can_attend(guest, meeting))

  guests.count(guest => guest.schedule.status(meeting) == :free)
}

// An unreadable calendar doesn't rule a time out, but it doesn't speak for one either. Without
// somebody who's known to be free, every hour of the night would be suggested.
fn is_possible(guests: [Guest], meeting: Span) -> Bool {
  claim result == suits(guests, meeting)

  guests.all(guest => not guest.is_required or guest.schedule.status(meeting) is :free | :unknown)
    and guests.any(guest => guest.schedule.status(meeting) == :free)
}

pub spec fn suits(guests: [Guest], meeting: Span) -> Bool {
  (every guest in guests {
    if guest.is_required {
      not guest.schedule.is_committed_during(meeting)
        and not guest.schedule.is_known_off_during(meeting)
    }
  }) and any guest in guests { can_attend(guest, meeting) }
}

spec fn can_attend(guest: Guest, meeting: Span) -> Bool {
  guest.schedule.is_complete()
    and not guest.schedule.is_committed_during(meeting)
    and not guest.schedule.is_known_off_during(meeting)
}

spec fn is_no_worse(guests: [Guest], a: Span, b: Span) -> Bool {
  free_count(guests, a) > free_count(guests, b)
    or (free_count(guests, a) == free_count(guests, b) and a.start <= b.start)
}

pub spec fn are_distinct_and_in_order(guests: [Guest], times: [Span]) -> Bool {
  every i in 0..times.size {
    every j in i + 1..times.size {
      not times[i].overlaps(times[j]) and is_no_worse(guests, times[i], times[j])
    }
  }
}

// Returns up to `count` of the candidates, best first. A time is better if more guests can attend,
// and then if it's earlier.
pub fn best_times(guests: [Guest], candidates: [Span], count: Int) -> List<Span> {
  require count >= 0

  // **No clash.** No time overlaps a required guest's known commitment.
  claim every meeting in result {
    every guest in guests {
      if guest.is_required { not guest.schedule.is_committed_during(meeting) }
    }
  }

  claim result.size <= count
  claim every meeting in result { candidates.has(meeting) and suits(guests, meeting) }

  // **Distinct, and best first.**
  claim are_distinct_and_in_order(guests, result)

  // **Nothing better was passed over.**
  claim every candidate in candidates {
    if suits(guests, candidate) { is_accounted_for(guests, result, count, candidate) }
  }

  ranked = rank(guests, candidates)
  var chosen = List<Span>()
  for at, meeting in ranked {
    invariant chosen.size <= count
    invariant every pick in chosen { ranked[..at].has(pick) }
    invariant every done in ranked[..at] { is_accounted_for(guests, chosen, count, done) }

    if chosen.size < count and not chosen.any(pick => pick.overlaps(meeting)) {
      chosen.push(meeting)
    }
  }

  chosen
}

// A time that suits is listed, or overlaps a listed time that's no worse, or else the list is full
// of times that are no worse.
pub spec fn is_accounted_for(guests: [Guest], chosen: [Span], count: Int, meeting: Span) -> Bool {
  chosen.has(meeting)
    or (any pick in chosen {
      pick.overlaps(meeting) and is_no_worse(guests, pick, meeting)
    })
    or (chosen.size == count and every pick in chosen { is_no_worse(guests, pick, meeting) })
}

// Returns the candidates that are possible, best first.
fn rank(guests: [Guest], candidates: [Span]) -> List<Span> {
  claim every meeting in result { candidates.has(meeting) and suits(guests, meeting) }
  claim every meeting in candidates {
    if suits(guests, meeting) { result.has(meeting) }
  }

  claim every i in 0..result.size {
    every j in i + 1..result.size { is_no_worse(guests, result[i], result[j]) }
  }

  candidates
    .filter(meeting => is_possible(guests, meeting))
    .sorted_by(meeting => (-free_count(guests, meeting), meeting.start))
}
