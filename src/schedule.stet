// What's known of one guest's time, and whether they can attend a meeting.
import ./timeline { Span, Timeline }

// A calendar that was only partly read still has the commitments that were found.
pub data Schedule {
  busy: Timeline,
  working: Timeline?,    // none if the working hours couldn't be read
  problems: List<Text>,  // what couldn't be read, and why
}

pub type Status = free | busy | off_hours | unknown

pub fn Schedule.unreadable(take problem: Text) -> Schedule {
  claim not result.is_complete()

  Schedule { busy: Timeline.of([]), working: none, problems: [problem] }
}

pub fn Schedule.is_complete(self) -> Bool {
  claim result == (@problems.size == 0 and @working is not none)

  @problems.is_empty() and @working is not none
}

pub spec fn Schedule.is_committed_during(self, meeting: Span) -> Bool {
  any moment: Moment { meeting.has(moment) and @busy.has(moment) }
}

pub spec fn Schedule.is_known_off_during(self, meeting: Span) -> Bool {
  @working is some(hours) and any moment: Moment { meeting.has(moment) and not hours.has(moment) }
}

pub fn Schedule.status(self, meeting: Span) -> Status {
  claim (result == :busy) == @is_committed_during(meeting)
  claim (result == :off_hours)
    == (@is_known_off_during(meeting) and not @is_committed_during(meeting))

  // **An unreadable calendar is never free,** and a readable one is never unknown.
  claim if result == :free { @is_complete() }
  claim if result == :unknown { not @is_complete() }

  if @busy.has_some_of(meeting) { return :busy }
  if @working is some(hours) and not hours.has_all_of(meeting) { return :off_hours }
  if @is_complete() { :free } else { :unknown }
}
