# Notes

## Open questions
- **What do the servers speak?** The spec names no protocol, so the program uses a small JSON API of its own, with iCalendar's repeat rules. A CalDAV or Exchange server would need an adapter.
- **Should times be listed when a required guest's calendar can't be read?** They are, since the spec asks each time to say whose calendar couldn't be read. Such a time is marked as unconfirmed.
- **What are "best" and "distinct"?** The best time is the one that the most guests can attend, and then the earliest. Times are distinct if they don't overlap.
- **Whose travel is it?** Each event says how long its guest travels before and after it. No travel is added for the new meeting, since its place isn't known.
- **What are "clock offsets"?** They're taken to be a time zone's offsets from UTC, and not the error in a server's own clock.

## Rules that always hold
1. I'm never offered a time at which a required guest has a known commitment, or is traveling to or from one.
2. A moved occurrence frees its old time and blocks its new one, even if it was moved in from outside the range. A canceled one frees its own time and no other.
3. I'm never told that someone can attend unless all of their calendar was read, and I'm told whose wasn't.
4. A repeating event blocks each of its occurrences at the right local time, even after the clocks change.
5. I'm never told that someone can attend outside their working hours.
6. The times that I'm offered don't overlap, and none was passed over for a worse one.
7. One company's server never gets the other's token, or a question about the other's people.
