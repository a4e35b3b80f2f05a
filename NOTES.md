# Notes

## Open questions
- **What do the servers speak?** The spec names no protocol, so the program uses a small JSON API of its own (API.md), with iCalendar's repeat rules. A CalDAV or Exchange server would need an adapter.
- **Should times be listed when a required guest's calendar can't be read?** They are, since the spec asks each time to say whose calendar couldn't be read. Such a time is marked as unconfirmed.
- **What are "best" and "distinct"?** The best time is the one that the most guests can attend, and then the earliest. Times are distinct if they don't overlap.
- **Whose travel is it?** Each event says how long its guest travels before and after it. No travel is added for the new meeting, since its place isn't known.
- **Should a long occurrence block if it's unclear whether `UNTIL` includes it?** It does, as the safer choice, though that can hide times that are really free. Asking the server again for older offsets would settle it.
- **Is an event with one bad field a "known commitment"?** Unless only its rule is at fault, it isn't. So a weekly meeting with one misspelled exception, even a year away, blocks nothing, and its time may be offered as unconfirmed. Blocking whatever can be read of it would avoid that, but could hide a time that the bad field frees.
- **Does an all-day event that ends on the date it starts block that day?** It blocks nothing, and gives no warning, since API.md has it end on the next date. If a server may count the last date in, such an event should be refused or block the day.
- **Should a shift that starts or ends in a skipped hour lose an hour?** It does, as the safer choice. One that ends at 02:00 on the night when Paris goes forward is taken to end at 01:00. Ending it at the change would offer that hour.
- **How large may a calendar or a range be?** The spec doesn't say. A calendar gets the time and memory given below, and past them it's unreadable. A range isn't limited, and one of thousands of years takes gigabytes.
- **What are "clock offsets"?** They're taken to be a time zone's offsets from UTC, and not the error in a server's own clock.

## Rules that always hold
1. I'm never offered a time at which a required guest has a known commitment, or is traveling to or from one.
2. A moved occurrence frees its old time and blocks its new one, even if it was moved in from outside the range. A canceled one frees its own time and no other.
3. I'm never told that someone can attend unless all of their calendar was read, and I'm told whose wasn't.
4. A repeating event blocks each of its occurrences at the right local time, even after the clocks change.
5. I'm never told that someone can attend outside their working hours.
6. The times that I'm offered don't overlap, and none was passed over for a worse one.
7. One company's server never gets the other's token, or a question about the other's people.

## Other rules
- A time is offered only if at least one guest is known to be able to attend, so nothing is offered if no calendar can be fully read.
- What was read of a partly readable calendar still counts. Its guest is busy or off work where that's known, and unknown elsewhere.
- Any event that can't be read makes its calendar partly unreadable, even if it's years from the range. If only its rule is at fault, its first occurrence and its moved ones still block.
- A guest whose domain belongs to neither company has an unreadable calendar.
- A guest who's named as both required and optional is required. Case matters in an address, except in its domain.
- A time that has begun by the time the calendars are read isn't offered, and a meeting has to end within the range.
- A meeting may start at the moment when a commitment or its travel ends.
- Where the clocks repeat or skip a local time, an event blocks both readings of it, and a shift takes the one that makes it shorter.
- Clock offsets are asked for from ten days before the range. If a long occurrence began more than nine days before it, an `UNTIL` in UTC cuts that occurrence off only if it would at any offset, so a doubtful one blocks. If it began in a skipped hour before the offsets do, it ends at its stated time.
- An event's first start is always an occurrence, even if its rule wouldn't pick it. It then doesn't add to `COUNT`.
- A move blocks its new time even if the same occurrence is also canceled, or the series has no such occurrence.
- Each try of a call gets 10 seconds and 16 MB, and all the pages of one guest's events get two minutes. No more pages are asked for once those so far come to over 128 MB, counting an extra 100 bytes for each event.
- Working out one guest's schedule gets 10 seconds of processor time and 1 GB. Past that, none of their calendar counts, and the runtime says on standard error where it stopped.
- `--duration` and `--step` are whole minutes, `--step` is at most a day, and the range has to end before the year 9999.
