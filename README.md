# meet
Finds meeting times for people of two companies, each with its own calendar server. It expands repeating events, applies moved and canceled occurrences, adds travel and keeps to working hours. It lists the best times that don't overlap, with who can attend each. A calendar that can't be read is unknown, and never free.

## Running it
Build it with `stet build`, which writes tmp/main. The servers have to speak the JSON in [API.md](API.md). To try it, start two demo servers, which need Python 3.11:

```sh
python3 demo/server.py demo/acme.json 8101 acme-token &
python3 demo/server.py demo/birch.json 8102 birch-token &
sleep 1

export HOME_URL=http://127.0.0.1:8101 HOME_TOKEN=acme-token HOME_DOMAINS=acme.example
export PARTNER_URL=http://127.0.0.1:8102 PARTNER_TOKEN=birch-token PARTNER_DOMAINS=birch.example
tmp/main -r ann@acme.example -r bo@birch.example -o al@acme.example -o cy@birch.example \
  --duration 1h --from 2030-03-04 --to 2030-03-05 --zone Europe/London

kill %1 %2
```
```text
1. Tue 2030-03-05 14:00 to 15:00 +00:00
   can attend: ann@acme.example, bo@birch.example, al@acme.example
   unknown, calendar unreadable: cy@birch.example
2. Mon 2030-03-04 16:00 to 17:00 +00:00
   can attend: ann@acme.example, bo@birch.example
   busy: al@acme.example
   unknown, calendar unreadable: cy@birch.example

Calendars that couldn't be read:
   cy@birch.example (optional): clock offsets: the peer refused it: 404
```
`-r` names a required guest, and `-o` an optional one. The domain of an address decides which server is asked, and each `_DOMAINS` may list several, with commas. A URL has to be https unless it's on this machine.

The range includes both dates. They and the answer are in `--zone`, or else in this machine's zone. Starts are tried every `--step` (15m) from midnight, and up to `--count` (5) times are listed. The best is the one that the most guests can attend, and then the earliest.

| Exit code | Meaning |
|-|-|
| 0 | Times were found, and every required guest's calendar was read |
| 1 | No time suits the required guests |
| 2 | An option or a setting is wrong |
| 3 | A required guest's calendar couldn't be fully read, so any times are marked "unconfirmed" |
| 4 | The output couldn't be written |

## What's proved
The proofs lead from the events and shifts that a server sent, once they're decoded, to the times and guests that are handed over to be printed. They cover runs that don't crash.

- **No clash.** No listed time overlaps a required guest's busy time, or goes outside their known working hours. The guests are just those who were named, once each, and with the schedule that was read for them.
- **Busy time.** Within the range, a guest is busy exactly during their busy events' occurrences that weren't moved or canceled, and at the new time of each move, with the travel to and from either. That holds wherever a move came from, and whatever else in the calendar couldn't be read. Each event of each page that arrived counts.
  - An event that can't be decoded, or whose zone has no offsets, blocks nothing. One whose rule can't be read blocks its first occurrence and its moves. One that lasts until about the year 9999 may lose occurrences. A calendar that's too costly to work out (NOTES.md has the limits) blocks nothing at all. Whenever one of these happens, the calendar counts as unreadable.
- **Repeating events.** No occurrence that touches the range is missed, however long it is, however far its guest travels and whatever its zone, and none is made up. That covers `INTERVAL`, `COUNT`, `UNTIL` and `BYSETPOS`, with the rule in NOTES.md for a doubtful `UNTIL`. Which days a rule's other parts name, and where its weeks, months and years begin, is only tested.
- **Local times.** An occurrence runs from the first time that its clock shows its start to the last time that it shows its end, in the years 1 to 9998. Building that clock from the server's offsets, and reading a time that the clocks skip, are only tested.
- **Working hours.** Within the range, a guest works exactly during their shifts, on their home clock. Where the clocks skip or repeat a shift's start or end, it takes the reading that makes it shorter.
- **The best times.** They lie in what's left of the days that were asked for once the calendars have been read, start on a step, don't overlap and come best first. Any such start that suits, up to the year 9997, is left out only if it overlaps a time that's at least as good, or the list is full of such times.
- **Unreadable calendars.** A guest counts as able to attend only if their clock offsets and working hours were read, their pages were read to the last with no failure or change of version, and every event was understood. If any required guest's calendar falls short of that, the run's outcome is "unconfirmed". A calendar that meets it isn't refused, unless an event lasts until about the year 9999, or it's too large or too costly to work out. Noticing that a reply is bad, or that a calendar is too costly, is only tested.
- **Endless pages.** No more of a guest's pages are asked for once those so far are over 128 MB, and their calendar is then unreadable. Measuring a page is only tested.
- **Who is asked.** A calendar is only asked for from the company that has the guest's domain, and nothing else uses HTTP. Pairing each company's domains with its URL and token is only tested.

## What's only tested
- Besides what's named above: reading the options, the time at the start of the run, the JSON and the text of a rule; the paths that are called, and asking for enough clock offsets; and the printing and the exit codes' numbers.
- The built program's whole output is compared with a plain model in Python, on 300 random cases. They have any of nine zones and several steps, all-day, long, distant and non-busy events, and calendars that can only partly be read. Where dateutil is installed, it checks the model's repeat rules too.
- Servers that are down, stall, refuse, redirect, send nonsense or too much, or fail partway, and the limits on retries and waiting.
- Calendars that would take minutes to work out, which mustn't hold up anyone else's calls.
- Size: a year for 100 guests with 7,300 events each takes two or three seconds.

## What's checked at run time
The program can connect only to the two servers, and sends each token only to its own.
