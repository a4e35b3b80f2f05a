# meet
Finds meeting times for people of two companies, each with its own calendar server. It expands repeating events, applies moved and canceled occurrences, adds travel and keeps to working hours. It lists the best times that don't overlap, with who can attend each. A calendar that can't be read is unknown, and never free.

## Running it
Build it with `stet build`, which writes tmp/main. The servers have to speak the JSON in [API.md](API.md). To try it, start two demo servers, which need Python 3.11:

```sh
python3 demo/server.py demo/acme.json 8101 acme-token &
python3 demo/server.py demo/birch.json 8102 birch-token &
sleep 1

export HOME_URL=http://127.0.0.1:8101 HOME_TOKEN=acme-token HOME_DOMAINS=acme.example
export PARTNER_URL=http://127.0.0.1:8102 PARTNER_TOKEN=birch-token PARTNER_DOMAINS=birch.example
tmp/main -r ann@acme.example -r bo@birch.example -o al@acme.example -o cy@birch.example \
  --duration 1h --from 2030-03-04 --to 2030-03-05 --zone Europe/London

kill %1 %2
```
```text
1. Tue 2030-03-05 14:00 to 15:00 +00:00
   can attend: ann@acme.example, bo@birch.example, al@acme.example
   unknown, calendar unreadable: cy@birch.example
2. Mon 2030-03-04 16:00 to 17:00 +00:00
   can attend: ann@acme.example, bo@birch.example
   busy: al@acme.example
   unknown, calendar unreadable: cy@birch.example

Calendars that couldn't be read:
   cy@birch.example (optional): clock offsets: the peer refused it: 404
```
`-r` names a required guest, and `-o` an optional one. The domain of an address decides which server is asked, and each `_DOMAINS` may list several, with commas. A URL has to be https unless it's on this machine.

The range includes both dates. They and the answer are in `--zone`, or else in this machine's zone. Starts are tried every `--step` (15m) from midnight, and up to `--count` (5) times are listed. The best is the one that the most guests can attend, and then the earliest.

| Exit code | Meaning |
|-|-|
| 0 | Times were found, and every required guest's calendar was read |
| 1 | No time suits the required guests |
| 2 | An option or a setting is wrong |
| 3 | A required guest's calendar couldn't be fully read, so any times are marked "unconfirmed" |
| 4 | The output couldn't be written |

## What's proved
- **Choosing times.** Given each guest's busy time and working hours, no chosen time overlaps a required guest's busy time, or goes outside their known working hours. The times don't overlap and come best first. A start that was tried and suits is left out only if it overlaps a time that's at least as good, or the list is full of such times.
- **Moves and cancellations.** Given a series' occurrences, an event blocks just those that weren't moved or canceled, and the new time of each move, whatever the range is. Travel widens each by the minutes given. Joining the events' times into a guest's busy time loses none and adds none.
- **Unreadable calendars.** A guest counts as able to attend only if reading their clock offsets, working hours and events all succeeded, and no event was reported as unreadable. Noticing that a reply, a list of pages or an event is bad is only tested.

## What's only tested
- Reading and expanding repeat rules, turning local times into instants, laying out working hours, listing the starts to try, the command that connects the steps, and its printing. The built program's whole output is compared with a plain model in Python, on random calendars. Where dateutil is installed, it checks the model's repeat rules too.
- Servers that are down, stall, refuse, send nonsense or fail partway, and which server is asked about whom.
- Size: a year for 100 guests with 7,300 events each takes about two seconds.

At run time, the program can connect only to the two servers, and sends each token only to its own.
