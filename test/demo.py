#!/usr/bin/env python3
# Runs the README's example over real sockets, with the time zone taken from the environment.
import json

from servers import DEMO, calendars, meet

for name in ["acme.json", "birch.json"]:
    calendars.update(json.loads((DEMO / name).read_text()))

guests = "-r ann@acme.example -r bo@birch.example -o al@acme.example -o cy@birch.example"
run = meet(f"{guests} --duration 1h --from 2030-03-04 --to 2030-03-05", TZ="Europe/London")
assert (run.returncode, run.stderr) == (0, ""), run
assert run.stdout == """\
1. Tue 2030-03-05 14:00 to 15:00 +00:00
   can attend: ann@acme.example, bo@birch.example, al@acme.example
   unknown, calendar unreadable: cy@birch.example
2. Mon 2030-03-04 16:00 to 17:00 +00:00
   can attend: ann@acme.example, bo@birch.example
   busy: al@acme.example
   unknown, calendar unreadable: cy@birch.example

Calendars that couldn't be read:
   cy@birch.example (optional): clock offsets: the peer refused it: 404
""", run.stdout

run = meet(f"{guests} --duration 1h --from 2030-03-04 --to 2030-03-05", PARTNER_TOKEN="expired")
assert run.returncode == 3 and "bo@birch.example (required): clock offsets: " in run.stdout, run

# A reply may be up to 16 MB. Fields that the program doesn't know are ignored.
for megabytes, code in [(15, 0), (17, 3)]:
    calendars["al@acme.example"]["events"] = [{"start": "2030-01-01", "end": "2030-01-02", "notes": "x" * megabytes * 2**20}]
    run = meet("-r al@acme.example --duration 1h --from 2030-03-04 --to 2030-03-05 --zone UTC")
    assert run.returncode == code, run
