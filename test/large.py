#!/usr/bin/env python3
# Searches a whole year for 100 guests, each with ten years of history, for the one hour that's free.
import time
from datetime import datetime, timedelta

from servers import calendars, meet

WEEKDAYS = ["mon", "tue", "wed", "thu", "fri"]


def event(start, hours, **fields):
    return {"start": start.isoformat(), "end": (start + timedelta(hours=hours)).isoformat(), **fields}


def calendar():
    began = datetime(2030, 1, 1)
    past = [event(began + timedelta(days=count // 2, hours=10 + count % 2), 1) for count in range(7300)]
    hourly = [event(began + timedelta(hours=hour), 1, repeat="FREQ=DAILY;COUNT=9999") for hour in range(9, 17)]
    hourly[5]["exceptions"] = [{"type": "canceled", "original": "2040-11-14T14:00"}]
    shifts = [{"days": WEEKDAYS, "start": "09:00", "end": "17:00"}]
    return {"zone": "Europe/Paris", "shifts": shifts, "events": past + hourly}


guests = [f"guest{count}@{['acme', 'birch'][count % 2]}.example" for count in range(100)]
calendars.update(dict.fromkeys(guests, calendar()))

began = time.monotonic()
names = " ".join(f"-r {guest}" for guest in guests[:10]) + "".join(f" -o {guest}" for guest in guests[10:])
run = meet(f"{names} -d 1h --step 5m --from 2040-01-01 --to 2040-12-31 --zone Europe/Paris")
assert run.returncode == 0, run
assert run.stdout == f"1. Wed 2040-11-14 14:00 to 15:00 +01:00\n   can attend: {', '.join(guests)}\n", run.stdout
print(f"It took {time.monotonic() - began:.1f} s.")
