#!/usr/bin/env python3
# A calendar that costs too much to read is unreadable, and doesn't spoil anybody else's.
import threading
import time
from itertools import pairwise

from servers import calendars, demo, meet

ANN = "ann@acme.example"
MONDAY = "-d 1h -n 1 --from 2040-03-05 --to 2040-03-05 --zone UTC"
OFFICE = {"zone": "UTC", "shifts": [{"days": ["mon"], "start": "09:00", "end": "17:00"}], "events": []}

# The others' calendars arrive while Ann's pages are being read. Only her last page says that she's
# busy at 09:00.
old = {"start": "2020-01-01", "end": "2020-01-02"}
calendars[ANN] = OFFICE | {"events": [old] * 20 * demo.PAGE_SIZE + [{"start": "2040-03-05T09:00", "end": "2040-03-05T10:00"}]}
is_ann_paging, ann_pages = threading.Event(), []
usual_answer = demo.answer


def answer(calendar, part, query):
    if calendar is not calendars[ANN]:
        is_ann_paging.wait(5)
    elif part == "events":
        is_ann_paging.set()
        ann_pages.append(time.monotonic())
        time.sleep(0.1)
    if part == "events" and "pages" in calendar:
        return calendar["pages"](int(query.get("page", 0)))
    return usual_answer(calendar, part, query)


demo.answer = answer


def check(costly, problem):
    guests = [f"{name}@birch.example" for name in costly]
    calendars.update(zip(guests, (OFFICE | parts for parts in costly.values())))
    is_ann_paging.clear()
    ann_pages.clear()
    run = meet(f"-r {ANN} -o {' -o '.join(guests)} {MONDAY}")
    assert (run.returncode, run.stdout.splitlines()) == (0, [
        "1. Mon 2040-03-05 10:00 to 11:00 +00:00",
        f"   can attend: {ANN}",
        f"   unknown, calendar unreadable: {', '.join(guests)}",
        "",
        "Calendars that couldn't be read:",
        *(f"   {guest} (optional): {problem}" for guest in guests),
    ]), run

    # Her calls went on all the while, so none of her time limits was spent on the others.
    assert max(later - earlier for earlier, later in pairwise(ann_pages)) < 5, ann_pages


def since_year_one(end, repeat, count):
    return {"events": [{"start": "0001-01-01", "end": end, "repeat": repeat}] * count}


# A rule can be costly by the occurrences that touch the range, by those that have to be counted
# before it, or by the days that are searched in vain. Each of these would take several minutes.
check({
    "overlapping": since_year_one("2040-01-01", "FREQ=DAILY", 1000),
    "counted": since_year_one("0001-01-02", "FREQ=DAILY;COUNT=999999", 20_000),
    "barren": since_year_one("0001-01-02", "FREQ=YEARLY;BYMONTH=2;BYMONTHDAY=30;COUNT=1", 100_000),
}, "it takes too much time or memory to work out")

# These pages would go on for good. The server gives up after 400 MB, to spare the machine.
fat = [old | {"notes": "x" * 2**20}] * 4


def endless(page):
    return {"version": "1", "events": fat, "next_page": str(page + 1)} if page < 100 else {}


check({"endless": {"pages": endless}}, "events: there are more than 128 MB of them")

# A calendar that's just within the limit is read to its last page.
events = [old | {"notes": "x" * 1000}] * 116_000 + [{"start": "2040-03-05T09:00", "end": "2040-03-05T11:00"}]
calendars["large@birch.example"] = OFFICE | {"events": events}
run = meet(f"-r large@birch.example {MONDAY}")
assert (run.returncode, run.stdout) == (0, "1. Mon 2040-03-05 11:00 to 12:00 +00:00\n   can attend: large@birch.example\n"), run
