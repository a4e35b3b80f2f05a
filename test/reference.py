#!/usr/bin/env python3
# Compares the built program's whole output with a slow model's, on random calendars. The model gets
# its occurrences from repeats.py and its clocks from zoneinfo, so it shares no code with the program.
#
# Pass a number of cases to try more than the usual.
import random
import sys
from datetime import datetime, timedelta, timezone
from itertools import pairwise
from zoneinfo import ZoneInfo

from repeats import CODES, repeats
from servers import calendars, demo, meet, refused

demo.PAGE_SIZE = 2

ZONES = ["Europe/Paris", "America/New_York", "Asia/Kathmandu", "Australia/Lord_Howe", "Pacific/Kiritimati", "Pacific/Pago_Pago"]
ZONES += ["America/Havana", "Asia/Beirut"]  # Their clocks skip or repeat the hour at midnight.
EPOCH = datetime.fromtimestamp(0, timezone.utc)
DAYS = ["mon", "tue", "wed", "thu", "fri", "sat", "sun"]
HEADINGS = ["can attend", "busy", "outside working hours", "unknown, calendar unreadable"]

# Fields that spoil an event, and what the program has to say about each.
BAD_RULE = {"repeat": "FREQ=DAILY;BYHOUR=9"}
FLAWS = [
    (BAD_RULE, "can't follow BYHOUR=9 in its repeat rule"),
    ({"zone": "Atlantis"}, "the server gave no offsets for Atlantis"),
    ({"busy": "maybe"}, '"busy": must be true or false'),
]


def minutes(count):
    return timedelta(minutes=count)


def some(choices, most=3):
    return ",".join(str(choice) for choice in random.sample(choices, random.randint(1, most)))


def random_rule(first_day):
    frequency = random.choice(["DAILY", "WEEKLY", "MONTHLY", "YEARLY"])
    month_days = f"BYMONTHDAY={some([1, 2, 13, 28, 29, 30, 31, -1, -2, -31])},15"
    weekdays = f"BYDAY={some(CODES, 5)}"
    numbered = "BYDAY=" + some([f"{nth}{code}" for nth in [1, 2, 5, -1, -2] for code in CODES]) + ",3WE"
    by_position = f"{weekdays};BYSETPOS={some([1, 2, 4, -1, -3])}"
    days = {
        "DAILY": ["", weekdays, month_days],
        "WEEKLY": ["", weekdays],
        "MONTHLY": ["", weekdays, month_days, numbered, by_position, f"{weekdays};{month_days}"],
        "YEARLY": ["", weekdays, month_days, numbered, by_position, f"BYDAY={random.randint(1, 52)}MO,-{random.randint(1, 52)}FR"],
    }[frequency]
    until = first_day + timedelta(hours=random.randint(-200, 900))
    until_format = random.choice(["%Y%m%dT%H%M%SZ", "%Y%m%dT%H%M%SZ", "%Y%m%dT%H%M%S", "%Y%m%d"])
    parts = [
        f"FREQ={frequency};INTERVAL={random.choice([1, 1, 1, 2, 3])};WKST={random.choice(CODES)}",
        random.choice(days),
        random.choice(["", "", f"COUNT={random.randint(1, 60)}", f"UNTIL={until:{until_format}}"]),
    ]
    # dateutil searches to the year 9999 for a rule that picks nothing, so avoid those.
    if random.random() < 0.3 and "FR" not in parts[1] and "INTERVAL=1" in parts[0]:
        parts.append(f"BYMONTH={first_day.month},{random.randint(1, 12)}")
    return ";".join(part for part in parts if part)


def local_starts(event, zone, offsets_from, last):
    start = datetime.fromisoformat(event["start"])
    return sorted({start, *(repeats(event["repeat"], start, zone, offsets_from, last) if "repeat" in event else [])})


def random_times(day):
    if random.random() < 0.15:
        return {"start": f"{day:%F}", "end": f"{day + timedelta(days=random.choice([1, 1, 3])):%F}"}
    start = day + minutes(30 * random.randrange(48))
    return {"start": start.isoformat(), "end": (start + minutes(random.choice([30, 45, 120, 600, 3000]))).isoformat()}


def random_travel():
    return {"before_minutes": random.choice([0, 10, 90]), "after_minutes": random.choice([0, 10, 1500])}


def random_event(home, first_day):
    event = random_times(first_day + timedelta(days=random.choice([-800, -360, -60, -10, 0]) + random.randrange(30)))
    event |= random.choice([{}, {"zone": random.choice(ZONES)}])
    event |= random.choice([{}, {"travel": random_travel()}])
    event |= random.choices([{}, {"busy": True}, {"busy": False}], [6, 1, 1])[0]
    if random.random() < 0.8:
        event["repeat"] = random_rule(first_day)

    starts = local_starts(event, ZoneInfo(event.get("zone", home)), EPOCH, first_day + timedelta(days=60))
    event["exceptions"] = []
    for original in set(random.choices(starts[:1] + starts[-20:], k=random.randrange(4))):
        new_day = first_day + timedelta(days=random.randint(-10, 40))
        moved = {"type": "moved"} | random_times(new_day) | random.choice([{}, {"travel": random_travel()}])
        event["exceptions"].append({"original": original.isoformat()} | random.choice([moved, {"type": "canceled"}]))
    return event


def random_distant_event(first_day, days):
    """Returns a yearly event that only just reaches the range, or misses it, by its length or its travel."""
    zone, length = ZoneInfo(random.choice(ZONES)), timedelta(days=random.choice([0, 2, 12, 70, 200]), hours=1)
    travel, slack = random.choice([0, 5000, 10080]), minutes(30 * random.randint(-60, 60))
    if random.random() < 0.7:
        start, side = first_day - minutes(travel // 30 * 30) - length + slack, "after_minutes"
    else:
        start, side = first_day + timedelta(days=days) + minutes(travel // 30 * 30) + slack, "before_minutes"

    until = min(readings(start, zone)) - timedelta(seconds=random.choice([0, 0, 1, 200_000]))
    rule = f"FREQ=YEARLY;BYMONTH={start.month};BYMONTHDAY={start.day}" + random.choice(["", f";UNTIL={until:%Y%m%dT%H%M%SZ}"])
    first = start - timedelta(days=800)
    return {"start": first.isoformat(), "end": (first + length).isoformat(), "zone": zone.key, "repeat": rule, "travel": {side: travel}, "exceptions": []}


def random_calendar(first_day, days):
    zone = random.choice(ZONES)
    always = [{"days": DAYS, "start": "00:00", "end": "24:00"}]
    hours = random.sample(range(24), 2)
    shift = {"days": random.sample(DAYS, 5), "start": f"{hours[0]:02}:00", "end": f"{hours[1]:02}:30"}
    events = [random_event(zone, first_day) for _ in range(random.randint(1, 4))]
    events += [random_distant_event(first_day, days) for _ in range(random.randint(0, 2))]
    events = [event | random.choice(FLAWS)[0] if random.random() < 0.05 else event for event in events]
    return {"zone": zone, "shifts": random.choice([always, always, [shift]]), "events": events}


def random_refusals(guest):
    paths = ["hours", "events", "events?page=2", "events?page=4"]
    return {f"/calendars/{guest}/{path}" for path in paths if random.random() < 0.05}


def what_is_read(guest):
    """Returns the part of a guest's calendar that can be read, and why the rest can't."""
    if guest not in calendars:
        return {"zone": "UTC", "shifts": None, "events": []}, ["clock offsets: the peer refused it: 404"]

    calendar, problems = dict(calendars[guest]), []
    if f"/calendars/{guest}/hours" in refused:
        calendar["shifts"] = None
        problems.append("working hours: the peer refused it: 403")

    arrived = calendar["events"]
    for at in range(0, len(arrived), demo.PAGE_SIZE):
        if f"/calendars/{guest}/events{f'?page={at}' if at else ''}" in refused:
            arrived = arrived[:at]
            problems.append("events: the peer refused it: 403")
            break

    calendar["events"] = []
    for number, event in enumerate(arrived, 1):
        if event.get("busy") is False:
            continue
        flaws = [problem for fields, problem in FLAWS if fields.items() <= event.items()]
        problems += [f"event {number}: {problem}" for problem in flaws]
        if BAD_RULE.items() <= event.items():
            calendar["events"].append({name: value for name, value in event.items() if name != "repeat"})
        elif not flaws:
            calendar["events"].append(event)
    return calendar, problems


def readings(local, zone):
    return [local.replace(tzinfo=zone, fold=fold).astimezone(timezone.utc) for fold in [0, 1]]


def busy_spans(calendar, offsets_from, last):
    for event in calendar["events"]:
        zone = ZoneInfo(event.get("zone", calendar["zone"]))
        length = datetime.fromisoformat(event["end"]) - datetime.fromisoformat(event["start"])
        occurrences = {start: (start, start + length, event.get("travel", {})) for start in local_starts(event, zone, offsets_from, last)}
        for change in event["exceptions"]:
            original = datetime.fromisoformat(change["original"])
            occurrences.pop(original, None)
            if change["type"] == "moved":
                times = [datetime.fromisoformat(change[edge]) for edge in ["start", "end"]]
                occurrences[original] = (*times, change.get("travel", event.get("travel", {})))

        for start, end, travel in occurrences.values():
            starts, ends = readings(start, zone), readings(end, zone)
            is_skipped = starts[0] > starts[1]
            if is_skipped and start.replace(minute=0, tzinfo=zone) > offsets_from:
                ends.append(starts[0] + (end - start))
            yield min(starts) - minutes(travel.get("before_minutes", 0)), max(ends) + minutes(travel.get("after_minutes", 0))


def working_spans(calendar, first, last):
    zone = ZoneInfo(calendar["zone"])
    for day in (first + timedelta(days=count) for count in range((last - first).days)):
        for shift in calendar["shifts"]:
            if DAYS[day.weekday()] in shift["days"]:
                start, end = (day + minutes(int(shift[edge][:2]) * 60 + int(shift[edge][3:])) for edge in ["start", "end"])
                yield max(readings(start, zone)), min(readings(end if end > start else end + timedelta(days=1), zone))


def midnight(day, zone):
    return day.replace(tzinfo=zone).astimezone(timezone.utc)


def expected_times(guests, required, first_day, days, zone, duration, step, count):
    """Returns each time's start and the guests under each heading. A set of minutes is a bit for each."""
    midnights = [midnight(first_day + timedelta(days=day), zone) for day in range(days + 1)]

    def minute(moment):
        return max((moment - midnights[0]) // minutes(1), 0)

    def cells(spans):
        found = 0
        for start, end in spans:
            if start < end:
                found |= (1 << minute(end)) - (1 << minute(start))
        return found

    before, after = first_day - timedelta(days=5), first_day + timedelta(days=days + 12)
    busy, off, problems = {}, {}, {}
    for guest in guests:
        calendar, problems[guest] = what_is_read(guest)
        busy[guest] = cells(busy_spans(calendar, midnights[0] - timedelta(days=10), after))
        off[guest] = 0 if calendar["shifts"] is None else ~cells(working_spans(calendar, before, after))

    def heading(guest, meeting):
        if meeting & busy[guest]:
            return "busy"
        if meeting & off[guest]:
            return "outside working hours"
        return "unknown, calendar unreadable" if problems[guest] else "can attend"

    options = []
    for cell in (cell for today, tomorrow in pairwise(midnights) for cell in range(minute(today), minute(tomorrow), step)):
        if cell + duration > minute(midnights[-1]):
            break
        meeting = ((1 << duration) - 1) << cell
        headings = {guest: heading(guest, meeting) for guest in guests}
        lists = {name: [guest for guest in guests if headings[guest] == name] for name in HEADINGS}
        if lists["can attend"] and not set(required) & set(lists["busy"] + lists["outside working hours"]):
            options.append((-len(lists["can attend"]), cell, meeting, lists))

    chosen, taken = [], 0
    for _, cell, meeting, lists in sorted(options):
        if len(chosen) < count and not meeting & taken:
            taken |= meeting
            chosen.append((midnights[0] + minutes(cell), lists))
    return chosen


def when(start, end, zone):
    start, end = start.astimezone(zone), end.astimezone(zone)
    start_offset, end_offset = start.isoformat()[-6:], end.isoformat()[-6:]
    if (start.date(), start_offset) == (end.date(), end_offset):
        return f"{start:%a %F %H:%M} to {end:%H:%M} {end_offset}"
    return f"{start:%a %F %H:%M} {start_offset} to {end:%a %F %H:%M} {end_offset}"


def check(seed):
    random.seed(seed)
    first_day = datetime(random.choice([2039, 2040]), random.choice([2, 3, 3, 10, 10, 12]), random.randint(1, 28))
    days, duration, count = random.randint(1, 31), random.choice([15, 50, 120]), random.choice([3, 9999, 9999])
    zone, step = ZoneInfo(random.choice(["UTC", *ZONES])), random.choice([None, None, 7, 25, 60, 100, 1440])
    guests = random.sample(["ann@acme.example", "al@acme.example", "bo@birch.example", "bea@birch.example", "gone@birch.example"], 3)
    required = guests[:random.randint(1, 2)]
    calendars.clear()
    calendars.update({guest: random_calendar(first_day, days) for guest in guests if not guest.startswith("gone")})
    refused.clear()
    refused.update(*(random_refusals(guest) for guest in guests))

    unread = {guest: problems for guest in guests if (problems := what_is_read(guest)[1])}
    is_unconfirmed = any(guest in unread for guest in required)
    times = expected_times(guests, required, first_day, days, zone, duration, step or 15, count)
    lines = [] if times else ["No time was found."]
    for number, (start, lists) in enumerate(times, 1):
        lines.append(f"{number}. {when(start, start + minutes(duration), zone)}{' (unconfirmed)' if is_unconfirmed else ''}")
        lines += [f"   {name}: {', '.join(names)}" for name, names in lists.items() if names]
    if unread:
        lines += ["", "Calendars that couldn't be read:"]
    for guest, (first, *rest) in unread.items():
        lines.append(f"   {guest} ({'required' if guest in required else 'optional'}): {first}{f' (and {len(rest)} more)' if rest else ''}")

    names = " ".join(f"{'-r' if guest in required else '-o'} {guest}" for guest in guests)
    last_day = first_day + timedelta(days=days - 1)
    arguments = f"{names} -d {duration}m -n {count} --from {first_day:%F} --to {last_day:%F}" + (f" --step {step}m" if step else "")
    run = meet(arguments, TZ=zone.key) if random.random() < 0.3 else meet(f"{arguments} --zone {zone}", TZ="Asia/Tokyo")
    for got, wanted in zip(run.stdout.splitlines() + [None], lines + [None]):
        assert got == wanted, f"seed {seed}: got {got!r}, expected {wanted!r} {run.stderr}\n{arguments}\n{refused}\n{calendars}"
    assert run.returncode == (3 if is_unconfirmed else 0 if times else 1), f"seed {seed}: {run}"


for seed in range(int(sys.argv[1]) if sys.argv[1:] else 300):
    check(seed)
