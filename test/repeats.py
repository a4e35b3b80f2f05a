"""A slow, plain reading of RFC 5545's repeat rules, which walks through the calendar day by day.

Where dateutil is installed, it has to agree with each answer too.
"""
from calendar import isleap, monthrange
from datetime import datetime, timedelta, timezone
from itertools import groupby, takewhile

try:
    from dateutil.rrule import rrulestr
except ImportError:
    rrulestr = None

CODES = ["MO", "TU", "WE", "TH", "FR", "SA", "SU"]


def numbers(text):
    return [int(item) for item in text.split(",")]


def periods(parts, first, last):
    """Returns the whole days, weeks, months or years from the one with `first` to the one with `last`."""
    week_start = CODES.index(parts.get("WKST", "MO"))
    longest, period_of = {
        "DAILY": (1, lambda day: day),
        "WEEKLY": (7, lambda day: day - timedelta(days=(day.weekday() - week_start) % 7)),
        "MONTHLY": (31, lambda day: (day.year, day.month)),
        "YEARLY": (366, lambda day: day.year),
    }[parts["FREQ"]]
    days = (first + timedelta(days=count) for count in range(-longest, (last - first).days + longest + 1))
    return [list(group) for period, group in groupby(days, period_of) if period_of(first) <= period <= period_of(last)]


def names_of(day, parts):
    """Returns the ways in which BYDAY can name a day, such as MO, 2MO and -3MO."""
    if parts["FREQ"] == "YEARLY" and "BYMONTH" not in parts:
        place, size = day.timetuple().tm_yday, 365 + isleap(day.year)
    else:
        place, size = day.day, monthrange(day.year, day.month)[1]
    code = CODES[day.weekday()]
    return {code, f"{len(range(place, 0, -7))}{code}", f"-{len(range(place, size + 1, 7))}{code}"}


def picked(days, parts):
    if "BYMONTH" in parts:
        days = [day for day in days if day.month in numbers(parts["BYMONTH"])]
    if "BYMONTHDAY" in parts:
        wanted = set(numbers(parts["BYMONTHDAY"]))
        days = [day for day in days if wanted & {day.day, day.day - monthrange(day.year, day.month)[1] - 1}]
    if "BYDAY" in parts:
        days = [day for day in days if names_of(day, parts) & set(parts["BYDAY"].split(","))]
    if "BYSETPOS" in parts:
        places = [place for place in numbers(parts["BYSETPOS"]) if abs(place) <= len(days)]
        days = sorted({days[place - 1 if place > 0 else place] for place in places})
    return days


def by_walking(parts, start, last):
    if "BYDAY" not in parts and "BYMONTHDAY" not in parts:
        parts = {
            "DAILY": {},
            "WEEKLY": {"BYDAY": CODES[start.weekday()]},
            "MONTHLY": {"BYMONTHDAY": str(start.day)},
            "YEARLY": {"BYMONTHDAY": str(start.day), "BYMONTH": str(start.month)},
        }[parts["FREQ"]] | parts

    used = periods(parts, start, datetime.combine(last, start.time()))[::int(parts.get("INTERVAL", 1))]
    starts = [day for days in used for day in picked(days, parts) if start <= day <= last]
    return starts[:int(parts["COUNT"])] if "COUNT" in parts else starts


def by_dateutil(parts, start, last):
    rule = ";".join(f"{name}={value}" for name, value in parts.items())
    return list(takewhile(lambda day: day <= last, rrulestr(rule, dtstart=start)))


def is_past(until, start, zone, offsets_from):
    """A start that the clocks make doubtful is past UNTIL only if all of its readings are."""
    end = datetime.strptime(f"{until}T235959"[:15], "%Y%m%dT%H%M%S")
    if not until.endswith("Z"):
        return start > end
    if (start - timedelta(days=1)).replace(tzinfo=timezone.utc) < offsets_from:  # Any offset is possible.
        return start - timedelta(days=1) > end
    return all(start.replace(tzinfo=zone, fold=fold) > end.replace(tzinfo=timezone.utc) for fold in [0, 1])


def repeats(rule, start, zone, offsets_from, last):
    """Returns the local starts that `rule` picks, from `start` to `last`."""
    parts = dict(part.split("=") for part in rule.split(";"))
    until = parts.pop("UNTIL", None)
    starts = by_walking(parts, start, last)
    assert not rrulestr or starts == by_dateutil(parts, start, last), f"dateutil differs on {rule} from {start}"
    return [day for day in starts if not (until and is_past(until, day, zone, offsets_from))]
