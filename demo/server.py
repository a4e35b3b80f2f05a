"""A calendar server to try the program with, which serves a JSON file on this machine only.

    python3 demo/server.py CALENDARS.json PORT TOKEN

The file maps each address to its "zone", "shifts" and "events". API.md has their forms.
"""
import http.server
import json
import sys
from datetime import datetime, timedelta
from urllib.parse import parse_qsl, unquote, urlsplit
from zoneinfo import ZoneInfo, available_timezones

PAGE_SIZE = 500
KNOWN_ZONES = available_timezones()


def offsets(name, start, end):
    def offset_at(moment):
        return moment.astimezone(ZoneInfo(name)).utcoffset() // timedelta(minutes=1)

    # Find each day on which the offset changes, and then the quarter of an hour.
    changes = []
    day = start.replace(hour=0, minute=0, second=0, microsecond=0)
    while day < end:
        after = offset_at(day + timedelta(days=1))
        if offset_at(day) != after:
            at = day
            while offset_at(at) != after:
                at += timedelta(minutes=15)
            if at > start:
                changes.append({"at": at.isoformat(), "offset_minutes": after})
        day += timedelta(days=1)
    return {"offset_minutes": offset_at(start), "changes": changes}


def answer(calendar, part, query):
    if part == "hours":
        return {"shifts": calendar["shifts"]}
    if part == "clocks":
        start, end = datetime.fromisoformat(query["from"]), datetime.fromisoformat(query["to"])
        names = {calendar["zone"]} | {event["zone"] for event in calendar["events"] if "zone" in event}
        zones = {name: offsets(name, start, end) for name in names & KNOWN_ZONES}
        return {"from": query["from"], "to": query["to"], "home": calendar["zone"], "zones": zones}

    first = int(query.get("page", 0))
    page = {"version": "1", "events": calendar["events"][first:first + PAGE_SIZE]}
    if first + PAGE_SIZE < len(calendar["events"]):
        page["next_page"] = str(first + PAGE_SIZE)
    return page


def make_server(calendars, port, token):
    class Handler(http.server.BaseHTTPRequestHandler):
        def do_GET(self):
            if self.headers["Authorization"] != f"Bearer {token}":
                return self.send_error(401)
            url = urlsplit(self.path)
            match [unquote(part) for part in url.path.split("/")]:
                case ["", "calendars", address, "clocks" | "hours" | "events" as part] if address in calendars:
                    body = json.dumps(answer(calendars[address], part, dict(parse_qsl(url.query)))).encode()
                case _:
                    return self.send_error(404)
            self.send_response(200)
            self.send_header("Content-Type", "application/json")
            self.send_header("Content-Length", str(len(body)))
            self.end_headers()
            self.wfile.write(body)

        def log_message(self, *_):
            pass

    class Server(http.server.ThreadingHTTPServer):
        request_queue_size = 64

    return Server(("127.0.0.1", port), Handler)


if __name__ == "__main__":
    _, path, port, token = sys.argv
    with open(path) as file:
        make_server(json.load(file), int(port), token).serve_forever()
