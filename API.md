# What a calendar server has to answer
The program makes three kinds of GET request below each server's URL, with that server's token as `Authorization: Bearer`. Each answer is JSON, and fields that aren't listed here are ignored. Anything but a 2xx, including a 404 or a redirect, means that the part couldn't be read. A call that's lost, times out or gets a 429, 502, 503 or 504 is tried up to three times.

## Clock offsets
`GET /calendars/ann%40acme.example/clocks?from=…&to=…`, where both are RFC 3339 times.

```json
{
  "from": "2030-01-01T00:00:00Z",
  "to": "2030-07-01T00:00:00Z",
  "home": "Europe/Paris",
  "zones": {
    "Europe/Paris": {"offset_minutes": 60, "changes": [{"at": "2030-03-31T01:00:00Z", "offset_minutes": 120}]},
    "UTC": {"offset_minutes": 0, "changes": []}
  }
}
```
`zones` has the guest's `home` zone, and each zone that their events name. A zone gives its offset east of UTC at `from`, and every change until `to`. Those two have to cover the times that were asked for.

## Working hours
`GET /calendars/ann%40acme.example/hours`

```json
{"shifts": [{"days": ["mon", "tue", "wed", "thu", "fri"], "start": "09:00", "end": "17:00"}]}
```
The times are in the home zone. `end` may be `24:00`, or before `start` for a night shift, but not the same as `start`. A guest with no shifts never works.

## Events
`GET /calendars/ann%40acme.example/events`, and then the same with `?page=…` for each `next_page`.

```json
{
  "version": "17",
  "next_page": "2",
  "events": [{
    "start": "2030-01-07T10:00", "end": "2030-01-07T11:00",
    "repeat": "FREQ=WEEKLY;BYDAY=MO",
    "travel": {"before_minutes": 30, "after_minutes": 30},
    "exceptions": [
      {"type": "canceled", "original": "2030-01-14T10:00"},
      {"type": "moved", "original": "2030-01-21T10:00", "start": "2030-03-05T14:00", "end": "2030-03-05T15:00"}
    ]
  }]
}
```
The request names no dates, so that a server can't filter out a series whose only occurrence in the range was moved there. The last page leaves out `next_page`. `version` has to change whenever the calendar does, so that pages of two versions aren't taken for a whole calendar.

| An event's field | Meaning |
|-|-|
| `start`, `end` | Local times, with no offset. A date alone is its first moment, so an all-day event ends on the next date. Only these two fields are required. |
| `zone` | The zone of all the event's times, if it isn't the home zone. |
| `busy` | `false` for an event that blocks nothing, such as one that was declined or canceled altogether. |
| `repeat` | An RFC 5545 rule. `FREQ` is `DAILY`, `WEEKLY`, `MONTHLY` or `YEARLY`, and the other parts are `INTERVAL`, `COUNT`, `UNTIL`, `BYMONTH`, `BYMONTHDAY`, `BYDAY`, `BYSETPOS` and `WKST`. An event with any other can't be read. Each occurrence starts and ends at the same local times of day as the first. |
| `travel` | Minutes that are blocked before and after each occurrence, up to a week each. |
| `exceptions` | Each names an occurrence by its `original` start. A moved one may have its own `travel`, and otherwise keeps the event's. |
