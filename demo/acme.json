{
  "ann@acme.example": {
    "zone": "Europe/London",
    "shifts": [{"days": ["mon", "tue", "wed", "thu", "fri"], "start": "09:00", "end": "17:30"}],
    "events": [
      {"start": "2030-01-07T14:00", "end": "2030-01-07T15:00", "repeat": "FREQ=WEEKLY;BYDAY=MO,TU",
       "exceptions": [
         {"type": "canceled", "original": "2030-03-05T14:00"},
         {"type": "moved", "original": "2030-01-21T14:00", "start": "2030-03-04T15:00", "end": "2030-03-04T16:00"}
       ]}
    ]
  },
  "al@acme.example": {
    "zone": "Europe/Paris",
    "shifts": [{"days": ["mon", "tue", "wed", "thu"], "start": "09:00", "end": "18:00"}],
    "events": [{"start": "2030-03-04", "end": "2030-03-05"}]
  }
}
