{
  "bo@birch.example": {
    "zone": "America/New_York",
    "shifts": [{"days": ["mon", "tue", "wed", "thu", "fri"], "start": "09:00", "end": "17:00"}],
    "events": [{"start": "2030-03-05T11:30", "end": "2030-03-05T13:00", "travel": {"before_minutes": 45, "after_minutes": 45}}]
  }
}
