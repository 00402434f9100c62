{
  "calendars": {
    "office": {
      "zone": "Europe/London",
      "hours": {
        "mon": ["08:00-18:00"], "tue": ["08:00-18:00"], "wed": ["08:00-18:00"],
        "thu": ["08:00-18:00"], "fri": ["08:00-18:00"], "sat": ["09:00-13:00"]
      },
      "holidays": ["2026-12-25", "2026-12-26", "2026-12-28", "2027-01-01"]
    }
  },
  "policies": [
    {"priority": "P1", "calendar": "office", "response_minutes": 30, "resolution_minutes": 240},
    {"priority": "P2", "calendar": "office", "response_minutes": 60, "resolution_minutes": 600},
    {"priority": "P3", "calendar": "office", "response_minutes": 240, "resolution_minutes": 1800}
  ],
  "statuses": [
    {"name": "open"},
    {"name": "waiting for requester", "pauses": ["response", "resolution"]},
    {"name": "scheduled", "pauses": ["resolution"]},
    {"name": "with supplier"}
  ]
}
