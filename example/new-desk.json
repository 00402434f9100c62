{
  "calendars": {
    "weekdays": {
      "zone": "Europe/London",
      "hours": {
        "mon": ["09:00-17:00"], "tue": ["09:00-17:00"], "wed": ["09:00-17:00"],
        "thu": ["09:00-17:00"], "fri": ["09:00-17:00"]
      },
      "holidays": ["2026-12-25", "2026-12-28", "2027-01-01"]
    },
    "every day": {
      "zone": "Europe/London",
      "hours": {
        "mon": ["09:00-17:00"], "tue": ["09:00-17:00"], "wed": ["09:00-17:00"],
        "thu": ["09:00-17:00"], "fri": ["09:00-17:00"], "sat": ["09:00-17:00"],
        "sun": ["09:00-17:00"]
      }
    }
  },
  "policies": [
    {"priority": "High", "calendar": "weekdays", "response_minutes": 30, "resolution_minutes": 480},
    {"priority": "Weekend", "calendar": "every day", "response_minutes": 60, "resolution_minutes": 960},
    {"priority": "Normal", "calendar": "weekdays", "response_minutes": 240, "resolution_minutes": 1440}
  ],
  "statuses": [
    {"name": "Active", "replaces": ["open", "scheduled"]},
    {
      "name": "Pending",
      "pauses": ["response", "resolution"],
      "replaces": ["waiting for requester", "with supplier"]
    }
  ]
}
