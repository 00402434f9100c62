[
  {
    "id": "INC-101", "priority": "P2", "responded": "2027-01-08T14:20:00Z",
    "history": [{"at": "2027-01-08T14:00:00Z", "status": "open"}],
    "details": {"subject": "Laptop won't charge"}
  },
  {
    "id": "INC-102", "priority": "P1", "responded": "2027-01-08T16:10:00Z",
    "history": [{"at": "2027-01-08T16:00:00Z", "status": "open"}]
  },
  {
    "id": "INC-103", "priority": "P3", "responded": "2027-01-04T11:00:00Z",
    "history": [
      {"at": "2027-01-04T09:00:00Z", "status": "open"},
      {"at": "2027-01-05T12:00:00Z", "status": "waiting for requester"}
    ]
  },
  {
    "id": "INC-104", "priority": "P3", "responded": "2027-01-08T10:00:00Z",
    "history": [
      {"at": "2027-01-08T09:00:00Z", "status": "open"},
      {"at": "2027-01-08T10:00:00Z", "status": "scheduled"}
    ]
  },
  {
    "id": "INC-105", "priority": "P3", "responded": "2026-12-23T16:00:00Z",
    "history": [
      {"at": "2026-12-23T10:00:00Z", "status": "open"},
      {"at": "2026-12-24T11:00:00Z", "status": "with supplier"}
    ]
  }
]
