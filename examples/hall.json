{
  "schedules": [
    {"flight": "EK1", "kind": "a380", "departs": "08:00",
     "dates": {"from": "2027-06-07", "to": "2027-06-13"}},
    {"flight": "EK2", "kind": "wide", "departs": "11:00",
     "dates": {"from": "2027-06-07", "to": "2027-06-13"}}
  ],
  "kinds": [
    {"name": "wide", "opens_before": 180},
    {"name": "a380", "opens_before": 180, "belts": 2}
  ],
  "shifts": [{"name": "day", "starts": "06:00"}],
  "hall": {
    "clear_minutes": 15,
    "belts": [
      {"name": "B1"},
      {"name": "B2"},
      {"name": "B3", "kinds": ["wide"], "closed": [{"from": "2027-06-09"}]}
    ]
  }
}
