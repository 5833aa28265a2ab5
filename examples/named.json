{
  "schedules": [
    {"flight": "EK1", "kind": "wide", "departs": "08:00",
     "dates": {"from": "2027-06-07", "to": "2027-06-13"}},
    {"flight": "EK2", "kind": "wide", "departs": "08:00", "belt": "B1",
     "dates": {"from": "2027-06-07", "to": "2027-06-13"}}
  ],
  "exceptions": [
    {"action": "change", "flight": "EK1", "belt": "B3", "dates": {"from": "2027-06-09"}}
  ],
  "kinds": [{"name": "wide", "opens_before": 180}],
  "shifts": [{"name": "day", "starts": "06:00"}],
  "hall": {"clear_minutes": 15, "belts": [{"name": "B1"}, {"name": "B2"}, {"name": "B3"}]}
}
