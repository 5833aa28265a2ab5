{
  "schedules": [
    {"flight": "EK201", "kind": "wide", "departs": "23:30",
     "dates": {"from": "2027-03-28", "to": "2027-10-30", "days": "1.3...7"}},
    {"flight": "FZ015", "kind": "narrow", "departs": "02:45",
     "dates": {"from": "2027-03-28", "to": "2027-10-30"}}
  ],
  "exceptions": [
    {"action": "cancel", "flight": "FZ015", "dates": {"from": "2027-05-12"}}
  ],
  "kinds": [
    {"name": "wide", "opens_before": 180, "peak_opens_before": 240, "closes_before": 30},
    {"name": "narrow", "opens_before": 120, "closes_before": 20}
  ],
  "peak_dates": [{"from": "2027-07-01", "to": "2027-07-31"}],
  "shifts": [{"name": "day", "starts": "06:00"}, {"name": "night", "starts": "18:00"}]
}
