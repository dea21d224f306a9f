{
  "id": "ridge",
  "hiker": "Hana Novak",
  "device": "sat-4471",
  "starts": "2026-07-10T06:00:00+02:00",
  "checkpoints": ["2026-07-10T12:00:00+02:00", "2026-07-10T18:00:00+02:00"],
  "grace_minutes": 30,
  "sign_off": "Trip over",
  "contacts": [
    {"name": "Ann", "address": "sms:+15550100"},
    {"name": "Bo", "address": "mailto:bo@example.com"}
  ]
}
