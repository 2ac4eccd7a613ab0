{
  "closing": "17:00",
  "closing_on": { "friday": "15:00" },
  "desks": {
    "verify": { "minutes": 6 },
    "payment": { "minutes": 2 },
    "photo": { "minutes": 8 },
    "officer": { "minutes": 3 },
    "collect": { "minutes": 2 }
  },
  "services": {
    "citizenship": ["verify", "payment", "officer", "collect"],
    "passport": ["verify", "payment", "photo"],
    "national-id": ["verify", "photo", "verify"],
    "recommendation": ["officer", "collect"]
  }
}
