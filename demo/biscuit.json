{
  "journey": "biscuit-to-lisbon",
  "currency": "EUR",
  "earliest": "2027-04-01",
  "latest": "2027-05-31",
  "events": [
    {"name": "microchip", "booked_on": "2026-11-12"},
    {"name": "vaccination", "provider": "http://127.0.0.1:8700/vet"},
    {"name": "certificate", "provider": "http://127.0.0.1:8700/ministry"},
    {"name": "flight", "provider": "http://127.0.0.1:8700/airline"},
    {"name": "boarding", "provider": "http://127.0.0.1:8700/kennel"}
  ],
  "gaps": [
    {"from": "microchip", "to": "vaccination"},
    {"from": "vaccination", "to": "flight", "min_days": 21, "max_days": 365},
    {"from": "vaccination", "to": "certificate"},
    {"from": "certificate", "to": "flight", "min_days": 1, "max_days": 10},
    {"from": "flight", "to": "boarding", "max_days": 1}
  ]
}
