{
  "cost_per_mile": 10.00,
  "programs": [
    { "name": "tide", "share": 2, "cap": 700 },
    { "name": "wave", "share": 1 },
    { "name": "surf", "share": 1 }
  ],
  "start": "Port",
  "stops": [{ "place": "A", "work": [{ "program": "tide", "cost": 200 }] }, { "place": "Port" }],
  "distances": { "Port": { "A": 50 } },
  "log": [
    { "event": "call", "place": "A", "work": [{ "program": "tide", "cost": 200 }] },
    { "event": "delay", "reason": "weather", "cost": 600 },
    { "event": "call", "place": "Port" }
  ]
}
