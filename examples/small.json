{
  "cost_per_mile": 10.00,
  "programs": [{ "name": "tide", "share": 3 }, { "name": "wave", "share": 1 }],
  "start": "Port",
  "stops": [
    { "place": "A", "work": [{ "program": "tide", "cost": 200 }] },
    { "place": "B", "work": [{ "program": "tide", "cost": 300 }] },
    { "place": "Port" }
  ],
  "distances": { "Port": { "A": 30, "B": 50, "X": 45 }, "A": { "B": 40, "X": 25 } },
  "log": [
    { "event": "call", "place": "A", "work": [{ "program": "tide", "cost": 200 }] },
    { "event": "skip", "place": "B", "reason": "weather" },
    { "event": "detour", "place": "X", "reason": { "request": "wave" } },
    { "event": "delay", "reason": "weather", "cost": 200 },
    { "event": "call", "place": "Port" }
  ]
}
