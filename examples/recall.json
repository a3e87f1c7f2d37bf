{
  "cost_per_mile": 85.00,
  "programs": [
    { "name": "tsunami", "share": 50 },
    { "name": "climate", "share": 30, "paid": 0 },
    { "name": "carbon", "share": 20 }
  ],
  "start": "Kodiak",
  "stops": [
    { "place": "T1", "work": [{ "program": "tsunami", "cost": 12000 }] },
    { "place": "Papa", "work": [{ "program": "climate", "cost": 18000 }] }
  ],
  "distances": {
    "Kodiak": { "T1": 200, "Papa": 500 },
    "T1": { "Papa": 340, "T9": 700 },
    "T9": { "Papa": 400 }
  },
  "log": [
    {
      "event": "early_call",
      "place": "Papa",
      "reason": { "request": "climate" },
      "work": [{ "program": "climate", "cost": 18000 }]
    },
    {
      "event": "detour",
      "place": "T9",
      "reason": { "request": "tsunami" },
      "work": [{ "program": "tsunami", "cost": 7500 }]
    },
    { "event": "delay", "reason": "weather", "cost": 4250 },
    { "event": "skip", "place": "T1", "reason": "weather" }
  ]
}
