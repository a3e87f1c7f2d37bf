{
  "cost_per_mile": 85.00,
  "programs": [
    { "name": "tsunami", "share": 50 },
    { "name": "climate", "share": 30 },
    { "name": "carbon", "share": 20 }
  ],
  "start": "Kodiak",
  "stops": [
    { "place": "T1", "work": [{ "program": "tsunami", "cost": 12000 }] },
    { "place": "Papa", "work": [{ "program": "climate", "cost": 18000 }] },
    { "place": "C4", "work": [{ "program": "carbon", "cost": 9000 }] },
    { "place": "Seattle" }
  ],
  "distances": {
    "Kodiak": { "T1": 210 },
    "T1": { "Papa": 340, "T9": 190 },
    "T9": { "Papa": 260 },
    "Papa": { "C4": 480, "Seattle": 890 },
    "C4": { "Seattle": 560 }
  },
  "log": [
    { "event": "call", "place": "T1", "work": [{ "program": "tsunami", "cost": 12000 }] },
    {
      "event": "detour",
      "place": "T9",
      "reason": { "request": "tsunami" },
      "work": [{ "program": "tsunami", "cost": 7500 }]
    },
    { "event": "delay", "reason": "weather", "miles": 35, "cost": 6200 },
    { "event": "call", "place": "Papa", "work": [{ "program": "climate", "cost": 16450.50 }] },
    { "event": "skip", "place": "C4", "reason": "weather" },
    { "event": "call", "place": "Seattle" }
  ],
  "invoice": [
    { "kind": "ship", "item": "Charter, 19 days", "amount": 133000 },
    { "kind": "ship", "item": "Fuel", "amount": 33400 },
    { "kind": "ship", "item": "Off hire, 6 hours", "amount": -1750 },
    { "kind": "work", "item": "Mooring", "amount": 17200, "program": "climate", "place": "Papa" },
    { "kind": "work", "item": "Sensor swap", "amount": 9000, "program": "carbon", "place": "C4" },
    { "kind": "fee", "item": "Survey permit", "amount": 600, "entry": 2 },
    { "kind": "fee", "item": "Port dues", "amount": 1450 }
  ]
}
