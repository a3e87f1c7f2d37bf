#!/bin/sh
# Runs the built program, $PROGRAM, on voyages that are far longer than any real one.
set -eu

# The plan has 30,000 stations, each 10 miles from the last. Of every three, the ship calls at the
# first, makes a detour of 2 extra miles, skips the second to save 5 miles, and calls at the third.
python3 - > voyage.json <<'PYTHON'
import json

programs = [{"name": f"p{n}", "share": 1} for n in range(100)]
stops, distances, log = [], {}, []
for n in range(10_000):
    before, first, second, third = f"c{n - 1}", f"a{n}", f"b{n}", f"c{n}"
    name, extra = f"p{n % 100}", f"x{n}"
    work = [{"program": name, "cost": 1}]
    stops += [{"place": place, "work": work} for place in (first, second, third)]
    distances[first] = {before: 10, second: 10, extra: 6}
    distances[second] = {third: 10}
    distances[extra] = {second: 6, third: 11}
    log += [
        {"event": "call", "place": first, "work": work},
        {"event": "detour", "place": extra, "reason": {"request": name}},
        {"event": "skip", "place": second, "reason": "weather"},
        {"event": "call", "place": third, "work": work},
    ]
print(json.dumps({
    "cost_per_mile": 1, "programs": programs, "start": "c-1",
    "stops": stops, "distances": distances, "log": log,
}))
PYTHON

"$PROGRAM" voyage.json | tr -s ' ' > report
grep -qx "Ship's cost 290,000.00" report
[ "$(grep -c '^p[0-9]* 2,500.00 200.00 0.00 200.00 2,900.00 3,300.00 0.00 400.00$' report)" = 100 ]

# The same voyage with an invoice of 50,001 lines. It has 2.00 of work at each station, in place of
# the 1.00 that was logged, and a fee of 0.50 for each detour and skip. Its ship line is 1,000.00
# over the log's miles.
python3 - > invoiced.json <<'PYTHON'
import json

voyage = json.load(open("voyage.json"))
invoice = [{"kind": "ship", "item": "Charter", "amount": 271_000}]
for stop in voyage["stops"]:
    where = {"program": stop["work"][0]["program"], "place": stop["place"]}
    invoice.append({"kind": "work", "item": "Crane", "amount": 2, **where})
for number, entry in enumerate(voyage["log"], 1):
    if "reason" in entry:
        invoice.append({"kind": "fee", "item": "Pilot", "amount": 0.5, "entry": number})
print(json.dumps({**voyage, "invoice": invoice}))
PYTHON

"$PROGRAM" invoiced.json | tr -s ' ' > report
grep -qx 'Disputed 20,000.00' report
grep -qx "Ship's cost 321,000.00" report
bill='2,500.00 200.00 0.00 400.00 10.00 100.00 3,210.00 3,300.00 0.00 90.00'
[ "$(grep -c "^p[0-9]* $bill$" report)" = 100 ]

# The same again, with a cap of 3,000.00 for every second program.
python3 - > capped.json <<'PYTHON'
import json

voyage = json.load(open("invoiced.json"))
for program in voyage["programs"][::2]:
    program["cap"] = 3_000
print(json.dumps(voyage))
PYTHON

"$PROGRAM" capped.json | tr -s ' ' > report
grep -qx "Ship's cost 321,000.00" report
before='2,500.00 200.00 0.00 400.00 10.00 100.00'
[ "$(grep -c "^p[0-9]*[02468] $before -10.00 3,200.00 3,300.00 0.00 100.00$" report)" = 50 ]
[ "$(grep -c "^p[0-9]*[13579] $before 10.00 3,220.00 3,300.00 0.00 80.00$" report)" = 50 ]
[ "$(tail -n 50 report | grep -c '^p[0-9]*[02468] is 200.00 over its cap of 3,000.00$')" = 50 ]

# The invoiced voyage again, with an escape in each program's name, and a negative distance.
python3 - > escaped.json <<'PYTHON'
import json, re

voyage = json.load(open("invoiced.json"))
voyage["distances"]["Noum\u00e9a"] = {"a0": -1}
print(re.sub(r'"p(\d)', r'"\\u0070\1', json.dumps(voyage)))
PYTHON

code=0
"$PROGRAM" escaped.json 2> err || code=$?
[ "$code" = 1 ]
grep -qxF "resettle: \"distances.Nouméa.a0\": can't be negative" err

code=0
head -c 1000 voyage.json | "$PROGRAM" > out 2> err || code=$?
[ "$code" = 1 ]
[ ! -s out ]
grep -q 'must be JSON' err

# One diversion of 60,000 entries, with a wait of 1.00 after each. The ship shuttles between X and Y,
# which adds 5 miles and takes 3 off in turn.
python3 - > shuttle.json <<'PYTHON'
import json

log = []
for place in ["X", "Y"] * 30_000:
    log += [
        {"event": "detour", "place": place, "reason": {"request": "wave"}},
        {"event": "delay", "reason": {"request": "tide"}, "cost": 1},
    ]
print(json.dumps({
    "cost_per_mile": 1, "programs": [{"name": "tide", "share": 1}, {"name": "wave", "share": 1}],
    "start": "Y", "stops": [{"place": "A"}], "distances": {"X": {"Y": 1, "A": 14}, "Y": {"A": 10}},
    "log": log + [{"event": "skip", "place": "A", "reason": "weather"}],
}))
PYTHON

"$PROGRAM" shuttle.json | tr -s ' ' > report
[ "$(grep -c 'detour to Y (for wave) -3 -3.00 charge to wave$' report)" = 30000 ]
grep -qx 'tide 0.00 60,000.00 0.00 0.00 60,000.00 5.00 59,995.00 0.00' report
grep -qx 'wave 0.00 60,000.00 0.00 0.00 60,000.00 5.00 59,995.00 0.00' report
