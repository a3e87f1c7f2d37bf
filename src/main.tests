// These tests run the real main on a simulated machine.
import server/scenarios { CommandResult, run_command, start_command }
import ./problems { Refusal }
import ./samples { call, capped, invoiced, job, stormy }
import ../resettle { Settlement }

const readme: Str = embed "../README.md"
const small: Str = embed "../examples/small.json"
const spring: Str = embed "../examples/spring.json"
const spring_report: Str = embed "../examples/spring.txt"
const recall: Str = embed "../examples/recall.json"
const recall_report: Str = embed "../examples/recall.txt"
const with_invoice: Str = embed "../examples/invoiced.json"
const invoiced_report: Str = embed "../examples/invoiced.txt"
pub const with_cap: Str = embed "../examples/capped.json"
const capped_report: Str = embed "../examples/capped.txt"

pub fn with_tool(scene: fn()) {
  scenarios.run(main, autostart: false, files: [("spring.json", spring)], scene)
}

pub fn refused(message: Str) -> CommandResult {
  CommandResult { exit_code: 1, stderr: "resettle: {message}\n" }
}

pub fn run_spring_with(before: Str, after: Str) -> CommandResult {
  run_command("", input: spring.replace(before, after))
}

test "the README shows a whole voyage, and the report that it gets" with scenarios {
  expect readme.contains("```json\n{small}```")
  with_tool(() => {
    printed = run_command("", input: small)
    expect printed.exit_code == 0 and readme.contains("```text\n{printed.stdout}```")
  })
}

test "the example is settled from a file or from standard input" with scenarios {
  with_tool(() => {
    expect run_command("spring.json") == CommandResult { stdout: spring_report }
    expect run_command("", input: spring) == CommandResult { stdout: spring_report }
  })
}

test "a refund is printed, and taken off the requests" with scenarios {
  with_tool(() => {
    expect run_command("", input: recall) == CommandResult { stdout: recall_report }
  })
}

test "an invoice's lines are printed, and the bills show the adjustment and the fees"
    with scenarios {
  with_tool(() => {
    expect run_command("", input: with_invoice) == CommandResult { stdout: invoiced_report }
  })
}

test "the JSON of a voyage with a refund is the library's settlement" with scenarios {
  settled = settle(json.decode<Voyage>(recall))
  expect settled.bills.map(bill => bill.refund) == [6703.77, 2646.23, 0]
  with_tool(() => {
    expect run_command("--json", input: recall)
      == CommandResult { stdout: json.encode(settled) + "\n" }
  })
}

test "the settlement can be printed as JSON" with scenarios {
  short_voyage = `{"cost_per_mile": 1.50, "programs": [{"name": "tide", "share": 1, "paid": 20}],`
    + `"start": "Port", "stops": [{"place": "A"}], "distances": {"Port": {"A": 10}},`
    + `"log": [{"event": "delay", "reason": {"request": "tide"}, "miles": 2},`
    + `{"event": "early_call", "reason": "weather", "place": "A"}]}`
  expected = `{"cost":18.00,"planned":15.00,"weather":0.00,"savings":0.00,"refund":0.00,`
    + `"shared":15.00,"departures":[`
    + `{"entry":1,"miles":2,"amount":3.00,"outcome":{"charged":"tide"}},`
    + `{"entry":2,"miles":0,"amount":0.00,"outcome":"weather_loss"}],`
    + `"bills":[{"program":"tide","shared":15.00,"requested":3.00,"refund":0.00,"work":0.00,`
    + `"adjustment":0.00,"fees":0.00,"transfer":0.00,"total":18.00,"agreed":15.00,`
    + `"paid":20.00,"due":0.00,"credit":2.00,"over_cap":0.00}]}`
  with_tool(() => {
    expect run_command("--json", input: short_voyage) == CommandResult { stdout: expected + "\n" }
  })
}

// Settles the sample voyage `invoiced`, with this as its invoice.
fn run_with_invoice(invoice: Str) -> CommandResult {
  input = json.encode(invoiced(none)).trim_suffix("}") + `,"invoice":` + invoice + "}"
  run_command("--json", input)
}

const charter: Str = `{"kind": "ship", "item": "Charter, all in", "amount": 2300}`

test "an invoice is read, and its outcomes are printed, as JSON" with scenarios {
  lines = [
    charter,
    `{"kind": "work", "item": "Crane", "amount": 260, "program": "tide", "place": "A"}`,
    `{"kind": "work", "item": "Crane", "amount": 400, "program": "tide", "place": "C"}`,
    `{"kind": "fee", "item": "Pilot", "amount": 80, "entry": 2}`,
    `{"kind": "fee", "item": "Dues", "amount": 50}`,
    `{"kind": "ship", "item": "Off hire", "amount": -30}`,
  ]
  ending = `"work":400.00,"adjustment":110.00,"fees":105.00,"transfer":0.00,"total":1715.00,`
    + `"agreed":1000.00,"paid":1000.00,"due":715.00,"credit":0.00,"over_cap":0.00}],`
    + `"invoice":{"total":3060.00,"disputed":400.00,"logged":2300.00,"lines":[`
    + `{"line":1,"amount":2300.00,"outcome":"ship"},`
    + `{"line":2,"amount":260.00,"outcome":{"charged":"tide"}},`
    + `{"line":3,"amount":400.00,"outcome":"disputed"},`
    + `{"line":4,"amount":80.00,"outcome":{"charged":"wave"}},`
    + `{"line":5,"amount":50.00,"outcome":"shared"},`
    + `{"line":6,"amount":-30.00,"outcome":"ship"}]}}`
  with_tool(() => {
    printed = run_with_invoice("[" + lines.join(",") + "]").stdout
    expect printed.starts_with(`{"cost":2660.00,`)
    expect printed.last_bytes(ending.size + 1) == ending + "\n"
  })
}

test "an invoice of null is the same as none" with scenarios {
  with_tool(() => {
    expect run_with_invoice("null")
      == CommandResult { stdout: json.encode(settle(invoiced(none))) + "\n" }
  })
}

test "a bad invoice line is refused, with where and why" with scenarios {
  (fields, message) = each(
    (
      `"work", "amount": 1, "program": "surf", "place": "C"`,
      `invoice line 2: no program is named "surf"`,
    ),
    (
      `"work", "amount": 1, "program": "tide", "place": "Y"`,
      `invoice line 2: "Y" is neither the start nor in the log`,
    ),
    (`"fee", "amount": 1, "entry": 0`, "invoice line 2: the log has no entry 0"),
    (`"fee", "amount": 1, "entry": 6`, "invoice line 2: the log has no entry 6"),
    (`"fee", "amount": -0.01`, `"invoice[1].amount": can't be negative`),
    (
      `"work", "amount": -0.01, "program": "tide", "place": "C"`,
      `"invoice[1].amount": can't be negative`,
    ),
    (`"work", "amount": 1, "program": "tide"`, `"invoice[1].place": is needed`),
    (`"work", "amount": 1, "place": "A"`, `"invoice[1].program": is needed`),
    (`"ship"`, `"invoice[1].amount": is needed`),
  )
  invoice = "[" + charter + `, {"item": "Extra", "kind": ` + fields + "}]"
  with_tool(() => { expect run_with_invoice(invoice) == refused(message) })
}

test "an invoice is refused if it has no ship line, or is too low" with scenarios {
  (invoice, message) = each(
    ("[]", "the invoice needs at least one ship line"),
    (`[{"kind": "fee", "item": "Dues", "amount": 50}]`, "the invoice needs at least one ship line"),
    (
      `[{"kind": "ship", "item": "Charter", "amount": 599.99}]`,
      "the invoice is too low to cover the work and requested delays",
    ),
  )
  with_tool(() => { expect run_with_invoice(invoice) == refused(message) })
}

test "a cap is read, and the transfers are printed" with scenarios {
  with_tool(() => {
    expect run_command("", input: with_cap) == CommandResult { stdout: capped_report }
    expect run_command("--json", input: with_cap).stdout
      .contains(`"fees":0.00,"transfer":-300.00,"total":700.00,"agreed":700.00,"paid":700.00,`)
  })
}

test "a bill that's over its cap is pointed out, and the command still exits with 0"
    with scenarios {
  var voyage = capped(tide: 700)
  voyage.log[0] = call("A", job("tide", 900))
  input = json.encode(voyage)
  with_tool(() => {
    printed = run_command("", input)
    expect printed.exit_code == 0
    expect printed.stdout.ends_with("0.00\n\ntide is 200.00 over its cap of 700.00\n")

    bills = json.parse(run_command("--json", input).stdout).at("bills").json()
    expect bills.count(`"over_cap":200.00`) == 1 and bills.count(`"over_cap":0.00`) == 2
  })
}

test "a settlement that was saved before bills had over_cap is still read" {
  settled = settle(capped(tide: 700))
  saved = json.encode(settled).replace(`,"over_cap":0.00`, "")
  expect not saved.contains("over_cap") and json.decode_strict<Settlement>(saved) == settled
}

test "a cap of null is the same as none" with scenarios {
  option = each("", "--json")
  with_tool(() => {
    printed = run_command(option, input: with_cap.replace(`"cap": 700`, `"cap": null`))
    expect printed == run_command(option, input: json.encode(stormy()))
    expect printed.exit_code == 0 and not printed.stdout.contains("Transfer")
  })
}

test "a cap is refused if it's negative, or if nobody can take its cut" with scenarios {
  input = json.encode(capped(999.99, 400, 400))
  with_tool(() => {
    expect run_command("", input) == refused("nobody can take what's over the caps")
    expect run_command("", input: input.replace("999.99", "-1.00"))
      == refused(`"programs[0].cap": can't be negative`)
  })
}

test "a bad voyage is refused, with where and why" with scenarios {
  with_tool(() => {
    expect run_spring_with(`"T9": 190`, `"T8": 190`)
      == refused(`log entry 2: the table has no distance from "T1" to "T9"`)
    expect run_spring_with(`"T1": 210`, `"T1": 210, "T1": 5`)
      == refused(`"distances.Kodiak.T1": appears twice`)
    expect run_spring_with(`"share": 30`, `"share": -1`)
      == refused(`"programs[1].share": can't be negative`)
    expect run_spring_with("85.00", "85.001")
      == refused(`"cost_per_mile": must have at most 2 digits after the point`)
    expect run_spring_with(`"C4", "reason": "weather"`, `"C4"`)
      == refused(`"log[4].reason": is needed`)
    expect run_spring_with(`"miles"`, `"mile"`)
      == refused(`"log[2].mile": line 30: mile isn't allowed here. Did you mean miles?`)
  })
}

test "nothing that decides who pays, or how much, is guessed if it's left out" with scenarios {
  (before, after, path) = each(
    (`"cost_per_mile": 85.00,`, "", "cost_per_mile"),
    (`, "share": 30`, "", "programs[1].share"),
    (`, "cost": 9000`, "", "stops[2].work[0].cost"),
    (`"reason": { "request": "tsunami" },`, "", "log[1].reason"),
    (`, "cost": 7500`, "", "log[1].work[0].cost"),
    (`"program": "tsunami", "cost": 7500`, `"cost": 7500`, "log[1].work[0].program"),
    (`"delay", "reason": "weather"`, `"delay"`, "log[2].reason"),
  )
  with_tool(() => {
    expect run_spring_with(before, after) == refused("\"{path}\": is needed")
  })
}

test "work can't be logged at a skipped station" with scenarios {
  with_tool(() => {
    expect run_spring_with(`"event": "skip",`, `"event": "skip", "work": [],`)
      == refused(`"log[4].work": line 32: the name at column 24 isn't allowed here`)
  })
}

test "the help is printed" with scenarios {
  help = "usage: resettle [options] [FILE]\n"
    + "Settles a shared voyage, given as JSON in FILE or on standard input.\n"
    + "  --json  print the settlement as JSON\n"
    + "  -h, --help\n"
  with_tool(() => {
    expect run_command("--help") == CommandResult { stdout: help }
  })
}

test "a wrong option exits with 2" with scenarios {
  with_tool(() => {
    expect run_command("--jsn spring.json") == CommandResult {
      exit_code: 2,
      stderr: "resettle: unknown option --jsn. Did you mean --json? (see --help)\n",
    }
  })
}

test "a missing file exits with 2" with scenarios {
  with_tool(() => {
    expect run_command("x")
      == CommandResult { exit_code: 2, stderr: "resettle: \"x\": no such file or folder\n" }
  })
}

test "lost output exits with 3" with scenarios {
  with_tool(() => {
    process = start_command("spring.json")
    process.close_output()
    expect process.wait_for_exit(1m) == 3
  })
}

test "lost help exits with 3" with scenarios {
  with_tool(() => {
    process = start_command("--help")
    process.close_output()
    expect process.wait_for_exit(1m) == 3
  })
}

test "any command line exits with 3 if, and only if, it had output to lose" with scenarios {
  option = each("", "--json", "--help", "-h", "--jsn")
  operand = each("", "spring.json", "missing.json", "--json", "--help")
  with_tool(() => {
    usual = run_command("{option} {operand}", input: spring)
    process = start_command("{option} {operand}", piped_input: spring.bytes)
    process.close_output()
    expect process.wait_for_exit(1m) == if usual.stdout.is_empty() { usual.exit_code } else { 3 }
  })
}

// Changes one byte of a valid input, or truncates the input there.
test "damaged input is refused, or its bills still add up" (position: u16, new_byte: u8?) {
  var input = copy each(spring, with_invoice, with_cap).bytes
  index = Int(position) % input.size
  if new_byte is some(byte) { input[index] = byte } else { input.truncate(index) }
  damaged = json.decode_strict<Voyage>(input) catch json.Error(_) { return }
  settled = settle(damaged) catch Refusal(_) { return }
  expect settled.bills.sum(bill => bill.total) == settled.cost
}
