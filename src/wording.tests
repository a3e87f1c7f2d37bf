// How a refusal shows a name. All but the last of these run the real main.
import server/scenarios { CommandResult, run_command }
import ./main { refused, run_spring_with, with_cap, with_tool }
import ./samples { call, detour, even_split }

test "a refusal shows a stray space in a name" with scenarios {
  (entry, message) = each(
    (detour("X", :request("wave ")), `log entry 1: no program is named "wave "`),
    (call("B"), `log entry 1: the next stop is "A", so going to "B" needs a reason`),
  )
  input = json.encode(even_split(["A", "B", "C", "Port"], [entry]))
  with_tool(() => { expect run_command("", input) == refused(message) })
}

// Runs the example of a cap, with these as the rows of its table.
fn run_with_rows(rows: Str) -> CommandResult {
  run_command("", input: with_cap.replace(`"Port": { "A": 50 }`, rows))
}

test "a refusal names a place in the same way, with or without an escape" with scenarios {
  name = each(`"Nouméa"`, `"Noum\u00e9a"`)
  with_tool(() => {
    expect run_with_rows(name + `: {"A": -1}`) == refused(`"distances.Nouméa.A": can't be negative`)
    expect run_with_rows(`"A": {` + name + ": -1}")
      == refused(`"distances.A.Nouméa": can't be negative`)
  })
}

test "a name that takes many escapes isn't cut short, and one that needs them isn't garbled"
    with scenarios {
  (name, shown) = each(
    ("Петропавловск-Камчатский", "Петропавловск-Камчатский"),
    (`"St" Paul\u00e9`, `"St" Paul\u00e9`),
    ("Dutch\nHarbor\t\u{1b}", `Dutch\x0aHarbor\x09\x1b`),
  )
  with_tool(() => {
    expect run_with_rows(spelled(name, each(0, 0xff)) + `: {"A": -1}`)
      == refused("\"distances.{shown}.A\": can't be negative")
  })
}

test "a misspelled field gets the same advice with an escape" with scenarios {
  with_tool(() => {
    expect run_spring_with(`"miles"`, `"m\u0069le"`) == run_spring_with(`"miles"`, `"mile"`)
  })
}

test "a syntax error in one long line is at the byte where the input has it" with scenarios {
  with_tool(() => {
    expect run_command("", input: `{"start":"Noum\u00e9a" x}`)
      == refused("must be JSON, but has a syntax error at byte 23")
  })
}

test "a refusal's line and column are those of the input as it's written" with scenarios {
  (rest, message) = each(
    (`: {} }, "x": {`, `"x": line 10: the name at column 39 isn't allowed here`),
    (`: {} x`, "must be JSON, but has a syntax error at line 10, column 36"),
  )
  with_tool(() => {
    expect run_with_rows(`"Noum\u00e9a"` + rest) == refused(message)
  })
}

// Spells a name as a JSON string, with an escape for each character that the mask picks.
fn spelled(name: Str, mask: u8) -> Text {
  var spelling = ""
  for at, char in name.char_list() {
    code = Int(char)
    if (mask >> (at % 8)) & 1 == 0 {
      spelling.add(json.quote("{char}").trim_prefix(`"`).trim_suffix(`"`))
    } else if code <= 0xffff {
      spelling.add(`\u` + code.hex(4))
    } else {
      (high, low) = (0xd800 + (code - 0x10000) / 0x400, 0xdc00 + code % 0x400)
      spelling.add(`\u` + high.hex(4) + `\u` + low.hex(4))
    }
  }

  `"` + spelling + `"`
}

test "any refusal is one line that has the name, however the JSON spells it" (name: Text, mask: u8)
    with scenarios {
  (before, after) = each(
    (`"A": 50 }`, `"A": 50 }, NAME: {"A": -1}`),
    (`"A": 50`, `NAME: "far"`),
    (`"A": 50`, "NAME: 1,\nNAME: 2"),
    (`"share": 2`, `"share": 2, NAME: null`),
    (`"weather"`, `{"request": NAME}`),
  )
  input = with_cap.replace(before, after)
  with_tool(() => {
    plain = run_command("", input: input.replace("NAME", json.quote(name)))
    expect run_command("", input: input.replace("NAME", spelled(name, mask))) == plain
    if plain.exit_code == 0 { return }

    expect not plain.stderr.trim_suffix("\n").chars.any(char => char.is_unsafe_to_print())
    if json.quote(name).size <= 100 and not name.chars.any(char => char.is_unsafe_to_print()) {
      expect plain.stderr.contains(name)
    }
  })
}

const example: Str = `{"cost_per_mile": 1, "programs": [{"n\u0061me": "\"tide\\", "share": 1}],`
  + `"start": "Noum\u00e9a", "stops": [], "distances": {"\ud83d\ude00\b\/": {"é": 1}}, "log": []}`

// Changes one byte of the example, or truncates it there.
test "respelling changes neither what JSON means, nor where a syntax error is reported" (
  position: u8,
  new_byte: u8?,
) {
  var input = copy example.bytes
  index = Int(position) % input.size
  if new_byte is some(byte) { input[index] = byte } else { input.truncate(index) }
  expect meaning(spelled_plainly(input)) == meaning(input)

  _ = json.decode_strict<Voyage>(input) catch error {
    if error.cause is :not_json { expect explain(error, input) == error.public_message() }
    plain = error_if_spelled_plainly(error, input)
    expect (plain.cause is :not_json) == (error.cause is :not_json)
    return
  }
}

fn meaning(input: [u8]) -> Text? {
  json.normalize(input) catch _ { return none }
}
