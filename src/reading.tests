const example: Str = `{"cost_per_mile": 1, "programs": [{"n\u0061me": "\"tide\\", "share": 1}],`
  + `"start": "Noum\u00e9a", "stops": [], "distances": {"\ud83d\ude00\b\/": {"é": 1}}, "log": []}`

// Changes one byte of the example, or truncates it there.
test "respelling changes neither what JSON means, nor where a syntax error is reported" (
  position: u8,
  new_byte: u8?,
) {
  var input = copy example.bytes
  index = Int(position) % input.size
  if new_byte is some(byte) { input[index] = byte } else { input.truncate(index) }
  expect meaning(spelled_plainly(input)) == meaning(input)
  expect syntax_error(() => read_voyage(input))
    == syntax_error(() => json.decode_strict<Voyage>(input))
}

fn meaning(input: [u8]) -> Text? {
  json.normalize(input) catch _ { return none }
}

fn syntax_error(reader: fn() -> Voyage fails json.Error) -> Text? {
  _ = reader() catch e {
    return if e.cause is :not_json { explain(e) } else { none }
  }

  none
}
