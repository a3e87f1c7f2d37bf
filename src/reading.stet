// Reads a voyage from JSON, and refuses it in the same words however its names are spelled.
import json
import ./voyage { Voyage }

// Reading is strict, since a misspelled field would otherwise drop out of the bills unnoticed.
pub fn read_voyage(input: [u8]) -> Voyage fails json.Error {
  json.decode_strict<Voyage>(input) catch e {
    // A syntax error has no name in it, and may count the input's bytes.
    if e.cause is :not_json or not input.has('\\') { fail e }

    // Any other has each name as it's spelled, and cut short by the length of that spelling.
    json.decode_strict<Voyage>(spelled_plainly(input))
  }
}

// Says where the JSON is wrong, and why. It may have a name's control characters in it.
pub fn explain(e: json.Error) -> Text {
  if not e.path.has('\\') { return e.public_message() }

  // Even a plain spelling escapes a quote, a backslash or a control character. If a long name was
  // cut short in the middle of such an escape, the path is left as it is.
  path = json.unquote("\"{e.path}\"") else e.path
  "\"{path}\": {e.reason}"
}

// Takes each needless escape out of the JSON's strings, and leaves all else where it is, so that an
// error's line and column are still those of the input.
fn spelled_plainly(input: [u8]) -> List<u8> {
  var output = List<u8>(), rest = input
  while rest.find('"') is some(start) and string_size(rest[start..]) is some(size) {
    string = rest[start..start + size]
    output.extend(rest[..start])
    if respell(string) is some(plain) { output.extend(plain) } else { output.extend(string) }
    rest = rest[start + size..]
  }

  output.extend(rest)
  output
}

// The size of the string that these bytes start with, including its quotes, if it's ever closed.
fn string_size(bytes: [u8]) -> Int? {
  var at = 1
  while bytes.get(at) is some(byte) {
    if byte == '"' { return at + 1 }
    at += if byte == '\\' { 2 } else { 1 }
  }

  none
}

// Spaces after the string make up its length. Returns none if it has no escape, or isn't valid.
fn respell(string: [u8]) -> Text? {
  if not string.has('\\') { return none }
  plain = json.normalize(string) catch _ { return none }
  plain.pad_end((try string.utf8()).char_count())
}
