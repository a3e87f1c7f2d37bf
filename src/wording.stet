// What the command does to a name before a refusal shows it.
//
// JSON can spell one name in many ways, such as "Nouméa" and "Noum\u00e9a". A refusal has to read
// the same for all of them, and has to be one line that's safe to print. That takes three steps:
//
// 1. The decoder's error has a name as it's spelled, and cuts a long one short, or suggests another
//    field, by that spelling. So the error is taken from a copy of the input that's spelled
//    plainly.
// 2. Even a plain spelling escapes a quote, a backslash or a control character. Those escapes are
//    undone in the error's path, to leave the name itself.
// 3. Each control character is shown by its code.
//
// A `Refusal` from the library already has the name itself, so it only needs the last step.
import json
import system
import ./voyage { Voyage }

// Says where the input is wrong, and why, given the error that the decoder had for it.
pub fn explain(error: json.Error, input: [u8]) -> Text {
  with_path_unescaped(error_if_spelled_plainly(error, input))
}

// Step 1.
fn error_if_spelled_plainly(error: json.Error, input: [u8]) -> json.Error {
  // A syntax error has no name in it, and may count the input's bytes, which the copy moves.
  if error.cause is :not_json or not input.has('\\') { return error }

  // The copy means the same, so it's refused too. It's only decoded to get that error.
  _ = json.decode_strict<Voyage>(spelled_plainly(input)) catch plain { return plain }
  error
}

// Step 2.
fn with_path_unescaped(error: json.Error) -> Text {
  if not error.path.has('\\') { return error.public_message() }

  // If a long name was cut short in the middle of an escape, the path is left as it is.
  path = json.unquote("\"{error.path}\"") else error.path
  "\"{path}\": {error.reason}"
}

// Step 3, which every message gets.
pub fn as_one_line(message: Str) -> LogLine {
  // `unquoted_line` gives the code of every control character but a tab.
  system.unquoted_line(message.replace("\t", `\x09`))
}

// Takes each needless escape out of the JSON's strings, and leaves all else where it is, so that an
// error's line and column are still those of the input.
fn spelled_plainly(input: [u8]) -> List<u8> {
  var output = List<u8>(), rest = input
  while rest.find('"') is some(start) and string_size(rest[start..]) is some(size) {
    string = rest[start..start + size]
    output.extend(rest[..start])
    if respell(string) is some(plain) { output.extend(plain) } else { output.extend(string) }
    rest = rest[start + size..]
  }

  output.extend(rest)
  output
}

// The size of the string that these bytes start with, including its quotes, if it's ever closed.
fn string_size(bytes: [u8]) -> Int? {
  var at = 1
  while bytes.get(at) is some(byte) {
    if byte == '"' { return at + 1 }
    at += if byte == '\\' { 2 } else { 1 }
  }

  none
}

// Spaces after the string make up its length. Returns none if it has no escape, or isn't valid.
fn respell(string: [u8]) -> Text? {
  if not string.has('\\') { return none }
  plain = json.normalize(string) catch _ { return none }
  plain.pad_end((try string.utf8()).char_count())
}
