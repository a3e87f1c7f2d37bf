// The command: reads a voyage as JSON, and prints its settlement.
import cli
import io
import json
import ./report { report }
import ./wording { as_one_line, explain }
import ../resettle { Voyage, settle }

// Settles a shared voyage, given as JSON in FILE or on standard input.
data Options {
  file: cli.File?,
  json: Bool,  // print the settlement as JSON
}

Options is cli.Cli { file as "FILE" }

const bad_voyage: u8 = 1
const unreadable_input: u8 = 2
const lost_output: u8 = 3

fn main() -> u8 {
  options = cli.read<Options>("resettle", prints_help: false) catch e {
    if e.reason is :help { return finish(e.help.map(line => "{line}\n").join("")) }
    return cli.report(e)
  }

  input = io.reader_or_stdin(options.file?.path()).read_all() catch e {
    return stop(unreadable_input, "{e}")
  }

  // Reading is strict, since a misspelled field would otherwise drop out of the bills unnoticed.
  voyage = json.decode_strict<Voyage>(input) catch e { return stop(bad_voyage, explain(e, input)) }
  settlement = settle(voyage) catch refusal { return stop(bad_voyage, "{refusal}") }
  finish(if options.json { json.encode(settlement) + "\n" } else { report(settlement, voyage) })
}

// All output goes through here, so that losing any of it gives the same exit code.
fn finish(output: Str) -> u8 {
  io.write_stdout(output) catch e { return stop(lost_output, "the output is incomplete: {e}") }

  0
}

fn stop(exit_code: u8, message: Str) -> u8 {
  io.report(exit_code, "resettle: {as_one_line(message)}")
}
