// river-rights [--json] [FILE]
import cli
import io
import json
import system
import ./allocation { allocate }
import ./basin { Basin }
import ./report { report }

// Works out who may draw from a river today, and who is behind each cut.
data Options {
  file: cli.File?,  // the basin, as JSON; without it, standard input is read
  json: Bool,       // print JSON instead of tables
}

Options is cli.Cli { file as "FILE" }

const bad_basin: u8 = 1
const unreadable: u8 = 2
const lost_output: u8 = 3

fn main() -> u8 {
  options = cli.read<Options>("river-rights") catch e { return cli.report(e) }
  input = io.reader_or_stdin(options.file?.path()).read_all() catch e {
    return complain(unreadable, "{e}")
  }

  basin = json.decode_strict<Basin>(input) catch e { return complain(bad_basin, "{e}") }
  allocation = allocate(basin) catch e { return complain(bad_basin, "{e}") }
  output = if options.json {
    json.pretty(json.encode(allocation)) + "\n"
  } else {
    report(allocation)
  }

  io.write_stdout(output) catch e { return complain(lost_output, "output was lost: {e}") }
  0
}

fn complain(exit_code: u8, message: Str) -> u8 {
  io.report(exit_code, "river-rights: {system.unquoted_line(message)}")
}
