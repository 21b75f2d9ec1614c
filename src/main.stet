// The command: it reads the list, and prints or saves what the other modules make of it.
import cli
import io
import system
import ./parser
import ./report
import ./tunnels { Network }

// Traces where each forwarded port finally comes out.
type Command =
  | list(file: cli.FileOrDash)  // print where each port leads

Command is cli.Cli

type Failure = bad_input(Text) | lost_output(Text)

fn read_network(file: cli.FileOrDash) -> Network {
  contents = io.reader_or_stdin(file.path()).read_all() catch e { fail Failure.bad_input("{e}") }
  text = contents.utf8() else fail Failure.bad_input("{file.text()}: the list isn't UTF-8")
  listed = parser.parse(text) catch e {
    fail Failure.bad_input("{file.text()}:{e.line}: {e.message}")
  }

  tunnels.resolve(listed)
}

fn write(contents: Str) {
  io.with_stdout(add => add(contents)) catch e { fail Failure.lost_output("{e}") }
}

fn run(command: Command) {
  match command {
    :list(file) => write(report.text(read_network(file)))
  }
}

fn complain(exit_code: u8, message: Str) -> u8 {
  io.report(exit_code, "tunnels: {system.unquoted_line(message)}")
}

fn main() -> u8 {
  command = cli.read<Command>("tunnels") catch e { return cli.report(e) }
  run(command) catch failure {
    return match failure {
      :bad_input(message) => complain(2, message)
      :lost_output(message) => complain(3, message)
    }
  }

  0
}
