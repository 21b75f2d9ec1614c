// The command: it reads the list, and prints or saves what the other modules make of it.
import cli
import io
import system
import ./closing { Closing }
import ./findings
import ./parser
import ./report
import ./tunnels { Network }

// Traces where each forwarded port finally comes out.
type Command =
  | list(file: cli.FileOrDash, ListOptions)  // print where each port leads

data ListOptions {
  close: Text?,  // mark all that would drop if this session closed
}

Command is cli.Cli
ListOptions is cli.Cli { close as "--close SESSION" }

type Failure = bad_input(Text) | lost_output(Text)

fn read_network(file: cli.FileOrDash) -> Network {
  contents = io.reader_or_stdin(file.path()).read_all() catch e { fail Failure.bad_input("{e}") }
  text = contents.utf8() else fail Failure.bad_input("{file.text()}: the list isn't UTF-8")
  listed = parser.parse(text) catch e {
    fail Failure.bad_input("{file.text()}:{e.line}: {e.message}")
  }

  tunnels.resolve(listed)
}

fn choose_closing(network: Network, session: Text?) -> Closing {
  name = session else return closing.nothing(network)
  closing.close(network, name) else fail Failure.bad_input("there's no session called {name}")
}

fn write(contents: Str) {
  io.with_stdout(add => add(contents)) catch e { fail Failure.lost_output("{e}") }
}

// Returns the exit code, which is 1 if anything was flagged.
fn run(command: Command) -> u8 {
  :list(file, options) = command
  network = read_network(file)
  write(report.text(network, choose_closing(network, options.close)))

  flagged = findings.find(network)
  for finding in flagged {
    io.print_error("{file.text()}:{finding.line}: {finding.message}")
  }

  if flagged.is_empty() { 0 } else { 1 }
}

fn complain(exit_code: u8, message: Str) -> u8 {
  io.report(exit_code, "tunnels: {system.unquoted_line(message)}")
}

fn main() -> u8 {
  command = cli.read<Command>("tunnels") catch e { return cli.report(e) }
  run(command) catch failure {
    match failure {
      :bad_input(message) => complain(2, message)
      :lost_output(message) => complain(3, message)
    }
  }
}
