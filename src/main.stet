// The command: it reads the list, and prints or saves what the other modules make of it.
import cli
import io
import system
import ./arguments { Command, Options }
import ./closing { Closing }
import ./findings
import ./lanes
import ./parser
import ./picture
import ./report
import ./tunnels { Network }
import ./view { View }

type Failure = bad_input(Text) | lost_output(Text)

fn read_network(file: cli.FileOrDash) -> Network {
  contents = io.reader_or_stdin(file.path()).read_all() catch e { fail Failure.bad_input("{e}") }
  text = contents.utf8() else fail Failure.bad_input("{file.text()}: the list isn't UTF-8")
  listed = parser.parse(text) catch e {
    fail Failure.bad_input("{file.text()}:{e.line}: {e.message}")
  }

  tunnels.resolve(listed)
}

fn choose_closing(network: Network, options: Options) -> Closing {
  name = options.closed_session() else return closing.nothing(network)
  closing.close(network, name) else fail Failure.bad_input("there's no session called {name}")
}

fn choose_view(network: Network, chosen: Closing, options: Options) -> View {
  name = options.only_to() else return view.whole(network, chosen)
  host = network.listed.find_host(name)
    else fail Failure.bad_input("`--to {name}` doesn't name one machine in the list")
  view.leading_to(network, chosen, host)
}

fn write(out: cli.File?, contents: Str) {
  io.save_or_print(out?.path(), add => add(contents)) catch e { fail Failure.lost_output("{e}") }
}

// The file that has the list, which may be behind standard input. Ask before that has been read.
fn list_file(file: cli.FileOrDash) -> io.Stat? {
  if file.path() is some(path) {
    return io.stat(path) catch e { fail Failure.bad_input("{e}") }
  }

  if Stdin.stat_file() is :ok(redirected) { redirected } else { none }
}

fn check_output(file: cli.FileOrDash, out: cli.File?) {
  output = out else return
  input = list_file(file) else return
  existing = io.stat(output.path()) catch e { fail Failure.lost_output("{e}") }
  if existing is some(found) and found.is_same_file(input) {
    fail Failure.bad_input("--out would overwrite the list")
  }
}

// Returns the exit code, which is 1 if anything was flagged.
fn run(command: Command) -> u8 {
  (:draw(file, options) | :list(file, options)) = command
  check_output(file, options.out)
  network = read_network(file)
  chosen = choose_closing(network, options)
  shown = choose_view(network, chosen, options)
  flagged = findings.find(network)
  contents = match command {
    :list(_, _) => report.text(shown)
    :draw(_, _) => picture.draw(shown, flagged) catch lanes.TooThick(_) {
      fail Failure.bad_input("the pipes are too thick to draw, but `list` can still trace them")
    }
  }

  write(options.out, contents)
  if flagged.is_empty() { return 0 }

  reasons = flagged.map(finding => "{file.text()}:{finding.line}: {finding.message}")
  io.print_error(reasons.join("\n"))
  1
}

fn complain(exit_code: u8, message: Str) -> u8 {
  io.report(exit_code, "tunnels: {system.unquoted_line(message)}")
}

fn main() -> u8 {
  command = arguments.read() catch e { return arguments.report(e) }
  run(command) catch failure {
    match failure {
      Failure(:bad_input(message)) => complain(2, message)
      Failure(:lost_output(message)) => complain(3, message)
      arguments.Repeated(repeated) => complain(2, repeated.message)
    }
  }
}
