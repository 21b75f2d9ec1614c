// The command: it reads the list, and prints or saves what the other modules make of it.
import cli
import io
import system
import ./closing { Closing }
import ./findings
import ./lanes
import ./parser
import ./picture
import ./report
import ./tunnels { Network }
import ./view { View }

// Traces where each forwarded port finally comes out.
type Command =
  | draw(file: cli.FileOrDash, Options)  // draw the tunnels as SVG
  | list(file: cli.FileOrDash, Options)  // say where each port leads, as text

data Options {
  close: List<Text>,  // mark all that would drop if this session closed
  to: List<Text>,     // show only the ports that lead to this host
  out: cli.File?,     // save to this file instead of printing
}

Command is cli.Cli

Options is cli.Cli {
  close as "--close SESSION", to as "--to HOST", out as "-o --out"
}

type Failure = bad_input(Text) | lost_output(Text)

fn read_network(file: cli.FileOrDash) -> Network {
  contents = io.reader_or_stdin(file.path()).read_all() catch e { fail Failure.bad_input("{e}") }
  text = contents.utf8() else fail Failure.bad_input("{file.text()}: the list isn't UTF-8")
  listed = parser.parse(text) catch e {
    fail Failure.bad_input("{file.text()}:{e.line}: {e.message}")
  }

  tunnels.resolve(listed)
}

// The value of an option that may only be given once.
fn only_value(option: Str, values: [Text]) -> Text? {
  if values.get(1) is some(second) {
    fail Failure.bad_input("`{option} {second}` is a second `{option}`")
  }

  values.first()
}

fn choose_closing(network: Network, close: [Text]) -> Closing {
  name = only_value("--close", close) else return closing.nothing(network)
  closing.close(network, name) else fail Failure.bad_input("there's no session called {name}")
}

fn choose_view(network: Network, chosen: Closing, to: [Text]) -> View {
  name = only_value("--to", to) else return view.whole(network, chosen)
  host = network.listed.find_host(name)
    else fail Failure.bad_input("`--to {name}` doesn't name one machine in the list")
  view.leading_to(network, chosen, host)
}

fn write(out: cli.File?, contents: Str) {
  io.save_or_print(out?.path(), add => add(contents)) catch e { fail Failure.lost_output("{e}") }
}

// The file that has the list, which may be behind standard input. Ask before that has been read.
fn list_file(file: cli.FileOrDash) -> io.Stat? {
  if file.path() is some(path) {
    return io.stat(path) catch e { fail Failure.bad_input("{e}") }
  }

  if Stdin.stat_file() is :ok(redirected) { redirected } else { none }
}

fn check_output(file: cli.FileOrDash, out: cli.File?) {
  output = out else return
  input = list_file(file) else return
  existing = io.stat(output.path()) catch e { fail Failure.lost_output("{e}") }
  if existing is some(found) and found.is_same_file(input) {
    fail Failure.bad_input("--out would overwrite the list")
  }
}

// Returns the exit code, which is 1 if anything was flagged.
fn run(command: Command) -> u8 {
  (:draw(file, options) | :list(file, options)) = command
  check_output(file, options.out)
  network = read_network(file)
  chosen = choose_closing(network, options.close)
  shown = choose_view(network, chosen, options.to)
  flagged = findings.find(network)
  contents = match command {
    :list(_, _) => report.text(shown)
    :draw(_, _) => picture.draw(shown, flagged) catch lanes.TooThick(_) {
      fail Failure.bad_input("the pipes are too thick to draw, but `list` can still trace them")
    }
  }

  write(options.out, contents)

  for finding in flagged {
    io.print_error("{file.text()}:{finding.line}: {finding.message}")
  }

  if flagged.is_empty() { 0 } else { 1 }
}

fn complain(exit_code: u8, message: Str) -> u8 {
  io.report(exit_code, "tunnels: {system.unquoted_line(message)}")
}

fn main() -> u8 {
  command = cli.read<Command>("tunnels", prints_help: false) catch e {
    if e.reason != :help { return cli.report(e) }

    // --close and --to are only lists so that a second one can be refused.
    for line in e.help { Console.print("{line}".trim_suffix(" (can be repeated)")) }
    return 0
  }

  run(command) catch failure {
    match failure {
      :bad_input(message) => complain(2, message)
      :lost_output(message) => complain(3, message)
    }
  }
}
