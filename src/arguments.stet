// Reads this program's own command line.
import cli

// Traces where each forwarded port finally comes out.
pub type Command =
  | draw(file: cli.FileOrDash, Options)  // draw the tunnels as SVG
  | list(file: cli.FileOrDash, Options)  // say where each port leads, as text

pub type Options {
  close: GivenOnce,             // mark all that would drop if this session closed
  to: GivenOnce,                // show only the ports that lead to this host
  pub readonly out: cli.File?,  // save to this file instead of printing
}

Command is cli.Cli

Options is cli.Cli {
  close as "--close SESSION", to as "--to HOST", out as "-o --out"
}

// An option that takes one value, and refuses a second. It has to be a list, because cli keeps only
// the last value of anything else. Its `reject_repeats` won't do, since a second --out is allowed.
type GivenOnce = List<Text>

pub data Repeated { message: Text }

fn only_value(option: Str, values: GivenOnce) -> Text? {
  if values.get(1) is some(second) {
    fail Repeated { message: "`{option} {second}` is a second `{option}`" }
  }

  values.first()
}

// cli's help says this of every list, but it isn't true of a GivenOnce.
const repeat_note = " (can be repeated)"

pub fn Options.closed_session(self) -> Text? { only_value("--close", @close) }
pub fn Options.only_to(self) -> Text? { only_value("--to", @to) }

pub fn read() -> Command { cli.read<Command>("tunnels", prints_help: false) }

// Prints the help, or what's wrong with the command line, and returns the exit code.
pub fn report(stop: cli.Error) -> u8 {
  if stop.reason != :help { return cli.report(stop) }
  for line in stop.help { Console.print("{line}".trim_suffix(repeat_note)) }
  0
}
