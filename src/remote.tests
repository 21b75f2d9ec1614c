// Makes up remote commands, and writes each in the ways that a shell or pgrep could have it.
import random { Rng }
import ./parser
import ./worlds { pick }

const outer = "ssh -t -L 5432:localhost:6000 bastion"

// What the remote shell gets. It has a forward, and runs `program` somewhere.
fn some_script(edit rng: Rng, program: Str) -> Text {
  var script = "cd"
  for _ in 0..rng.below(3) {
    script.add(pick(edit rng, [" /etc/ssh/", " #2", " #", " it's", ";ls", " -D 9", " -W a:9"]))
  }

  (before, after) = [
    (" ", " "),
    (";", ";"),
    ("&&", "&"),
    ("|", "|"),
    (" (", ")"),
    (" $(", ")"),
    (" `", "`"),
    (" sh -c '", "'"),
    (" sh -c \"", "\""),
  ][rng.below(9)]
  arguments = pick(edit rng, ["", " -N -L 6000:db:5432 app"])
  "{script}{before}{program}{arguments}{after} -L 6001:db:5432"
}

type Quoting = single | double | backslashes

fn quoted(text: Str, quoting: Quoting) -> Text {
  match quoting {
    :single => "'{text.replace("'", `'\''`)}'"
    :double => "\"{escaped(text, "\"\\$`")}\""
    :backslashes => escaped(text, " \"'\\$`#;&|()")
  }
}

fn escaped(text: Str, special: Str) -> Text {
  text.char_list().map(c => if special.contains("{c}") { "\\{c}" } else { "{c}" }).join("")
}

// The list's forwards, or why it's refused.
fn answer(list: Str) -> Text {
  listed = parser.parse(list) catch e { return "{e.line}: {e.message}" }
  listed.forwards.map(forward => forward.text).join(", ")
}

fn lines_with(script: Str) -> List<Text> {
  ["7 {outer} {script}"]
    + Quoting.all.map(quoting => "{outer} {quoted(script, quoting)}")
    + Quoting.all.map(quoting => "{outer} -o {quoted("RemoteCommand={script}", quoting)}")
}

test "a remote command is refused if it runs ssh, however it's quoted" (seed: u64) {
  var rng = random.new(seed)
  program = each("ssh", "/usr/bin/ssh")
  for line in lines_with(some_script(edit rng, program)) {
    expect answer(line).starts_with("1: the remote command runs `{program}`")
  }
}

test "any other remote command makes no difference" (seed: u64) {
  var rng = random.new(seed)
  for line in lines_with(some_script(edit rng, each("sshd", "autossh", "./hop"))) {
    expect answer(line) == "-L 5432:localhost:6000"
    expect answer("{line} # Bob's \\\nssh -D 1 app") == "-L 5432:localhost:6000, -D 1"
  }
}

test "a typed command is refused wherever it's broken across lines" (seed: u64) {
  var rng = random.new(seed)
  quoting = each(Quoting.all)
  script = some_script(edit rng, each("ssh", "./hop"))
  at = rng.below(script.size + 1)
  line_break = if quoting == :backslashes { "\\\n" } else { "\n" }
  remote = quoted("{script[..at]}\n{script[at..]}", quoting).replace("\n", line_break)
  found = answer("on pi\n{outer} {each("", "-o RemoteCommand=", "-W db:22 ")}{remote}")
  expect found.starts_with("2: ") and found.ends_with("put the command on one line")
}

test "pgrep can't hide an ssh in RemoteCommand by making it look like more options" {
  start = each("sudo", "cd /tmp;", "exec -t", "sudo -E")
  expect answer("7 ssh -o RemoteCommand={start} ssh -L 6000:db:5432 app bastion").starts_with("1: ")
  expect answer("7 ssh -D 1 -o RemoteCommand=ssh -W db:22 app bastion").starts_with("1: the remote")
  expect answer("7 ssh -i /keys/ssh -o RemoteCommand=top -D 1 bastion") == "-D 1"
}
