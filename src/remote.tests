// A remote command that runs ssh is refused, and any other makes no difference.
import random { Rng }
import server/scenarios { CommandResult, run_command }
import ./main { expect_refusal, with_tool }
import ./parser
import ./ssh { reading }
import ./worlds { pick }

// The list's forwards, or why it's refused.
fn answer(list: Str) -> Text {
  listed = parser.parse(list) catch e { return "{e.line}: {e.message}" }
  listed.forwards.map(forward => forward.text).join(", ")
}

test "a command that runs another ssh is refused" with scenarios {
  input = """
    ssh -t -L 5432:localhost:5432 gate "ssh -N -L 5432:db:5432 app"
    """
  expect_refusal(
    input,
    "-:1: the remote command runs `ssh`, so list that one by itself, under `on HOST`",
  )
}

test "a remote command that runs ssh is refused, with advice" {
  word = each("ssh", "/usr/bin/ssh")
  expect reading(
    each("gate {word} db", "gate sudo {word}", "-- gate {word}", "-o RemoteCommand={word} -D1 a b")
  ) == "the remote command runs `{word}`, so list that one by itself, under `on HOST`"
  expect reading("ssh ls .ssh /etc/ssh/ autossh") == "to ssh"
}

test "ssh is found anywhere in a quoted remote command" {
  remote = each(`"sudo ssh db"`, `-o "RemoteCommand sudo ssh db"`, `-o RemoteCommand='ssh db'`)
  expect reading("gate {remote}").starts_with("the remote command runs `ssh`")
}

test "punctuation or a # doesn't hide a remote ssh" with scenarios {
  expect_refusal(
    each(
      `ssh -t -L 5432:localhost:6000 bastion "cd /tmp;ssh -N -L 6000:db:5432 app"`,
      `ssh -t -L 5432:localhost:6000 bastion "echo hop #2; ssh -N -L 6000:db:5432 app"`,
      "4121 ssh -L 5432:localhost:6000 bastion  # second hop ssh -N -L 6000:db:5432 app",
    ),
    "-:1: the remote command runs `ssh`, so list that one by itself, under `on HOST`",
  )
}

test "an ssh after the ; & or | that ends a value is refused too" {
  value = each("-i key", "-i/bin/ssh", "-o User=ann", "-o User 'ann'")
  expect answer("ssh -D1 gate {value}{each(";", "&", "&&", "|")}ssh -D9 app").contains("runs `ssh`")
}

test "a command that goes on to the next line is refused" with scenarios {
  (input, mark) = each(
    ("ssh -t -L 5432:localhost:6000 bastion \\\n  ssh -N -L 6000:db:5432 app\n", "\\"),
    ("ssh -t -L 5432:localhost:6000 bastion \"\n  ssh -N -L 6000:db:5432 app\"\n", "\""),
    ("ssh -l o'brien -L 5432:localhost:5432 bastion\n", "'"),
  )
  expect_refusal(
    input,
    "-:1: a shell would go on to the next line because of `{mark}`, so put the command on one line",
  )
}

test "pgrep can't hide an ssh in RemoteCommand by making it look like more options" {
  start = each("sudo", "cd /tmp;", "exec -t", "sudo -E")
  expect answer("7 ssh -o RemoteCommand={start} ssh -L 6000:db:5432 app bastion").starts_with("1: ")
  expect answer("7 ssh -D 1 -o RemoteCommand=ssh -W db:22 app bastion").starts_with("1: the remote")
  expect answer("7 ssh -i /keys/ssh -o RemoteCommand=top -D 1 bastion") == "-D 1"
}

test "on pgrep's line, a remote ssh's -W doesn't make a helper" with scenarios {
  input = """
    7 ssh -D 1080 -o RemoteCommand=sudo -E ssh -W db:22 app gate
    """
  expect_refusal(
    input,
    "-:1: the remote command runs `ssh`, so list that one by itself, under `on HOST`",
  )
}

test "on pgrep's line, quotation marks and comments are dropped, and an earlier ssh isn't remote"
    with scenarios {
  input = """
    7 ssh -i /keys/ssh -o RemoteCommand=top -L 5432:orders:5432 gate
    8 ssh -i key#2 -L "6379:cache:6379" edge # -D 1080
    """
  with_tool(() => {
    expect run_command("list -", input: input) == CommandResult {
      stdout: """
        LISTENS ON  COMES OUT AT  THROUGH  RULE
        here:5432   orders:5432   7        -L 5432:orders:5432
        here:6379   cache:6379    8        -L 6379:cache:6379

        SESSION  ENDS AT  THROUGH  FROM
        7        gate:22  -        here
        8        edge:22  -        here

        """,
    }
  })
}

// The rest makes up remote commands, and writes each in the ways that a shell or pgrep could have
// it.
const outer = "ssh -t -L 5432:localhost:6000 bastion"

// What the remote shell gets. It has a forward, and runs `program` somewhere.
fn some_script(edit rng: Rng, program: Str) -> Text {
  var script = "cd"
  for _ in 0..rng.below(3) {
    script.add(pick(edit rng, [" /etc/ssh/", " #2", " #", " it's", ";ls", " -D 9", " -W a:9"]))
  }

  (before, after) = [
    (" ", " "),
    (";", ";"),
    ("&&", "&"),
    ("|", "|"),
    (" (", ")"),
    (" $(", ")"),
    (" `", "`"),
    (" sh -c '", "'"),
    (" sh -c \"", "\""),
  ][rng.below(9)]
  arguments = pick(edit rng, ["", " -N -L 6000:db:5432 app"])
  "{script}{before}{program}{arguments}{after} -L 6001:db:5432"
}

type Quoting = single | double | backslashes

fn quoted(text: Str, quoting: Quoting) -> Text {
  match quoting {
    :single => "'{text.replace("'", `'\''`)}'"
    :double => "\"{escaped(text, "\"\\$`")}\""
    :backslashes => escaped(text, " \"'\\$`#;&|()")
  }
}

fn escaped(text: Str, special: Str) -> Text {
  text.char_list().map(c => if special.contains("{c}") { "\\{c}" } else { "{c}" }).join("")
}

fn lines_with(script: Str) -> List<Text> {
  ["7 {outer} {script}"]
    + Quoting.all.map(quoting => "{outer} {quoted(script, quoting)}")
    + Quoting.all.map(quoting => "{outer} -o {quoted("RemoteCommand={script}", quoting)}")
}

test "a remote command is refused if it runs ssh, however it's quoted" (seed: u64) {
  var rng = random.new(seed)
  program = each("ssh", "/usr/bin/ssh")
  for line in lines_with(some_script(edit rng, program)) {
    expect answer(line).starts_with("1: the remote command runs `{program}`")
  }
}

test "any other remote command makes no difference" (seed: u64) {
  var rng = random.new(seed)
  for line in lines_with(some_script(edit rng, each("sshd", "autossh", "./hop"))) {
    expect answer(line) == "-L 5432:localhost:6000"
    expect answer("{line} # Bob's \\\nssh -D 1 app") == "-L 5432:localhost:6000, -D 1"
  }
}

test "a typed command is refused wherever it's broken across lines" (seed: u64) {
  var rng = random.new(seed)
  quoting = each(Quoting.all)
  script = some_script(edit rng, each("ssh", "./hop"))
  at = rng.below(script.size + 1)
  line_break = if quoting == :backslashes { "\\\n" } else { "\n" }
  remote = quoted("{script[..at]}\n{script[at..]}", quoting).replace("\n", line_break)
  found = answer("on pi\n{outer} {each("", "-o RemoteCommand=", "-W db:22 ")}{remote}")
  expect found.starts_with("2: ") and found.ends_with("put the command on one line")
}
