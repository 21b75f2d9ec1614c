// These tests run the real main on a simulated machine, and cover its files, options and exit
// codes. end_to_end/ has a file of such tests for each other rule, apart from those in
// remote.tests.
import server/scenarios { CommandResult, run_command }
import ./worlds

const office: [u8] = embed "../examples/office.tunnels"

// README.md shows this picture. After a change to the drawing, draw it again and look at it.
const office_picture: Str = embed "../examples/office.svg"

pub fn with_tool(scene: fn()) {
  scenarios.run(main, autostart: false, () => {
    scenarios.write_file("office", office)
    scene()
  })
}

// What the program gives for a bad list or command line.
pub fn refusal(message: Str) -> CommandResult {
  CommandResult { exit_code: 2, stderr: "tunnels: {message}\n" }
}

pub fn expect_refusal(input: Str, message: Str) {
  with_tool(() => {
    expect run_command("list -", input: input) == refusal(message)
  })
}

test "a list that can't be read exits with 2" with scenarios {
  with_tool(() => {
    expect run_command("list x") == refusal("\"x\": no such file or folder")
    expect run_command("list -", input: "host a\nsession s from a to b")
      == refusal("-:2: no `host` line has the name `b`")
    scenarios.write_file("binary", [u8(0xff)])
    expect run_command("list binary") == refusal("binary: the list isn't UTF-8")
  })
}

test "draw prints the picture, or saves the same one" with scenarios {
  with_tool(() => {
    printed = run_command("draw office")
    expect printed == CommandResult { stdout: office_picture }
    expect run_command("draw office -o out.svg") == CommandResult {}
    expect scenarios.read_file("out.svg") == printed.stdout
  })
}

test "the list is never overwritten, and output that can't be saved exits with 3" with scenarios {
  with_tool(() => {
    expect run_command("draw office -o office") == refusal("--out would overwrite the list")
    expect scenarios.read_file_bytes("office") == office
    expect run_command("draw office -o missing/out.svg").exit_code == 3
  })
}

test "pipes that are too thick to draw exit with 2, and can still be listed" with scenarios {
  input = "host a\nhost b\n{worlds.doubling("a", "b", 30)}"
  with_tool(() => {
    expect run_command("draw -", input: input)
      == refusal("the pipes are too thick to draw, but `list` can still trace them")

    expect run_command("list -", input: input).exit_code == 0
  })
}

test "a second --close is refused" with scenarios {
  input = "ssh -L 5432:orders:5432 gate\nssh -L 6379:cache:6379 edge\n"
  name = each("line2", "line1")
  with_tool(() => {
    expect run_command("list - --close line1 --close {name}", input: input)
      == refusal("`--close {name}` is a second `--close`")
  })
}

// These are the options that say what to show, in each spelling.
const choices: List<Text> = ["--close prod", "--close=lab", "--to vault", "--to=lab-pi"]

test "every option that says what to show has its effect, or the command is refused"
    with scenarios {
  command = each("list", "draw")
  options: List<Text> = [choices[each(0..choices.size)], choices[each(0..choices.size)]]
  with_tool(() => {
    both = run_command("{command} {options[0]} office {options[1]}")
    if both.exit_code == 0 {
      for option in options {
        expect both.stdout != run_command("{command} office {option}").stdout
      }
    } else {
      expect both.exit_code == 2 and both.stdout == ""
      expect both.stderr.contains("`{options[1].replace("=", " ")}` is a second")
      expect options[0].first_bytes(4) == options[1].first_bytes(4)
    }
  })
}

test "the help doesn't offer a second --close or --to" with scenarios {
  with_tool(() => {
    printed = run_command("list --help")
    expect printed.exit_code == 0
    expect printed.stdout.contains(
      "  --close SESSION  mark all that would drop if this session closed\n"
    )
    expect printed.stdout.contains(
      "  --to HOST        show only the ports that lead to this host\n"
    )
  })
}
