// These tests run the real main on a simulated machine.
import server/scenarios { CommandResult, run_command }
import ./worlds

const office: [u8] = embed "../examples/office.tunnels"

// README.md shows this picture. After a change to the drawing, draw it again and look at it.
const office_picture: Str = embed "../examples/office.svg"

pub fn with_tool(scene: fn()) {
  scenarios.run(main, autostart: false, () => {
    scenarios.write_file("office", office)
    scene()
  })
}

// What the program gives for a bad list or command line.
pub fn refusal(message: Str) -> CommandResult {
  CommandResult { exit_code: 2, stderr: "tunnels: {message}\n" }
}

pub fn expect_refusal(input: Str, message: Str) {
  with_tool(() => {
    expect run_command("list -", input: input) == refusal(message)
  })
}

test "a list that can't be read exits with 2" with scenarios {
  with_tool(() => {
    expect run_command("list x") == refusal("\"x\": no such file or folder")
    expect run_command("list -", input: "host a\nsession s from a to b")
      == refusal("-:2: no `host` line has the name `b`")
    scenarios.write_file("binary", [u8(0xff)])
    expect run_command("list binary") == refusal("binary: the list isn't UTF-8")
  })
}

test "draw prints the picture, or saves the same one" with scenarios {
  with_tool(() => {
    printed = run_command("draw office")
    expect printed == CommandResult { stdout: office_picture }
    expect run_command("draw office -o out.svg") == CommandResult {}
    expect scenarios.read_file("out.svg") == printed.stdout
  })
}

test "the list is never overwritten, and output that can't be saved exits with 3" with scenarios {
  with_tool(() => {
    expect run_command("draw office -o office") == refusal("--out would overwrite the list")
    expect scenarios.read_file_bytes("office") == office
    expect run_command("draw office -o missing/out.svg").exit_code == 3
  })
}

test "pipes that are too thick to draw exit with 2, and can still be listed" with scenarios {
  input = "host a\nhost b\n{worlds.doubling("a", "b", 30)}"
  with_tool(() => {
    expect run_command("draw -", input: input)
      == refusal("the pipes are too thick to draw, but `list` can still trace them")

    expect run_command("list -", input: input).exit_code == 0
  })
}

test "a command's forwards aren't read from a value or the remote command" with scenarios {
  input = """
    ssh -i -L1:a:1 -o "Port 2200" -p 22 gate -L '5432:db:5432' watch -L 2:b:2 -J c
    ssh -vD1080 -- gate -L 3:d:3
    """
  with_tool(() => {
    expect run_command("list -", input: input) == CommandResult {
      stdout: """
        LISTENS ON  COMES OUT AT        THROUGH  RULE
        here:1080   anywhere from gate  line2    -D 1080
        here:5432   db:5432             line1    -L 5432:db:5432

        SESSION  ENDS AT    THROUGH  FROM
        line1    gate:2200  -        here
        line2    gate:22    -        here

        """,
    }
  })
}

test "commands mix with host and session lines" with scenarios {
  input = """
    host laptop
    host gate gate.example.com
    host orders 10.0.2.15
    host stage-db
    on laptop
    ssh -gL 5432:10.0.2.15:5432 -L 127.0.0.1:6379:cache:6379 -R 9000:localhost:3000 me@Gate.Example.com
    session stage from laptop to localhost via line6
      -L 5432:stage-db:5432
    """
  with_tool(() => {
    expect run_command("list -", input: input) == CommandResult {
      exit_code: 1,
      stdout: """
        LISTENS ON               COMES OUT AT             THROUGH        RULE                          NOTE
        laptop:5432 (*)          orders:5432 (10.0.2.15)  line6          -L 5432:10.0.2.15:5432        duplicate
        laptop:5432              stage-db:5432            line6 > stage  -L 5432:stage-db:5432         duplicate, port taken
        laptop:6379 (127.0.0.1)  cache:6379               line6          -L 127.0.0.1:6379:cache:6379
        gate:9000                laptop:3000              line6          -R 9000:localhost:3000

        SESSION  ENDS AT  THROUGH  FROM
        line6    gate:22  -        laptop
        stage    gate:22  line6    laptop

        """,
      stderr: "-:8: duplicate listener: -L 5432:stage-db:5432 wants laptop:5432, "
        + "and so does -L 5432:10.0.2.15:5432 on line 6\n",
    }
  })
}

test "a command with a ProxyCommand is refused" with scenarios {
  input = """
    810 ssh -NL 8080:wiki:80 gate
    811 ssh -o ProxyCommand=corkscrew proxy 3128 %h %p -NL 5432:localhost:5432 app
    """
  expect_refusal(input, "-:2: `ProxyCommand` changes where connections go, and can't be traced")
}

test "what pgrep prints is read as it is" with scenarios {
  input = """
    4121 ssh -o ServerAliveInterval 30 -fNL 5432:orders.internal:5432 -J ops@bastion ops@app
    4122 ssh -l ops -W [app]:22 bastion
    4300 /usr/bin/ssh -N -i key.pem -L2201:vault:22 -D 1080 bastion
    4377 ssh -p2201 root@localhost -L 8200:localhost:8200
    """
  with_tool(() => {
    expect run_command("list -", input: input) == CommandResult {
      stdout: """
        LISTENS ON  COMES OUT AT           THROUGH        RULE
        here:1080   anywhere from bastion  4300           -D 1080
        here:2201   vault:22               4300           -L 2201:vault:22
        here:5432   orders.internal:5432   4121/1 > 4121  -L 5432:orders.internal:5432
        here:8200   vault:8200             4300 > 4377    -L 8200:localhost:8200

        SESSION  ENDS AT     THROUGH  FROM
        4121/1   bastion:22  -        here
        4121     app:22      4121/1   here
        4300     bastion:22  -        here
        4377     vault:22    4300     here

        """,
    }
  })
}

test "a typed command's quoted values stay whole" with scenarios {
  input = """
    ssh -i "my key" -L 5432:orders:5432 gate
    ssh gate -i 'my key' -o "Port 2201" -L 5433:billing:5432
    """
  with_tool(() => {
    expect run_command("list -", input: input) == CommandResult {
      stdout: """
        LISTENS ON  COMES OUT AT  THROUGH  RULE
        here:5432   orders:5432   line1    -L 5432:orders:5432
        here:5433   billing:5432  line2    -L 5433:billing:5432

        SESSION  ENDS AT    THROUGH  FROM
        line1    gate:22    -        here
        line2    gate:2201  -        here

        """,
    }
  })
}

test "the help doesn't offer a second --close or --to" with scenarios {
  with_tool(() => {
    printed = run_command("list --help")
    expect printed.exit_code == 0
    expect printed.stdout.contains(
      "  --close SESSION  mark all that would drop if this session closed\n"
    )
    expect printed.stdout.contains(
      "  --to HOST        show only the ports that lead to this host\n"
    )
  })
}

test "punctuation doesn't become part of a command's destination" with scenarios {
  (input, word) = each(
    (
      "ssh -N -L 5432:localhost:6000 bastion&\non bastion\nssh -N -L 6000:orders:5432 app &\n",
      "bastion&",
    ),
    ("ssh -fN -L 5432:localhost:5432 prod;ssh -fN -L 5433:localhost:5432 stage", "prod;ssh"),
    ("ssh $OPTS -L 5432:localhost:5432 gate", "$OPTS"),
  )
  expect_refusal(input, "-:1: in `{word}`: `{word}` isn't a host name or an IP address")
}

test "a comma doesn't become part of an address on a host line" with scenarios {
  expect_refusal(
    "ssh -L 5432:10.0.2.15:5432 gate\nhost db 10.0.2.15, 10.0.2.16",
    "-:2: `10.0.2.15,` isn't a host name or an IP address",
  )
}

test "what only looks like punctuation in a host, a remote ssh or an open quotation is still read"
    with scenarios {
  input = """
    ssh -N -L 5432:my_db-1.internal:5432 $USER@bastion &
    ssh -L 5433:localhost:5432 gate # Bob's ssh tunnel
    ssh -L 5434:localhost:5432 app "cd /etc;tail -f /etc/ssh/sshd_config|grep sshd"
    4121 ssh -l o'brien -L 5435:localhost:5432 vault
    """
  with_tool(() => {
    expect run_command("list -", input: input) == CommandResult {
      stdout: """
        LISTENS ON  COMES OUT AT           THROUGH  RULE
        here:5432   my_db-1.internal:5432  line1    -L 5432:my_db-1.internal:5432
        here:5433   gate:5432              line2    -L 5433:localhost:5432
        here:5434   app:5432               line3    -L 5434:localhost:5432
        here:5435   vault:5432             4121     -L 5435:localhost:5432

        SESSION  ENDS AT     THROUGH  FROM
        line1    bastion:22  -        here
        line2    gate:22     -        here
        line3    app:22      -        here
        4121     vault:22    -        here

        """,
    }
  })
}

test "a second --close is refused" with scenarios {
  input = "ssh -L 5432:orders:5432 gate\nssh -L 6379:cache:6379 edge\n"
  name = each("line2", "line1")
  with_tool(() => {
    expect run_command("list - --close line1 --close {name}", input: input)
      == refusal("`--close {name}` is a second `--close`")
  })
}

// These are the options that say what to show, in each spelling.
const choices: List<Text> = ["--close prod", "--close=lab", "--to vault", "--to=lab-pi"]

test "every option that says what to show has its effect, or the command is refused"
    with scenarios {
  command = each("list", "draw")
  options: List<Text> = [choices[each(0..choices.size)], choices[each(0..choices.size)]]
  with_tool(() => {
    both = run_command("{command} {options[0]} office {options[1]}")
    if both.exit_code == 0 {
      for option in options {
        expect both.stdout != run_command("{command} office {option}").stdout
      }
    } else {
      expect both.exit_code == 2 and both.stdout == ""
      expect both.stderr.contains("`{options[1].replace("=", " ")}` is a second")
      expect options[0].first_bytes(4) == options[1].first_bytes(4)
    }
  })
}

test "a typed value or destination ends where a shell would end it" with scenarios {
  input = [
    `ssh -i my\ key -L 5432:localhost:5432 bastion`,
    `ssh bastion -o 'RemoteCommand ""' -L 5433:db:5432`,
    `ssh -o 'RemoteCommand ""' -p2201 -L5434:localhost:5432 "John Doe@gate"`,
  ].join("\n")
  with_tool(() => {
    expect run_command("list -", input: input) == CommandResult {
      stdout: """
        LISTENS ON  COMES OUT AT  THROUGH  RULE
        here:5432   bastion:5432  line1    -L 5432:localhost:5432
        here:5433   db:5432       line2    -L 5433:db:5432
        here:5434   gate:5432     line3    -L 5434:localhost:5432

        SESSION  ENDS AT     THROUGH  FROM
        line1    bastion:22  -        here
        line2    bastion:22  -        here
        line3    gate:2201   -        here

        """,
    }
  })
}

test "a substitution stays whole, a ; ends the options, and ssh drops its own quotation marks"
    with scenarios {
  input = """
    ssh -i $(ls -t keys | head -1) -L 5432:orders:5432 gate
    ssh edge -L 6379:cache:6379 -i key;tee -D 1080
    ssh -o 'ProxyJump "edge"' -o 'Port="2201"' -L 8080:localhost:80 app
    """
  with_tool(() => {
    expect run_command("list -", input: input) == CommandResult {
      stdout: """
        LISTENS ON  COMES OUT AT  THROUGH          RULE
        here:5432   orders:5432   line1            -L 5432:orders:5432
        here:6379   cache:6379    line2            -L 6379:cache:6379
        here:8080   app:80        line3/1 > line3  -L 8080:localhost:80

        SESSION  ENDS AT   THROUGH  FROM
        line1    gate:22   -        here
        line2    edge:22   -        here
        line3/1  edge:22   -        here
        line3    app:2201  line3/1  here

        """,
    }
  })
}

test "a session line can't use a host that only a command names" with scenarios {
  input = """
    host laptop
    on laptop
    ssh -L 5432:orders:5432 gate
    session spare from laptop to gate
    """
  expect_refusal(input, "-:4: no `host` line has the name `gate`")
}
