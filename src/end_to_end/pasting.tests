// Every forward and jump of a pasted command is shown, or the list is refused.
import server/scenarios { CommandResult, run_command }
import ../main { expect_refusal, with_tool }

test "what pgrep prints is read as it is" with scenarios {
  input = """
    4121 ssh -o ServerAliveInterval 30 -fNL 5432:orders.internal:5432 -J ops@bastion ops@app
    4122 ssh -l ops -W [app]:22 bastion
    4300 /usr/bin/ssh -N -i key.pem -L2201:vault:22 -D 1080 bastion
    4377 ssh -p2201 root@localhost -L 8200:localhost:8200
    """
  with_tool(() => {
    expect run_command("list -", input: input) == CommandResult {
      stdout: """
        LISTENS ON  COMES OUT AT           THROUGH        RULE
        here:1080   anywhere from bastion  4300           -D 1080
        here:2201   vault:22               4300           -L 2201:vault:22
        here:5432   orders.internal:5432   4121/1 > 4121  -L 5432:orders.internal:5432
        here:8200   vault:8200             4300 > 4377    -L 8200:localhost:8200

        SESSION  ENDS AT     THROUGH  FROM
        4121/1   bastion:22  -        here
        4121     app:22      4121/1   here
        4300     bastion:22  -        here
        4377     vault:22    4300     here

        """,
    }
  })
}

test "commands mix with host and session lines" with scenarios {
  input = """
    host laptop
    host gate gate.example.com
    host orders 10.0.2.15
    host stage-db
    on laptop
    ssh -gL 5432:10.0.2.15:5432 -L 127.0.0.1:6379:cache:6379 -R 9000:localhost:3000 me@Gate.Example.com
    session stage from laptop to localhost via line6
      -L 5432:stage-db:5432
    """
  with_tool(() => {
    expect run_command("list -", input: input) == CommandResult {
      exit_code: 1,
      stdout: """
        LISTENS ON               COMES OUT AT             THROUGH        RULE                          NOTE
        laptop:5432 (*)          orders:5432 (10.0.2.15)  line6          -L 5432:10.0.2.15:5432        duplicate
        laptop:5432              stage-db:5432            line6 > stage  -L 5432:stage-db:5432         duplicate, port taken
        laptop:6379 (127.0.0.1)  cache:6379               line6          -L 127.0.0.1:6379:cache:6379
        gate:9000                laptop:3000              line6          -R 9000:localhost:3000

        SESSION  ENDS AT  THROUGH  FROM
        line6    gate:22  -        laptop
        stage    gate:22  line6    laptop

        """,
      stderr: "-:8: duplicate listener: -L 5432:stage-db:5432 wants laptop:5432, "
        + "and so does -L 5432:10.0.2.15:5432 on line 6\n",
    }
  })
}

test "a command's forwards aren't read from a value or the remote command" with scenarios {
  input = """
    ssh -i -L1:a:1 -o "Port 2200" -p 22 gate -L '5432:db:5432' watch -L 2:b:2 -J c
    ssh -vD1080 -- gate -L 3:d:3
    """
  with_tool(() => {
    expect run_command("list -", input: input) == CommandResult {
      stdout: """
        LISTENS ON  COMES OUT AT        THROUGH  RULE
        here:1080   anywhere from gate  line2    -D 1080
        here:5432   db:5432             line1    -L 5432:db:5432

        SESSION  ENDS AT    THROUGH  FROM
        line1    gate:2200  -        here
        line2    gate:22    -        here

        """,
    }
  })
}

test "a command with a ProxyCommand is refused" with scenarios {
  input = """
    810 ssh -NL 8080:wiki:80 gate
    811 ssh -o ProxyCommand=corkscrew proxy 3128 %h %p -NL 5432:localhost:5432 app
    """
  expect_refusal(input, "-:2: `ProxyCommand` changes where connections go, and can't be traced")
}

test "a typed command's quoted values stay whole" with scenarios {
  input = """
    ssh -i "my key" -L 5432:orders:5432 gate
    ssh gate -i 'my key' -o "Port 2201" -L 5433:billing:5432
    """
  with_tool(() => {
    expect run_command("list -", input: input) == CommandResult {
      stdout: """
        LISTENS ON  COMES OUT AT  THROUGH  RULE
        here:5432   orders:5432   line1    -L 5432:orders:5432
        here:5433   billing:5432  line2    -L 5433:billing:5432

        SESSION  ENDS AT    THROUGH  FROM
        line1    gate:22    -        here
        line2    gate:2201  -        here

        """,
    }
  })
}

test "a typed value or destination ends where a shell would end it" with scenarios {
  input = [
    `ssh -i my\ key -L 5432:localhost:5432 bastion`,
    `ssh bastion -o 'RemoteCommand ""' -L 5433:db:5432`,
    `ssh -o 'RemoteCommand ""' -p2201 -L5434:localhost:5432 "John Doe@gate"`,
  ].join("\n")
  with_tool(() => {
    expect run_command("list -", input: input) == CommandResult {
      stdout: """
        LISTENS ON  COMES OUT AT  THROUGH  RULE
        here:5432   bastion:5432  line1    -L 5432:localhost:5432
        here:5433   db:5432       line2    -L 5433:db:5432
        here:5434   gate:5432     line3    -L 5434:localhost:5432

        SESSION  ENDS AT     THROUGH  FROM
        line1    bastion:22  -        here
        line2    bastion:22  -        here
        line3    gate:2201   -        here

        """,
    }
  })
}

test "a substitution stays whole, a ; ends the options, and ssh drops its own quotation marks"
    with scenarios {
  input = """
    ssh -i $(ls -t keys | head -1) -L 5432:orders:5432 gate
    ssh edge -L 6379:cache:6379 -i key;tee -D 1080
    ssh -o 'ProxyJump "edge"' -o 'Port="2201"' -L 8080:localhost:80 app
    """
  with_tool(() => {
    expect run_command("list -", input: input) == CommandResult {
      stdout: """
        LISTENS ON  COMES OUT AT  THROUGH          RULE
        here:5432   orders:5432   line1            -L 5432:orders:5432
        here:6379   cache:6379    line2            -L 6379:cache:6379
        here:8080   app:80        line3/1 > line3  -L 8080:localhost:80

        SESSION  ENDS AT   THROUGH  FROM
        line1    gate:22   -        here
        line2    edge:22   -        here
        line3/1  edge:22   -        here
        line3    app:2201  line3/1  here

        """,
    }
  })
}
