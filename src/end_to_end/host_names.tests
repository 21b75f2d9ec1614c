// Which words can name a machine.
import server/scenarios { CommandResult, run_command }
import ../main { expect_refusal, with_tool }

test "punctuation doesn't become part of a command's destination" with scenarios {
  (input, word) = each(
    (
      "ssh -N -L 5432:localhost:6000 bastion&\non bastion\nssh -N -L 6000:orders:5432 app &\n",
      "bastion&",
    ),
    ("ssh -fN -L 5432:localhost:5432 prod;ssh -fN -L 5433:localhost:5432 stage", "prod;ssh"),
    ("ssh $OPTS -L 5432:localhost:5432 gate", "$OPTS"),
  )
  expect_refusal(input, "-:1: in `{word}`: `{word}` isn't a host name or an IP address")
}

test "a comma doesn't become part of an address on a host line" with scenarios {
  expect_refusal(
    "ssh -L 5432:10.0.2.15:5432 gate\nhost db 10.0.2.15, 10.0.2.16",
    "-:2: `10.0.2.15,` isn't a host name or an IP address",
  )
}

test "what only looks like punctuation in a host, a remote ssh or an open quotation is still read"
    with scenarios {
  input = """
    ssh -N -L 5432:my_db-1.internal:5432 $USER@bastion &
    ssh -L 5433:localhost:5432 gate # Bob's ssh tunnel
    ssh -L 5434:localhost:5432 app "cd /etc;tail -f /etc/ssh/sshd_config|grep sshd"
    4121 ssh -l o'brien -L 5435:localhost:5432 vault
    """
  with_tool(() => {
    expect run_command("list -", input: input) == CommandResult {
      stdout: """
        LISTENS ON  COMES OUT AT           THROUGH  RULE
        here:5432   my_db-1.internal:5432  line1    -L 5432:my_db-1.internal:5432
        here:5433   gate:5432              line2    -L 5433:localhost:5432
        here:5434   app:5432               line3    -L 5434:localhost:5432
        here:5435   vault:5432             4121     -L 5435:localhost:5432

        SESSION  ENDS AT     THROUGH  FROM
        line1    bastion:22  -        here
        line2    gate:22     -        here
        line3    app:22      -        here
        4121     vault:22    -        here

        """,
    }
  })
}

test "a session line can't use a host that only a command names" with scenarios {
  input = """
    host laptop
    on laptop
    ssh -L 5432:orders:5432 gate
    session spare from laptop to gate
    """
  expect_refusal(input, "-:4: no `host` line has the name `gate`")
}
