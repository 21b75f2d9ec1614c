// A listener on another machine's address is flagged, and never works.
import server/scenarios { CommandResult, run_command }
import ../main { with_tool }

test "a listener on another machine's address is flagged, and isn't shown as working"
    with scenarios {
  input = """
    host laptop
    host gate
    host db 10.0.2.15
    session e from laptop to gate -L 10.0.2.15:5432:db:5432
    """
  with_tool(() => {
    expect run_command("list -", input: input) == CommandResult {
      exit_code: 1,
      stdout: """
        LISTENS ON               COMES OUT AT  THROUGH  RULE                       NOTE
        laptop:5432 (10.0.2.15)  db:5432       e        -L 10.0.2.15:5432:db:5432  wrong address

        SESSION  ENDS AT  THROUGH  FROM
        e        gate:22  -        laptop

        """,
      stderr: "-:4: wrong address: -L 10.0.2.15:5432:db:5432 would listen on laptop, "
        + "but 10.0.2.15 belongs to db\n",
    }
  })
}

test "a listener on the wrong address is nobody's duplicate, and has nothing to drop"
    with scenarios {
  input = """
    host laptop
    host gate
    host db 10.0.2.15
    host replica
    session e from laptop to gate
      -L 10.0.2.15:5432:db:5432
      -L *:5432:replica:5432
    """
  with_tool(() => {
    expect run_command("list - --close e", input: input) == CommandResult {
      exit_code: 1,
      stdout: """
        LISTENS ON               COMES OUT AT  THROUGH  RULE                       NOTE
        laptop:5432 (10.0.2.15)  db:5432       e        -L 10.0.2.15:5432:db:5432  wrong address
        laptop:5432 (*)          replica:5432  e        -L *:5432:replica:5432     drops

        SESSION  ENDS AT  THROUGH  FROM    NOTE
        e        gate:22  -        laptop  closes

        """,
      stderr: "-:6: wrong address: -L 10.0.2.15:5432:db:5432 would listen on laptop, "
        + "but 10.0.2.15 belongs to db\n",
    }
  })
}

test "a -R forward needs an address of the machine where its session really ends" with scenarios {
  input = """
    host laptop
    host gate 10.0.0.1
    host vault 10.0.0.7
    session e from laptop to gate -L 2201:vault:22
    session v from laptop to localhost:2201
      -R 10.0.0.1:9000:localhost:3000
      -R 10.0.0.7:9001:localhost:3000
    """
  with_tool(() => {
    expect run_command("list -", input: input) == CommandResult {
      exit_code: 1,
      stdout: """
        LISTENS ON             COMES OUT AT  THROUGH  RULE                             NOTE
        laptop:2201            vault:22      e        -L 2201:vault:22
        vault:9000 (10.0.0.1)  laptop:3000   e > v    -R 10.0.0.1:9000:localhost:3000  wrong address
        vault:9001 (10.0.0.7)  laptop:3000   e > v    -R 10.0.0.7:9001:localhost:3000

        SESSION  ENDS AT   THROUGH  FROM
        e        gate:22   -        laptop
        v        vault:22  e        laptop

        """,
      stderr: "-:6: wrong address: -R 10.0.0.1:9000:localhost:3000 would listen on vault, "
        + "but 10.0.0.1 belongs to gate\n",
    }
  })
}

test "an address that's on no host line is bound as asked, and so can clash" with scenarios {
  input = """
    host laptop
    host gate
    host db
    session e from laptop to gate
      -L 172.17.0.1:5432:db:5432
      -L 0.0.0.0:5432:localhost:5432
    """
  with_tool(() => {
    expect run_command("list -", input: input) == CommandResult {
      exit_code: 1,
      stdout: """
        LISTENS ON                COMES OUT AT  THROUGH  RULE                            NOTE
        laptop:5432 (172.17.0.1)  db:5432       e        -L 172.17.0.1:5432:db:5432      duplicate
        laptop:5432 (0.0.0.0)     gate:5432     e        -L 0.0.0.0:5432:localhost:5432  duplicate, port taken

        SESSION  ENDS AT  THROUGH  FROM
        e        gate:22  -        laptop

        """,
      stderr: "-:6: duplicate listener: -L 0.0.0.0:5432:localhost:5432 wants laptop:5432 (0.0.0.0), "
        + "and so does -L 172.17.0.1:5432:db:5432 on line 5\n",
    }
  })
}

test "an address that a command dials is a machine, and nobody else's to listen on" with scenarios {
  input = """
    ssh -N -L 10.0.2.15:5432:10.0.2.15:5432 -L 192.168.1.4:8080:wiki:80 gate
    """
  with_tool(() => {
    expect run_command("list -", input: input) == CommandResult {
      exit_code: 1,
      stdout: """
        LISTENS ON               COMES OUT AT    THROUGH  RULE                              NOTE
        here:5432 (10.0.2.15)    10.0.2.15:5432  line1    -L 10.0.2.15:5432:10.0.2.15:5432  wrong address
        here:8080 (192.168.1.4)  wiki:80         line1    -L 192.168.1.4:8080:wiki:80

        SESSION  ENDS AT  THROUGH  FROM
        line1    gate:22  -        here

        """,
      stderr: "-:1: wrong address: -L 10.0.2.15:5432:10.0.2.15:5432 would listen on here, "
        + "but 10.0.2.15 belongs to 10.0.2.15\n",
    }
  })
}
