// A machine's name reaches only the listeners on its `host` line's addresses.
import server/scenarios { CommandResult, run_command }
import ../main { with_tool }

fn with_containers(gate_addresses: Str) -> Text {
  """
    host laptop
    host gate {gate_addresses}
    host app
    host stage-db
    session docker from gate to app -L 172.17.0.1:5432:stage-db:5432
    session work from laptop to app -L 5432:gate:5432
    """
}

test "a machine's name misses a listener on an address that its host line lacks" with scenarios {
  with_tool(() => {
    expect run_command("list -", input: with_containers("10.0.0.1")) == CommandResult {
      exit_code: 1,
      stdout: """
        LISTENS ON              COMES OUT AT   THROUGH  RULE
        laptop:5432             gate:5432      work     -L 5432:gate:5432
        gate:5432 (172.17.0.1)  stage-db:5432  docker   -L 172.17.0.1:5432:stage-db:5432

        SESSION  ENDS AT  THROUGH  FROM
        docker   app:22   -        gate
        work     app:22   -        laptop

        """,
      stderr: "-:6: -L 5432:gate:5432 dials gate:5432, but misses "
        + "-L 172.17.0.1:5432:stage-db:5432 on line 5, which doesn't listen on that address\n",
    }
  })
}

test "a machine's name reaches a listener on any address of its host line" with scenarios {
  with_tool(() => {
    expect run_command("list -", input: with_containers("10.0.0.1 172.17.0.1")) == CommandResult {
      stdout: """
        LISTENS ON              COMES OUT AT   THROUGH        RULE
        laptop:5432             stage-db:5432  work > docker  -L 5432:gate:5432
        gate:5432 (172.17.0.1)  stage-db:5432  docker         -L 172.17.0.1:5432:stage-db:5432

        SESSION  ENDS AT  THROUGH  FROM
        docker   app:22   -        gate
        work     app:22   -        laptop

        """,
    }
  })
}

test "of two listeners, a name reaches the one on the host line, with no doubt" with scenarios {
  input = """
    host laptop
    host gate 10.0.0.1
    host app
    host stage-db
    host prod-db
    session relay from gate to app
      -L 172.17.0.1:5432:stage-db:5432
      -L 10.0.0.1:5432:prod-db:5432
    session work from laptop to app -L 5432:gate:5432
    """
  with_tool(() => {
    expect run_command("list -", input: input) == CommandResult {
      stdout: """
        LISTENS ON              COMES OUT AT   THROUGH       RULE
        laptop:5432             prod-db:5432   work > relay  -L 5432:gate:5432
        gate:5432 (172.17.0.1)  stage-db:5432  relay         -L 172.17.0.1:5432:stage-db:5432
        gate:5432 (10.0.0.1)    prod-db:5432   relay         -L 10.0.0.1:5432:prod-db:5432

        SESSION  ENDS AT  THROUGH  FROM
        relay    app:22   -        gate
        work     app:22   -        laptop

        """,
    }
  })
}

test "a session that misses a reverse tunnel's address doesn't drop with it" with scenarios {
  input = """
    host laptop
    host gate 10.0.0.1
    host pi
    session home from pi to gate -R 172.17.0.1:2222:localhost:22
    session visit from laptop to gate:2222 -L 8080:localhost:80
    """
  with_tool(() => {
    expect run_command("list - --close home", input: input) == CommandResult {
      exit_code: 1,
      stdout: """
        LISTENS ON              COMES OUT AT  THROUGH  RULE                             NOTE
        laptop:8080             gate:80       visit    -L 8080:localhost:80
        gate:2222 (172.17.0.1)  pi:22         home     -R 172.17.0.1:2222:localhost:22  drops

        SESSION  ENDS AT    THROUGH  FROM    NOTE
        home     gate:22    -        pi      closes
        visit    gate:2222  -        laptop

        """,
      stderr: "-:5: visit dials gate:2222, but misses "
        + "-R 172.17.0.1:2222:localhost:22 on line 4, which doesn't listen on that address\n",
    }
  })
}
