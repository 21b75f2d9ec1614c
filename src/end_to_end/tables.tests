// What the tables say about each port and session.
import server/scenarios { CommandResult, run_command }
import ../main { with_tool }

test "list says where each port leads and each session ends" with scenarios {
  with_tool(() => {
    expect run_command("list office") == CommandResult {
      stdout: """
        LISTENS ON    COMES OUT AT                THROUGH                 RULE
        laptop:1080   anywhere from bastion       edge                    -D 1080
        laptop:2201   vault:22                    edge                    -L 2201:vault:22
        laptop:5432   orders-db:5432 (10.0.2.15)  edge > prod             -L 5432:10.0.2.15:5432
        laptop:5433   app:5432                    edge > prod             -L 5433:localhost:5432
        laptop:5434   lab-pi:5432                 edge > call-home > lab  -L 5434:localhost:5432
        laptop:8200   vault:8200                  edge > secrets          -L 8200:localhost:8200
        bastion:2222  lab-pi:22                   call-home               -R 2222:localhost:22
        app:9000      laptop:3000                 edge > prod             -R 9000:localhost:3000

        SESSION    ENDS AT     THROUGH           FROM
        edge       bastion:22  -                 laptop
        prod       app:22      edge              laptop
        secrets    vault:22    edge              laptop
        call-home  bastion:22  -                 lab-pi
        lab        lab-pi:22   edge > call-home  laptop

        """,
    }
  })
}

test "an empty list has nothing to show" with scenarios {
  with_tool(() => { expect run_command("list -", input: "") == CommandResult {} })
}

test "a session ends beyond a reverse tunnel that's listed after it" with scenarios {
  input = """
    host laptop
    host gate
    host pi
    session visit from laptop to localhost:2222 via edge -L 5432:localhost:5432
    session edge from laptop to gate
    session home from pi to gate -R 2222:localhost:22
    """
  with_tool(() => {
    expect run_command("list -", input: input) == CommandResult {
      stdout: """
        LISTENS ON   COMES OUT AT  THROUGH              RULE
        laptop:5432  pi:5432       edge > home > visit  -L 5432:localhost:5432
        gate:2222    pi:22         home                 -R 2222:localhost:22

        SESSION  ENDS AT  THROUGH      FROM
        visit    pi:22    edge > home  laptop
        edge     gate:22  -            laptop
        home     gate:22  -            pi

        """,
    }
  })
}

test "jumps that never open are still listed just before their command" with scenarios {
  with_tool(() => {
    expect run_command("list -", input: "7 ssh -J localhost:1,gate -L 1:edge:22 app").stdout == """
      LISTENS ON  COMES OUT AT  THROUGH  RULE          NOTE
      here:1      nowhere       7        -L 1:edge:22  never opens

      SESSION  ENDS AT  THROUGH  FROM  NOTE
      7/1      nowhere  -        here  never opens
      7/2      nowhere  -        here  never opens
      7        nowhere  -        here  never opens

      """
  })
}

test "a host that's named by its address isn't given it twice" with scenarios {
  with_tool(() => {
    expect run_command(
      "list -",
      input: "host a\nhost 10.0.0.9\nsession s from a to 10.0.0.9",
    ).stdout == "SESSION  ENDS AT      THROUGH  FROM\ns        10.0.0.9:22  -        a\n"
  })
}

test "a host that's named by an IPv6 address has brackets before a port" with scenarios {
  input = "host a\nhost fd00::5\nsession s from a to [fd00::5] -L 1:localhost:5432 -R 2:a:80"
  with_tool(() => {
    expect run_command("list -", input: input).stdout == """
      LISTENS ON   COMES OUT AT    THROUGH  RULE
      a:1          [fd00::5]:5432  s        -L 1:localhost:5432
      [fd00::5]:2  a:80            s        -R 2:a:80

      SESSION  ENDS AT       THROUGH  FROM
      s        [fd00::5]:22  -        a

      """
    expect not run_command("draw -", input: input).stdout.contains("fd00::5:")
  })
}
