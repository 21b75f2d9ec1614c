// --to shows every port that leads to its host, with its whole route, and all that --close marks.
import server/scenarios { CommandResult, run_command }
import ../main { refusal, with_tool }

// README.md shows this picture. After a change to the drawing, draw it again and look at it.
const orders_picture: Str = embed "../../examples/office-to-orders.svg"

const busy_day = """
  host laptop
  host bastion bastion.example.com
  host app
  host orders 10.0.2.15
  host vault
  session edge from laptop to bastion -L 2201:vault:22 -D 1080
  session prod from laptop to app via edge
    -L 9187:orders:9187
    -L 5432:10.0.2.15:5432
    -L 5433:localhost:5432
  session secrets from laptop to localhost:2201 -L 8200:localhost:8200
  session shell from laptop to orders via edge
  """

test "--to shows the ports that lead to a host, and not a session that only ends there"
    with scenarios {
  with_tool(() => {
    expect run_command("list - --to orders", input: busy_day) == CommandResult {
      stdout: """
        LISTENS ON   COMES OUT AT             THROUGH      RULE
        laptop:5432  orders:5432 (10.0.2.15)  edge > prod  -L 5432:10.0.2.15:5432
        laptop:9187  orders:9187              edge > prod  -L 9187:orders:9187

        SESSION  ENDS AT     THROUGH  FROM
        edge     bastion:22  -        laptop
        prod     app:22      edge     laptop

        """,
    }
  })
}

test "--to keeps the forwards and sessions that a port travels through" with scenarios {
  input = """
    host laptop
    host bastion
    host nas
    host ledger 10.0.3.7
    host ci
    session edge from laptop to bastion -L 2201:localhost:2222 -L 8080:ci:8080
    session call-home from nas to bastion -R 2222:localhost:22 -R 8443:localhost:443
    session store from laptop to localhost:2201 -L 3306:ledger:3306 -L 4450:localhost:445
    """
  with_tool(() => {
    expect run_command("list - --to 10.0.3.7", input: input) == CommandResult {
      stdout: """
        LISTENS ON    COMES OUT AT  THROUGH                   RULE
        laptop:2201   nas:22        edge > call-home          -L 2201:localhost:2222
        laptop:3306   ledger:3306   edge > call-home > store  -L 3306:ledger:3306
        bastion:2222  nas:22        call-home                 -R 2222:localhost:22

        SESSION    ENDS AT     THROUGH           FROM
        edge       bastion:22  -                 laptop
        call-home  bastion:22  -                 nas
        store      nas:22      edge > call-home  laptop

        """,
    }
  })
}

test "--to leaves out a forward that only names the host, or listens there" with scenarios {
  input = """
    host laptop
    host app
    host billing
    session work from laptop to app -L 5432:app:15432 -L 8080:localhost:80
    session relay from app to billing -L *:15432:localhost:5432
    """
  with_tool(() => {
    expect run_command("list - --to app", input: input) == CommandResult {
      stdout: """
        LISTENS ON   COMES OUT AT  THROUGH  RULE
        laptop:8080  app:80        work     -L 8080:localhost:80

        SESSION  ENDS AT  THROUGH  FROM
        work     app:22   -        laptop

        """,
    }
  })
}

test "--to finds a host that only a command names, in any case" with scenarios {
  input = """
    3101 ssh -fN -D 1080 -L 3000:grafana.internal:3000 ops@bastion
    3150 ssh -fN -J ops@bastion -L 5432:orders.internal:5432 -L 5434:billing.internal:5432 ops@app
    3151 ssh -l ops -W [app]:22 bastion
    3300 ssh -fN -R 9000:localhost:5432 ci
    """
  with_tool(() => {
    expect run_command("list - --to Orders.INTERNAL", input: input) == CommandResult {
      stdout: """
        LISTENS ON  COMES OUT AT          THROUGH               RULE
        here:5432   orders.internal:5432  3150/1 > 3150         -L 5432:orders.internal:5432
        ci:9000     orders.internal:5432  3300 > 3150/1 > 3150  -R 9000:localhost:5432

        SESSION  ENDS AT     THROUGH  FROM
        3150/1   bastion:22  -        here
        3150     app:22      3150/1   here
        3300     ci:22       -        here

        """,
    }
  })
}

test "--to takes an IPv6 address in brackets, and a doubt on the way there is still flagged"
    with scenarios {
  input = """
    on gate
    ssh -L [::1]:5432:[fd00::5]:5432 ann@[fd00::9]
    ssh -L 127.0.0.1:5432:orders:5432 app
    on laptop
    ssh -L 15432:localhost:5432 gate
    """
  with_tool(() => {
    expect run_command("list - --to [FD00:0::5]", input: input) == CommandResult {
      exit_code: 1,
      stdout: """
        LISTENS ON       COMES OUT AT    THROUGH        RULE
        gate:5432 (::1)  [fd00::5]:5432  line2          -L [::1]:5432:[fd00::5]:5432
        laptop:15432     [fd00::5]:5432  line5 > line2  -L 15432:localhost:5432

        SESSION  ENDS AT       THROUGH  FROM
        line2    [fd00::9]:22  -        gate
        line5    gate:22       -        laptop

        """,
      stderr: """
        -:5: -L 15432:localhost:5432 dials gate:5432, which is shown as -L [::1]:5432:[fd00::5]:5432 on line 2, but could be -L 127.0.0.1:5432:orders:5432 on line 3

        """,
    }
  })
}

test "draw takes --to as well" with scenarios {
  with_tool(() => {
    expect run_command("draw office --to orders-db") == CommandResult { stdout: orders_picture }
  })
}

test "it's no error if no port leads there, and a -D doesn't" with scenarios {
  with_tool(() => {
    expect run_command("list - --to bastion.example.com", input: busy_day) == CommandResult {}
  })
}

test "--to refuses what isn't one machine, and writes nothing" with scenarios {
  command = each("list", "draw")
  name = each("ordres", "localhost", "127.0.0.1", "::1", "0.0.0.0", "here", "orders:5432")
  with_tool(() => {
    expect run_command("{command} - --to {name} -o out", input: busy_day)
      == refusal("`--to {name}` doesn't name one machine in the list")

    expect scenarios.read_file("out") is none
  })
}

test "with --to, a row keeps its notes, and the whole list is still flagged" with scenarios {
  input = """
    ssh -L 1:staging:9 one
    ssh -L 1:orders:9 two
    ssh -L 2:orders:9 -L 3:wiki:9 three
    """
  with_tool(() => {
    flagged = run_command("list -", input: input).stderr
    expect flagged.starts_with("-:2: duplicate listener")
    expect run_command("list - --to orders", input: input) == CommandResult {
      exit_code: 1,
      stdout: """
        LISTENS ON  COMES OUT AT  THROUGH  RULE           NOTE
        here:1      orders:9      line2    -L 1:orders:9  duplicate, port taken
        here:2      orders:9      line3    -L 2:orders:9

        SESSION  ENDS AT   THROUGH  FROM
        line2    two:22    -        here
        line3    three:22  -        here

        """,
      stderr: flagged,
    }

    expect run_command("list - --to orders --close line1", input: input) == CommandResult {
      exit_code: 1,
      stdout: """
        LISTENS ON  COMES OUT AT  THROUGH  RULE            NOTE
        here:1      staging:9     line1    -L 1:staging:9  duplicate, drops
        here:1      orders:9      line2    -L 1:orders:9   duplicate, port taken
        here:2      orders:9      line3    -L 2:orders:9

        SESSION  ENDS AT   THROUGH  FROM  NOTE
        line1    one:22    -        here  closes
        line2    two:22    -        here
        line3    three:22  -        here

        """,
      stderr: flagged,
    }

    expect run_command("list - --to here", input: input)
      == CommandResult { exit_code: 1, stderr: flagged }
  })
}

test "with --to, --close still shows all that it marks, and what that travels through"
    with scenarios {
  input = """
    ssh -L 5432:orders:5432 gate
    ssh -L 2201:localhost:2222 -D 1080 edge
    ssh -p 2201 localhost -L 8200:localhost:8200
    ssh -L 6379:cache:6379 other
    on pi
    ssh -R 2222:localhost:22 edge
    """
  with_tool(() => {
    expect run_command("list - --to orders --close line6", input: input) == CommandResult {
      stdout: """
        LISTENS ON  COMES OUT AT  THROUGH                RULE                    NOTE
        here:2201   pi:22         line2 > line6          -L 2201:localhost:2222  listens but leads nowhere
        here:5432   orders:5432   line1                  -L 5432:orders:5432
        here:8200   pi:8200       line2 > line6 > line3  -L 8200:localhost:8200  drops
        edge:2222   pi:22         line6                  -R 2222:localhost:22    drops

        SESSION  ENDS AT  THROUGH        FROM  NOTE
        line1    gate:22  -              here
        line2    edge:22  -              here
        line3    pi:22    line2 > line6  here  drops
        line6    edge:22  -              pi    closes

        """,
    }
  })
}

test "with --to, the picture still has the pipes that would drop" with scenarios {
  with_tool(() => {
    picture = run_command("draw office --close call-home --to orders-db").stdout
    for pipe in ["call-home · closes", "lab · drops", "-R 2222:localhost:22 · drops"] {
      expect picture.contains("<g><title>{pipe}")
    }
  })
}

test "a second --to is refused" with scenarios {
  command = each("list", "draw")
  name = each("vault", "orders")
  with_tool(() => {
    expect run_command("{command} - --to orders --to={name}", input: busy_day)
      == refusal("`--to {name}` is a second `--to`")
  })
}
