// --close marks everything that would drop, and nothing else.
import server/scenarios { CommandResult, run_command }
import ../main { refusal, with_tool }

test "--close marks what would drop" with scenarios {
  with_tool(() => {
    printed = run_command("list office --close call-home").stdout
    lines = printed.lines().map(line => line.words().list().join(" "))
    expect lines.filter(line => line.ends_with("drops") or line.ends_with("closes")) == [
      "laptop:5434 lab-pi:5432 edge > call-home > lab -L 5434:localhost:5432 drops",
      "bastion:2222 lab-pi:22 call-home -R 2222:localhost:22 drops",
      "call-home bastion:22 - lab-pi closes",
      "lab lab-pi:22 edge > call-home laptop drops",
    ]
    expect run_command("list office --close app") == refusal("there's no session called app")
  })
}

test "--close can name a jump" with scenarios {
  input = """
    host laptop
    host db
    70 ssh -o proxyjump=ann@edge:2200,gate -L 6000:db:5432 app
    on laptop
    71 ssh -J none -L 5432:localhost:6000 here
    72 ssh -L 5433:localhost:6000 -W [x]:22 y
    """
  with_tool(() => {
    expect run_command("list - --close 70/2", input: input) == CommandResult {
      stdout: """
        LISTENS ON   COMES OUT AT  THROUGH                RULE                    NOTE
        laptop:5432  db:5432       71 > 70/1 > 70/2 > 70  -L 5432:localhost:6000  listens but leads nowhere
        here:6000    db:5432       70/1 > 70/2 > 70       -L 6000:db:5432         drops

        SESSION  ENDS AT    THROUGH      FROM    NOTE
        70/1     edge:2200  -            here    drops
        70/2     gate:22    70/1         here    closes
        70       app:22     70/1 > 70/2  here    drops
        71       here:22    -            laptop

        """,
    }
  })
}

test "a command's jumps drop with it, though they don't travel through what closes" with scenarios {
  input = """
    on pi
    ssh -NR 2222:localhost:22 gate
    on laptop
    ssh -J edge,gate -p 2222 localhost -L 3306:localhost:3306
    ssh -J edge gate -L 8080:wiki:80
    """
  with_tool(() => {
    expect run_command("list - --close line2", input: input) == CommandResult {
      stdout: """
        LISTENS ON   COMES OUT AT  THROUGH                            RULE                    NOTE
        gate:2222    pi:22         line2                              -R 2222:localhost:22    drops
        laptop:3306  pi:3306       line4/1 > line4/2 > line2 > line4  -L 3306:localhost:3306  drops
        laptop:8080  wiki:80       line5/1 > line5                    -L 8080:wiki:80

        SESSION  ENDS AT  THROUGH                    FROM    NOTE
        line2    gate:22  -                          pi      closes
        line4/1  edge:22  -                          laptop  drops
        line4/2  gate:22  line4/1                    laptop  drops
        line4    pi:22    line4/1 > line4/2 > line2  laptop  drops
        line5/1  edge:22  -                          laptop
        line5    gate:22  line5/1                    laptop

        """,
    }
  })
}

test "a loop's ports drop with their session, and so does a port that leads into it"
    with scenarios {
  input = """
    host laptop
    host gate
    session edge from laptop to gate
      -L 3000:localhost:2000
      -L 1000:localhost:2000
      -R 2000:localhost:1000
    """
  with_tool(() => {
    expect run_command("list - --close edge", input: input) == CommandResult {
      exit_code: 1,
      stdout: """
        LISTENS ON   COMES OUT AT  THROUGH  RULE                    NOTE
        laptop:1000  nowhere       edge     -L 1000:localhost:2000  loops, drops
        laptop:3000  nowhere       edge     -L 3000:localhost:2000  loops, drops
        gate:2000    nowhere       edge     -R 2000:localhost:1000  loops, drops

        SESSION  ENDS AT  THROUGH  FROM    NOTE
        edge     gate:22  -        laptop  closes

        """,
      stderr: """
        -:5: -L 1000:localhost:2000 depends on itself: laptop:1000 > gate:2000 > laptop:1000

        """,
    }
  })
}

test "a session that never opens can be closed, and nothing drops with it" with scenarios {
  input = """
    host laptop
    host gate
    host app
    session edge from laptop to gate -D 1080
    session knot from laptop to localhost:2222 -L 2222:app:22 -R 9000:localhost:3000
    session inner from laptop to app via knot
    session slip from laptop to localhost:1080
    """
  with_tool(() => {
    expect run_command("list - --close knot", input: input) == CommandResult {
      exit_code: 1,
      stdout: """
        LISTENS ON   COMES OUT AT        THROUGH  RULE                    NOTE
        laptop:1080  anywhere from gate  edge     -D 1080
        laptop:2222  nowhere             knot     -L 2222:app:22          never opens
        ?:9000       nowhere             knot     -R 9000:localhost:3000  never opens

        SESSION  ENDS AT  THROUGH  FROM    NOTE
        edge     gate:22  -        laptop
        knot     nowhere  -        laptop  never opens, closes
        inner    nowhere  -        laptop  never opens
        slip     nowhere  -        laptop  never opens

        """,
      stderr: """
        -:5: session knot depends on itself, so it can't open
        -:6: session inner needs knot, which never opens
        -:7: session slip dials a SOCKS proxy and not an SSH server, so it can't open

        """,
    }
  })
}
