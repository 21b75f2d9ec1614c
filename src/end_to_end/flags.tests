// Duplicate listeners and tunnels that depend on themselves are flagged.
import server/scenarios { CommandResult, run_command }
import ../main { with_tool }

test "what's flagged is marked in the list, explained on standard error, and exits with 1"
    with scenarios {
  input = """
    host me
    host a
    host b
    session one from me to a -L 1:localhost:9
    session two from me to b -L 1:localhost:9
    session knot from me to b via knot -R 2:a:9
    """
  with_tool(() => {
    expect run_command("list -", input: input) == CommandResult {
      exit_code: 1,
      stdout: """
        LISTENS ON  COMES OUT AT  THROUGH  RULE              NOTE
        me:1        a:9           one      -L 1:localhost:9  duplicate
        me:1        b:9           two      -L 1:localhost:9  duplicate, port taken
        ?:2         nowhere       knot     -R 2:a:9          never opens

        SESSION  ENDS AT  THROUGH  FROM  NOTE
        one      a:22     -        me
        two      b:22     -        me
        knot     nowhere  -        me    never opens

        """,
      stderr: """
        -:5: duplicate listener: -L 1:localhost:9 wants me:1, and so does -L 1:localhost:9 on line 4
        -:6: session knot depends on itself, so it can't open

        """,
    }
  })
}

test "a listener that clashes with two others is flagged against both" with scenarios {
  input = """
    host me
    host db
    session s from me to db
      -L 127.0.0.1:1:db:7
      -L 127.0.0.2:1:db:8
      -L *:1:db:9
    """
  with_tool(() => {
    printed = run_command("list -", input: input)
    expect printed.stdout.count("duplicate") == 3
    expect printed.stderr
      == "-:6: duplicate listener: -L *:1:db:9 wants me:1 (*), "
        + "and so does -L 127.0.0.1:1:db:7 on line 4, and so does -L 127.0.0.2:1:db:8 on line 5\n"
  })
}
