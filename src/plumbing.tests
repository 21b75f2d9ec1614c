import ./traced { Traced }

// Describes the named tunnel's course, as its first column, its own turns and its last column.
fn course(name: Str, sessions: Str) -> Text {
  resolved = Traced("host a\nhost b\nhost c\n{sessions}")
  network = resolved.network
  at = network.tunnels.find_where(tunnel => network.name(tunnel) == name)
    else panic("a test's name")
  found = plan(resolved.shown()).courses[at]
  turns = found.turns.map(turn => if turn.enters == turn.leaves { " step" } else { " U-turn" })
  "{found.start.column}{turns.join("")} {found.end.column}"
}

test "jumps and forwarded sessions run straight" {
  sessions = """
    session edge from a to b -L 1:c:22
    session jump from a to c via edge -R 2:localhost:80
    session shell from a to localhost:1
    """
  expect course(each("jump", "shell", "-L 1:c:22"), sessions) == "0 2"
  expect course("-R 2:localhost:80", sessions) == "2 0"
}

test "a forward steps across into the next one" {
  expect course(
    "-L 1:localhost:2",
    """
      session edge from a to b -L 1:localhost:2
      session relay from b to c -L 2:localhost:80
      """,
  ) == "0 step 2"
}

test "a pipe turns back to reach a host that it has passed" {
  expect course("-L 1:a:80", "session edge from a to b -L 1:a:80") == "0 U-turn 0"
  expect course("self", "session self from a to localhost") == "0 U-turn 0"
}

test "a session that never opens points past every host" {
  expect course("knot", "session edge from a to b\nsession knot from a to c via knot") == "0 2"
}
