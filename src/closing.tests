import ./parser

const listed = """
  host laptop
  host gate
  host app
  session edge from laptop to gate -L 1:localhost:2
  session relay from gate to app -L 2:localhost:22
  session shell from laptop to localhost:1 -D 3
  session direct from laptop to app -D 4
  """

fn affected(name: Str) -> Text {
  network = tunnels.resolve(parser.parse(listed))
  closing = close(network, name) else return "no such session"
  var marked = List<Text>()
  for at, effect in closing.effects {
    if effect is some(found) {
      marked.push("{network.name(network.tunnels[at])} {found.name}")
    }
  }

  marked.sorted().join(", ")
}

test "closing a session drops what it carries, at any depth" {
  expect affected("edge") == "-D 3 drops, -L 1:localhost:2 drops, edge closes, shell drops"
}

test "closing a session leaves its carriers, and others to the same host" {
  expect affected("shell") == "-D 3 drops, shell closes"
}

test "a forward that leads into a dropped one goes on listening" {
  expect affected("relay")
    == "-D 3 drops, -L 1:localhost:2 dead_end, -L 2:localhost:22 drops, relay closes, shell drops"
}

expect affected("gate") == "no such session"
