import ./traced { network_of }

fn network(sessions: Str) -> Network {
  network_of("host laptop\nhost gate\nhost app\nhost db\n{sessions}")
}

// Spells a route with its carriers in brackets.
fn Network.route(self, name: Str) -> Text {
  tunnel = @tunnels.first_where(tunnel => @name(tunnel) == name) else panic("a test's tunnel")
  var parts = List<Text>()
  if tunnel.first is some(first) { parts.push("[{@name(@tunnels[first])}]") }
  hosts = [tunnel.hop.from, tunnel.hop.to].map(host => if host is some(id) {
    @listed.host_name(id)
  } else {
    "nowhere"
  })

  parts.push(hosts.join(">"))
  if tunnel.second is some(second) { parts.push("[{@name(@tunnels[second])}]") }
  parts.join(" ")
}

test "a jump is carried only as far as the jump host" {
  resolved = network("""
    session inner from laptop to app via edge -L 1:db:5432 -R 2:localhost:80
    session edge from laptop to gate
    """)
  expect resolved.route("edge") == "laptop>gate"
  expect resolved.route("inner") == "[edge] gate>app"
  expect resolved.route("-L 1:db:5432") == "[inner] app>db"
  expect resolved.route("-R 2:localhost:80") == "[inner] laptop>laptop"
  expect resolved.name(resolved.tunnels[0]) == "edge"
}

test "a tunnel that dials a listener goes on inside that forward" {
  resolved = network("""
    session edge from laptop to gate -L 1:localhost:2
    session relay from gate to app -L 2:db:22
    session shell from laptop to localhost:1
    """)
  expect resolved.route("-L 1:localhost:2") == "[edge] gate>gate [-L 2:db:22]"
  expect resolved.route("shell") == "laptop>laptop [-L 1:localhost:2]"
}

test "a connection over IPv6 doesn't go into a forward that's on 0.0.0.0" {
  resolved = network("""
    session edge from laptop to gate -L 1:[::1]:5432
    session home from db to gate -R 0.0.0.0:5432:localhost:5432
    """)
  expect resolved.route("-L 1:[::1]:5432") == "[edge] gate>gate"
}

test "a loop of forwards is cut, and what leads into it isn't part of it" {
  resolved = network("""
    session edge from laptop to gate -L 3:localhost:2 -L 1:localhost:2 -R 2:localhost:1
    """)
  expect resolved.loops.map(forwards => forwards.map(id => Int(id)).sorted()) == [[1, 2]]
  expect resolved.route("-L 1:localhost:2") == "[edge] gate>gate"
  expect resolved.route("-L 3:localhost:2") == "[edge] gate>gate [-R 2:localhost:1]"
  expect resolved.tunnels.count(tunnel => tunnel.outcome == :circles) == 3
}

test "a session that never opens leads nowhere" {
  resolved = network("session a from laptop to gate via a -L 1:db:1")
  expect resolved.route("a") == "laptop>nowhere"
  expect resolved.route("-L 1:db:1") == "[a] nowhere>nowhere"
  expect resolved.tunnels.all(tunnel => tunnel.outcome is none)
}
