import ./parser

const hosts = "host laptop\nhost gate\nhost app\nhost pi\n"

// Says where each session ends, or which ones it's still waiting for.
fn fates(sessions: Str) -> Text {
  listed = parser.parse("{hosts}{sessions}")
  open_all(listed).fates.items
    .map(fate => match fate {
      :open(server) => listed.socket_name(server)
      :waits_for(needed) => "waits for {needed.map(id => listed.sessions[id].name).join("+")}"
      :dials_proxy => "proxy"
      :dials_loop => "loop"
    })
    .join(", ")
}

test "after a jump, localhost is the jump's server" {
  expect fates("""
    session inner from laptop to localhost:2200 via edge
    session edge from laptop to gate
    """)
    == "gate:2200, gate:22"
}

test "a session that dials a forwarded port ends where the forward leads" {
  expect fates("""
    session deep from laptop to localhost:2223
    session inner from laptop to localhost:2222 -L 2223:pi:22
    session edge from laptop to gate -L 2222:app:22
    """)
    == "pi:22, app:22, gate:22"
}

test "a session finds a reverse tunnel that's listed after it" {
  expect fates("""
    session edge from laptop to gate
    session visit from laptop to localhost:2222 via edge
    session home from pi to gate -R 2222:localhost:22
    """)
    == "gate:22, pi:22, gate:22"
}

test "a session's own -R forward doesn't take the port of the reverse tunnel that it dials" {
  expect fates("""
    session visit from laptop to gate:2222 -R 2222:localhost:22
    session home from pi to gate -R *:2222:localhost:22
    """)
    == "pi:22, gate:22"
}

test "nobody waits for a duplicate that needs the SSH server on its own port" {
  expect fates("session a from laptop to gate:2222 -R 2222:app:22 -R *:2222:pi:22") == "gate:2222"
  expect fates("""
    session a from laptop to gate:2222 -R 2222:app:22
    session b from laptop to gate:2222 -R *:2222:pi:22
    """)
    == "gate:2222, gate:2222"
}

test "a connection from outside misses a listener that's only on loopback" {
  visit = "session visit from laptop to gate:2222\n"
  expect fates("{visit}session home from pi to gate -R 2222:localhost:22") == "gate:2222, gate:22"
  expect fates("{visit}session home from pi to gate -R *:2222:localhost:22") == "pi:22, gate:22"
}

test "a listener on another machine's address isn't entered or waited for" {
  db = "host db 10.0.2.15\n"
  expect fates("{db}session a from laptop to laptop:2222 -L 10.0.2.15:2222:app:22") == "laptop:2222"
  expect fates("""
    {db}session visit from laptop to gate:2222
    session home from pi to gate -R 10.0.2.15:2222:localhost:22
    """)
    == "gate:2222, gate:22"
}

test "a -R forward on another machine's port of the same number isn't waited for" {
  expect fates("""
    session edge from laptop to gate:2222
    session inner from laptop to app via edge -R *:2222:localhost:22
    """)
    == "gate:2222, app:22"
}

test "a -R forward that was first seen on the wrong machine is forgotten" {
  expect fates("""
    session edge from laptop to gate:2222
    session visit from laptop to gate:2223 -R *:2222:app:22
    session relay from laptop to gate via edge -R *:2223:pi:22
    """)
    == "gate:2222, pi:22, gate:22"
}

test "so is one whose session only went through a session that ended in the wrong place" {
  child = each("to localhost via visit", "to localhost:2200")
  expect fates("""
    session edge from laptop to gate:2222
    session visit from laptop to gate:2223 -L 2200:localhost:22
    session child from laptop {child} -R *:2222:app:22
    session relay from laptop to gate via edge -R *:2223:pi:22
    """)
    == "gate:2222, pi:22, pi:22, gate:22"
}

test "a session that depends on itself never opens" {
  expect fates("session a from laptop to gate via a") == "waits for a"
  expect fates("session a from laptop to localhost:2222 -L 2222:app:22") == "waits for a"
  expect fates("session a from laptop to gate:2222 -R *:2222:app:22") == "waits for a"
  expect fates("""
    session a from laptop to localhost:2222
    session b from laptop to app via a -L 2222:gate:22
    """)
    == "waits for b, waits for a"
}

test "a session can use the port that its own forward then fails to get" {
  expect fates("""
    session inner from laptop to localhost:2222 -L 2222:pi:22
    session edge from laptop to gate -L 2222:app:22
    """)
    == "app:22, gate:22"
}

test "a session can't open through a SOCKS port or a loop of forwards" {
  expect fates("""
    session edge from laptop to gate -D 1080 -L 1:localhost:2 -R 2:localhost:1
    session a from laptop to localhost:1080
    session b from laptop to localhost:1
    """)
    == "gate:22, proxy, loop"
}

// For each round that fails, says who was too early, and which listeners the next round expects.
fn failed_rounds(sessions: Str) -> List<Text> {
  listed = parser.parse("{hosts}{sessions}")
  var hindsight = Hindsight {}, rounds = List<Text>()
  loop {
    _ = try_opening(listed, hindsight.listeners()) catch early {
      hindsight.learn(early)
      expected = hindsight.listeners().map(seen => listed.host_and_port(seen.socket)).join(" and ")
      rounds.push("{listed.sessions[early.session].name} was early, so expect {expected}")
      continue
    }

    return rounds
  }
}

test "a round fails only if a reverse tunnel is listed after the session that uses it" {
  visit = "session visit from laptop to gate:2222\n"
  home = "session home from pi to gate -R *:2222:localhost:22\n"
  expect failed_rounds(visit + home) == ["visit was early, so expect gate:2222"]
  expect failed_rounds(home + visit).is_empty()
}

test "a sighting is forgotten when a session that it relies on was too early" {
  expect failed_rounds("""
    session edge from laptop to gate:2222
    session visit from laptop to gate:2223 -R *:2222:app:22
    session relay from laptop to gate via edge -R *:2223:pi:22
    """)
    == ["edge was early, so expect gate:2222", "visit was early, so expect gate:2223"]
}

test "the same mistake forgets nothing the second time, so the rounds end" {
  sessions = """
    session one from laptop to gate:2222 -R *:2223:gate:22
    session two from laptop to gate:2223 -R *:2222:gate:22
    """
  expect failed_rounds(sessions) == [
    "one was early, so expect gate:2222",
    "two was early, so expect gate:2223",
    "one was early, so expect gate:2223 and gate:2222",
  ]
  expect fates(sessions) == "waits for two, waits for one"
}
