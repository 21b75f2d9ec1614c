import ./address { Socket }
import ./inventory { ForwardId }
import ./traced { network_of }
import ./worlds

const listed = """
  host laptop
  host gate
  host app
  session edge from laptop to gate -L 1:localhost:2
  session relay from gate to app -L 2:localhost:22
  session shell from laptop to localhost:1 -D 3
  session direct from laptop to app -D 4
  """

fn affected(name: Str, list: Str = listed) -> Text {
  network = network_of(list)
  closing = close(network, name) else return "no such session"
  var marked = List<Text>()
  for at, effect in closing.effects {
    if effect is some(found) {
      marked.push("{network.name(network.tunnels[at])} {found.name}")
    }
  }

  marked.sorted().join(", ")
}

test "closing a session drops what it carries, at any depth" {
  expect affected("edge") == "-D 3 drops, -L 1:localhost:2 drops, edge closes, shell drops"
}

test "closing a session leaves its carriers, and others to the same host" {
  expect affected("shell") == "-D 3 drops, shell closes"
}

test "a forward that leads into a dropped one goes on listening" {
  expect affected("relay")
    == "-D 3 drops, -L 1:localhost:2 dead_end, -L 2:localhost:22 drops, relay closes, shell drops"
}

expect affected("gate") == "no such session"

test "what never opens can't drop" {
  list = """
    host a
    host b
    session k from a to localhost:2222 -L 2222:b:22
    session j from a to b via k
    """
  expect affected("k", list) == "k closes"
}

test "a forward that didn't get its port isn't said to drop, or to go on listening" {
  list = "{listed}\nsession again from laptop to gate -L 4:localhost:2"
  expect affected("again", list) == "again closes"
  expect affected("relay", list) == affected("relay")
}

test "a forward in a loop has a port to lose" {
  expect affected("s", "host a\nsession s from a to a -L 1:localhost:1")
    == "-L 1:localhost:1 drops, s closes"
}

test "a command's sessions go down together, and leave another's jumps to the same host" {
  list = "1 ssh -J edge,gate app -D 1\n2 ssh -J edge,gate app"
  expect affected("1", list) == "-D 1 drops, 1 closes, 1/1 drops, 1/2 drops"
  expect affected("1/2", list) == "-D 1 drops, 1 drops, 1/1 drops, 1/2 closes"
}

test "a command that never opens takes down just its jumps that are up" {
  list = "1 ssh -J edge,localhost:1 app\non edge\n2 ssh -D 1 app"
  expect affected("1", list) == "1 closes, 1/1 drops"
  expect affected("2", list) == "-D 1 drops, 2 closes"
}

// These follow connections from port to port, and don't look at the routes' carriers.
fn Network.loses_session(self, id: SessionId, closed: Str) -> Bool {
  session = @listed.sessions[id]
  if session.name == closed { return true }
  dialer = @opening.dialer(@listed, id) else panic("only open sessions are asked about")
  (session.via is some(via) and @loses_session(via, closed))
    or @loses_way(session.target.seen_from(dialer), closed)
}

fn Network.loses_way(self, socket: Socket, closed: Str) -> Bool {
  listener = @opening.listeners.find(socket) else return false
  forward = @listed.forwards[listener.forward]
  @loses_session(forward.session, closed) or @loses_way_on(listener.forward, closed)
}

fn Network.loses_way_on(self, id: ForwardId, closed: Str) -> Bool {
  if @loops.any(members => members.has(id)) { return false }
  forward = @listed.forwards[id]
  ends = @opening.ends(@listed, forward.session) else panic("only open sessions are asked about")
  ends.destination(forward) is some(socket) and @loses_way(socket, closed)
}

fn Network.expected_effect(self, tunnel: Tunnel, closed: Str) -> Effect? {
  if @name(tunnel) == closed { return :closes }
  if @fault(tunnel) is some(:never_opens | :wrong_address | :port_taken) { return none }
  match tunnel.source {
    :session(id) if @loses_session(id, closed) => :drops
    :forward(id) if @loses_session(@listed.forwards[id].session, closed) => :drops
    :forward(id) if @loses_way_on(id, closed) => :dead_end
    else => none
  }
}

test "in any tangle, what's marked is what sends its traffic through the session" (seed: u64) {
  network = network_of(worlds.tangle(seed, each(worlds.Style.all)))
  for session in network.listed.sessions {
    expect close(network, session.name)?.effects
      == network.tunnels.map(tunnel => network.expected_effect(tunnel, session.name))
  }
}
