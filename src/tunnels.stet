// Gives every session and forward a route: which tunnels carry it, and where it travels alone.
import graph { Graph }
import ./address { HostId, Socket }
import ./inventory { ForwardId, Inventory, SessionId }
import ./opening { Opening, Outcome }

pub type Source = session(SessionId) | forward(ForwardId)

// A route has three parts, any of which may be missing. The tunnel runs the whole length of
// `first`, then alone along `hop`, and then the whole length of `second`.
pub data Tunnel {
  source: Source,
  first: Size?,               // a forward's session, or the session that a session jumps through
  is_backward: Bool = false,  // it runs through `first` from the server to the client, as -R does
  hop: Hop,
  second: Size?,      // the forward whose listener it dials
  start: HostId?,     // none for a -R forward whose session never opens
  outcome: Outcome?,  // none if its session never opens
}

// Both ends are the same if the tunnel dials its own machine. An end is none if it's the far end of
// a session that never opens.
pub data Hop { from: HostId?, to: HostId? }

pub fn Tunnel.carriers(self) -> List<Size> { [@first, @second].filter_map(carrier => carrier) }

pub type Network {
  pub readonly listed: Inventory,
  pub readonly opening: Opening,
  pub readonly tunnels: List<Tunnel>,         // each after those that carry it
  pub readonly loops: List<List<ForwardId>>,  // in each, a forward dials the next one's listener
}

pub fn resolve(take listed: Inventory) -> Network {
  opened = opening.open_all(listed)
  var dialed = SideTable<ForwardId, ForwardId?>.filled_by(listed.forwards, forward => {
    destination = try (try opened.ends(listed, forward.session)).destination(forward)
    opened.listeners.find(destination)?.forward
  })

  // The forwards of a loop can't each be inside the next, so their routes stop at its listener.
  loops = find_loops(dialed)
  for forwards in loops {
    for forward in forwards { dialed[forward] = none }
  }

  var tunnels = List<Tunnel>()
  for id: SessionId, _ in listed.sessions { tunnels.push(route_session(listed, opened, id)) }
  for id: ForwardId, _ in listed.forwards {
    tunnels.push(route_forward(listed, opened, id, dialed[id]))
  }

  Network { tunnels: sort_carriers_first(tunnels), listed, opening: opened, loops }
}

fn find_loops(dialed: SideTable<ForwardId, ForwardId?>) -> List<List<ForwardId>> {
  links = Graph.of(dialed.items, (edges, next) => if next is some(id) { edges.add(Int(id)) })
  cycles(links).map(nodes => nodes.map(node => ForwardId(node)))
}

// Returns the groups of nodes that lead back to themselves, each in the order that they're reached.
pub fn cycles(links: Graph) -> List<List<Int>> {
  components = links.strongly_connected_components()
  components.to_lists()
    .filter(members => links.is_on_cycle(components, Size(members[0])))
    .map(members => members.reversed())
}

// Until they're sorted, the tunnels are the sessions and then the forwards.
fn forward_position(listed: Inventory, id: ForwardId) -> Size { listed.sessions.size + Int(id) }

fn route_session(listed: Inventory, opened: Opening, id: SessionId) -> Tunnel {
  session = listed.sessions[id]
  unopened = Tunnel {
    source: :session(id),
    first: none,
    hop: Hop { from: session.client, to: none },
    second: none,
    start: session.client,
    outcome: none,
  }

  :open(server) = opened.fates[id] else return unopened

  dialer = opened.dialer(listed, id) else panic("an open session's jump is open")
  arrival = session.target.seen_from(dialer)
  Tunnel {
    ..unopened,
    first: session.via.map(via => Size(Int(via))),
    hop: Hop { from: dialer, to: arrival.host },
    second: opened.listeners.find(arrival).map(found => forward_position(listed, found.forward)),
    outcome: :reaches(server),
  }
}

fn route_forward(listed: Inventory, opened: Opening, id: ForwardId, dialed: ForwardId?) -> Tunnel {
  forward = listed.forwards[id]
  client = listed.sessions[forward.session].client
  start: HostId? = if forward.is_remote() { none } else { client }
  exit: HostId? = if forward.is_remote() { client } else { none }
  unopened = Tunnel {
    source: :forward(id),
    first: Size(Int(forward.session)),
    is_backward: forward.is_remote(),
    hop: Hop { from: exit, to: exit },
    second: none,
    start,
    outcome: none,
  }

  ends = opened.ends(listed, forward.session) else return unopened

  from = ends.exit(forward)
  (to, outcome) = match ends.destination(forward) {
    some(socket) => (socket.host, opened.follow(listed, socket))
    none => (from, Outcome.proxy(from))
  }

  Tunnel {
    ..unopened,
    hop: Hop { from, to },
    second: dialed.map(next => forward_position(listed, next)),
    start: ends.entrance(forward),
    outcome,
  }
}

fn sort_carriers_first(tunnels: [Tunnel]) -> List<Tunnel> {
  carried_by = Graph.of(tunnels, (edges, tunnel) => {
    for carrier in tunnel.carriers() { edges.add(carrier) }
  })

  order = carried_by.reverse_toposort() catch _ {
    panic("a session opens after its carriers, and loops of forwards have been cut")
  }

  var moved_to = List.filled(tunnels.size, Size(0))
  for at, old_position in order { moved_to[old_position] = at }

  order.map(old_position => {
    tunnel = tunnels[old_position]
    Tunnel {
      ..tunnel,
      first: tunnel.first.map(carrier => moved_to[carrier]),
      second: tunnel.second.map(carrier => moved_to[carrier]),
    }
  })
}

// A session's name, or a forward's rule.
pub fn Network.name(self, tunnel: Tunnel) -> Str {
  match tunnel.source {
    :session(id) => @listed.sessions[id].name
    :forward(id) => @listed.forwards[id].text
  }
}

pub fn Network.line(self, tunnel: Tunnel) -> Int {
  match tunnel.source {
    :session(id) => @listed.sessions[id].line
    :forward(id) => @listed.forwards[id].line
  }
}

// The socket that a forward listens on, as in "laptop:5432".
pub fn Network.listener_name(self, id: ForwardId) -> Text {
  forward = @listed.forwards[id]
  host = match @opening.ends(@listed, forward.session) {
    some(ends) => ends.entrance(forward)
    none if forward.is_remote() => return "?:{forward.port}"
    none => @listed.sessions[forward.session].client
  }

  @listed.socket_name(forward.socket_on(host))
}

// Where a tunnel's own connection arrives, before any listener there passes it on.
pub fn Network.dialed(self, tunnel: Tunnel) -> Socket? {
  if tunnel.outcome is none { return none }
  match tunnel.source {
    :session(id) => @listed.sessions[id].target.seen_from(try tunnel.hop.from)
    :forward(id) => {
      forward = @listed.forwards[id]
      (try @opening.ends(@listed, forward.session)).destination(forward)
    }
  }
}

// Why a tunnel doesn't work.
pub table Fault | label: Str {
  never_opens   | "never opens"
  port_taken    | "port taken"
  loops         | "loops"
}

pub fn Network.fault(self, tunnel: Tunnel) -> Fault? {
  outcome = tunnel.outcome else return :never_opens
  if tunnel.source is :forward(id) and @opening.rivals.has(id) { return :port_taken }
  if outcome is :circles { :loops } else { none }
}
