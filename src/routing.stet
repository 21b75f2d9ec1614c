// Gives every session and forward a route: which tunnels carry it, and where it travels alone.
part proofs/routing

import graph { Graph }
import ./address { HostId, Socket }
import ./cycles
import ./inventory { ForwardId, Inventory, SessionId, Source }
import ./opening { Opening, Outcome }

// A route has three parts, any of which may be missing. The tunnel runs the whole length of
// `first`, then alone along `hop`, and then the whole length of `second`.
pub data Tunnel {
  source: Source,
  first: Size?,               // a forward's session, or the session that a session jumps through
  is_backward: Bool = false,  // it runs through `first` from the server to the client, as -R does
  hop: Hop,
  second: Size?,      // the forward whose listener it dials
  start: HostId?,     // none for a -R forward whose session never opens
  outcome: Outcome?,  // none if its session never opens
}

// Both ends are the same if the tunnel dials its own machine. An end is none if it's the far end of
// a session that never opens.
pub data Hop { from: HostId?, to: HostId? }

pub fn Tunnel.carriers(self) -> List<Size> { [@first, @second].filter_map(carrier => carrier) }

pub spec fn is_listed(listed: Inventory, source: Source) -> Bool {
  match source {
    :session(id) => Int(id) < listed.sessions.size
    :forward(id) => Int(id) < listed.forwards.size
  }
}

pub spec fn sources_of(routes: [Tunnel]) -> [Source] { routes.map(tunnel => tunnel.source) }

// Whether `carrier` is the position of this source's tunnel, or both are none.
pub spec fn is_position(carrier: Size?, source: Source?, sources: [Source]) -> Bool {
  at = carrier else return source is none
  sources.get(at) is some(found) and found == source
}

pub spec fn holder(opened: Opening, socket: Socket) -> Source? {
  :forward((try opened.listeners.find(socket)).forward)
}

// Whether a tunnel comes out where a connection would, and is carried by the session that it goes
// through and the forward that it dials. Only a forward of a loop goes without the second.
pub spec fn is_routed(
  listed: Inventory,
  opened: Opening,
  loops: [List<ForwardId>],
  tunnel: Tunnel,
  sources: [Source],
) -> Bool {
  match tunnel.source {
    :session(id) => {
      session = listed.sessions.get(Int(id)) else return false
      some(:open(server)) = opened.fates.get(id)
        else return tunnel.outcome is none and tunnel.first is none and tunnel.second is none
      jump: Source? = if session.via is some(via) { :session(via) } else { none }
      tunnel.outcome == :reaches(server)
        and is_position(tunnel.first, jump, sources)
        and opened.arrival(listed, id) is some(dialed)
        and is_position(tunnel.second, holder(opened, dialed), sources)
    }
    :forward(id) => {
      forward = listed.forwards.get(Int(id)) else return false
      is_position(tunnel.first, :session(forward.session), sources)
        and match opened.passes_to(listed, id) {
          some(:reaches(dialed)) => tunnel.outcome is some(outcome)
            and opened.leads_to(listed, dialed, outcome)
            and is_position(
              tunnel.second,
              if is_in(loops, id) { none } else { holder(opened, dialed) },
              sources,
            )
          other => tunnel.outcome == other and tunnel.second is none
        }
    }
  }
}

spec fn is_in(loops: [List<ForwardId>], id: ForwardId) -> Bool {
  any forwards in loops { forwards.has(id) }
}

pub fn route_all(listed: Inventory, opened: Opening, loops: [List<ForwardId>]) -> List<Tunnel> {
  proved require opened.is_settled(listed), opened.has_right_listeners(listed)
  claim every tunnel in result { is_routed(listed, opened, loops, tunnel, sources_of(result)) }
  claim every source: Source {
    if is_listed(listed, source) {
      result.get(position(listed, source)) is some(tunnel) and tunnel.source == source
    }
  }

  var in_loop = Set<ForwardId>()
  for at, forwards in loops {
    invariant every id: ForwardId { in_loop.has(id) == is_in(loops[..at], id) }

    in_loop.extend(forwards)
  }

  var tunnels = List<Tunnel>()
  for id: SessionId, _ in listed.sessions {
    invariant tunnels.size == Int(id) and is_started(listed, opened, loops, tunnels)

    tunnels.push(route_session(listed, opened, id))
  }

  for id: ForwardId, _ in listed.forwards {
    invariant tunnels.size == listed.sessions.size + Int(id)
      and is_started(listed, opened, loops, tunnels)

    tunnels.push(route_forward(listed, opened, id, in_loop.has(id)))
  }

  prove is_in_order(listed, sources_of(tunnels))
  tunnels
}

pub fn find_loops(listed: Inventory, opened: Opening) -> List<List<ForwardId>> {
  entered =
    List.filled_by(listed.forwards.size, at => opened.entered_by(listed, :forward(ForwardId(at))))
  links = Graph.of(entered, (edges, next) => if next is some(id) { edges.add(Int(id)) })
  cycles.find(links).map(nodes => nodes.map(node => ForwardId(node)))
}

// Until they're sorted, the tunnels are the sessions and then the forwards.
fn forward_position(listed: Inventory, id: ForwardId) -> Size { listed.sessions.size + Int(id) }

fn route_session(listed: Inventory, opened: Opening, id: SessionId) -> Tunnel {
  proved require opened.is_settled(listed), opened.has_right_listeners(listed)
  claim result.source == :session(id)
  claim every loops: [List<ForwardId>] { is_ready(listed, opened, loops, result) }

  session = listed.sessions[id]
  unopened = Tunnel {
    source: :session(id),
    first: none,
    hop: Hop { from: session.client, to: none },
    second: none,
    start: session.client,
    outcome: none,
  }

  :open(server) = opened.fates[id] else return unopened

  arrival = opened.dialed_by(listed, :session(id)) else panic("an open session's jump is open")
  proof finds_holder(listed, opened, arrival)
  proof if session.via is some(via) { finds(listed, :session(via)) }
  Tunnel {
    ..unopened,
    first: session.via.map(via => Size(Int(via))),
    hop: Hop { from: opened.dialer(listed, id), to: arrival.host },
    second: opened.entered_by(listed, :session(id)).map(next => forward_position(listed, next)),
    outcome: :reaches(server),
  }
}

fn route_forward(listed: Inventory, opened: Opening, id: ForwardId, is_in_loop: Bool) -> Tunnel {
  proved require opened.has_right_listeners(listed)
  claim result.source == :forward(id)
  claim every loops: [List<ForwardId>] {
    if is_in(loops, id) == is_in_loop { is_ready(listed, opened, loops, result) }
  }

  forward = listed.forwards[id]
  client = listed.sessions[forward.session].client
  start: HostId? = if forward.is_remote() { none } else { client }
  exit: HostId? = if forward.is_remote() { client } else { none }
  unopened = Tunnel {
    source: :forward(id),
    first: Size(Int(forward.session)),
    is_backward: forward.is_remote(),
    hop: Hop { from: exit, to: exit },
    second: none,
    start,
    outcome: none,
  }

  ends = opened.ends(listed, forward.session) else return unopened

  from = ends.exit(forward)
  destination = opened.dialed_by(listed, :forward(id))
  proof if destination is some(socket) { finds_holder(listed, opened, socket) }
  (to, outcome) = match destination {
    some(socket) => (socket.host, opened.follow(listed, socket))
    none => (from, Outcome.proxy(from))
  }

  // The forwards of a loop can't each be inside the next, so their routes stop at its listener.
  var second: Size? = none
  if not is_in_loop and opened.entered_by(listed, :forward(id)) is some(next) {
    second = forward_position(listed, next)
  }

  Tunnel { ..unopened, hop: Hop { from, to }, second, start: ends.entrance(forward), outcome }
}

pub fn sort_carriers_first(tunnels: [Tunnel]) -> List<Tunnel> {
  claim every moved in result {
    any tunnel in tunnels {
      is_moved(tunnel, sources_of(tunnels), moved, sources_of(result))
    }
  }

  claim every tunnel in tunnels {
    any moved in result { moved.source == tunnel.source }
  }

  carried_by = Graph.of(tunnels, (edges, tunnel) => {
    for carrier in tunnel.carriers() { edges.add(carrier) }
  })

  order = carried_by.reverse_toposort() catch _ {
    panic("a session opens after its carriers, and loops of forwards have been cut")
  }

  var moved_to = List.filled(tunnels.size, Size(0))
  for at, old_position in order {
    invariant every done in 0..at { order.get(moved_to[order[done]]) == order[done] }

    moved_to[old_position] = at
  }

  prove every position in 0..tunnels.size {
    order.get(moved_to[position]) is some(found) and Int(found) == position
  }

  order.map(old_position => {
    tunnel = tunnels[old_position]
    Tunnel {
      ..tunnel,
      first: tunnel.first.map(carrier => moved_to[carrier]),
      second: tunnel.second.map(carrier => moved_to[carrier]),
    }
  })
}
