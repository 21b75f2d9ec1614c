// Gives every session and forward a route: which tunnels carry it, and where it travels alone.
part proofs/routing

import graph { Graph }
import ./address { HostId, Socket }
import ./cycles
import ./inventory { ForwardId, Inventory, SessionId, Source }
import ./listeners { Listener }
import ./opening { Opening, Outcome }

// A route has three parts, any of which may be missing. The tunnel runs the whole length of
// `first`, then alone along `hop`, and then the whole length of `second`.
pub data Tunnel {
  source: Source,
  first: Size?,               // a forward's session, or the session that a session jumps through
  is_backward: Bool = false,  // it runs through `first` from the server to the client, as -R does
  hop: Hop,
  second: Size?,      // the forward whose listener it dials
  start: HostId?,     // none for a -R forward whose session never opens
  outcome: Outcome?,  // none if its session never opens
}

// Both ends are the same if the tunnel dials its own machine. An end is none if it's the far end of
// a session that never opens.
pub data Hop { from: HostId?, to: HostId? }

pub fn Tunnel.carriers(self) -> List<Size> { [@first, @second].filter_map(carrier => carrier) }

pub type Network {
  pub readonly listed: Inventory,
  pub readonly opening: Opening,
  pub readonly tunnels: List<Tunnel>,         // each after those that carry it
  pub readonly loops: List<List<ForwardId>>,  // in each, a forward dials the next one's listener
}
  claim @opening.is_settled(@listed)
  claim @opening.has_right_listeners(@listed)
  claim every tunnel in @tunnels {
    is_routed(@listed, @opening, @loops, tunnel, sources_of(@tunnels))
  }

  // Nothing that was listed is left out.
  claim every source: Source {
    if is_listed(@listed, source) {
      any tunnel in @tunnels { tunnel.source == source }
    }
  }

spec fn is_listed(listed: Inventory, source: Source) -> Bool {
  match source {
    :session(id) => Int(id) < listed.sessions.size
    :forward(id) => Int(id) < listed.forwards.size
  }
}

spec fn sources_of(routes: [Tunnel]) -> [Source] { routes.map(tunnel => tunnel.source) }

// Whether `carrier` is the position of this source's tunnel, or both are none.
spec fn is_position(carrier: Size?, source: Source?, sources: [Source]) -> Bool {
  at = carrier else return source is none
  sources.get(at) is some(found) and found == source
}

spec fn holder(opened: Opening, socket: Socket) -> Source? {
  :forward((try opened.listeners.find(socket)).forward)
}

// Whether a tunnel comes out where a connection would, and is carried by the session that it goes
// through and the forward that it dials. Only a forward of a loop goes without the second.
spec fn is_routed(
  listed: Inventory,
  opened: Opening,
  loops: [List<ForwardId>],
  tunnel: Tunnel,
  sources: [Source],
) -> Bool {
  match tunnel.source {
    :session(id) => {
      session = listed.sessions.get(Int(id)) else return false
      some(:open(server)) = opened.fates.get(id)
        else return tunnel.outcome is none and tunnel.first is none and tunnel.second is none
      jump: Source? = if session.via is some(via) { :session(via) } else { none }
      tunnel.outcome == :reaches(server)
        and is_position(tunnel.first, jump, sources)
        and opened.arrival(listed, id) is some(dialed)
        and is_position(tunnel.second, holder(opened, dialed), sources)
    }
    :forward(id) => {
      forward = listed.forwards.get(Int(id)) else return false
      is_position(tunnel.first, :session(forward.session), sources)
        and match opened.passes_to(listed, id) {
          some(:reaches(dialed)) => tunnel.outcome is some(outcome)
            and opened.leads_to(listed, dialed, outcome)
            and is_position(
              tunnel.second,
              if is_in(loops, id) { none } else { holder(opened, dialed) },
              sources,
            )
          other => tunnel.outcome == other and tunnel.second is none
        }
    }
  }
}

spec fn is_in(loops: [List<ForwardId>], id: ForwardId) -> Bool {
  any forwards in loops { forwards.has(id) }
}

pub fn resolve(take listed: Inventory) -> Network {
  claim result.listed == old listed

  opened = opening.open_all(listed)
  loops = find_loops(listed, opened)
  tunnels = sort_carriers_first(route_all(listed, opened, loops))
  Network { tunnels, listed, opening: opened, loops }
}

fn route_all(listed: Inventory, opened: Opening, loops: [List<ForwardId>]) -> List<Tunnel> {
  proved require opened.is_settled(listed), opened.has_right_listeners(listed)
  claim every tunnel in result { is_routed(listed, opened, loops, tunnel, sources_of(result)) }
  claim every source: Source {
    if is_listed(listed, source) {
      result.get(position(listed, source)) is some(tunnel) and tunnel.source == source
    }
  }

  var in_loop = Set<ForwardId>()
  for at, forwards in loops {
    invariant every id: ForwardId { in_loop.has(id) == is_in(loops[..at], id) }

    in_loop.extend(forwards)
  }

  var tunnels = List<Tunnel>()
  for id: SessionId, _ in listed.sessions {
    invariant tunnels.size == Int(id) and is_started(listed, opened, loops, tunnels)

    tunnels.push(route_session(listed, opened, id))
  }

  for id: ForwardId, _ in listed.forwards {
    invariant tunnels.size == listed.sessions.size + Int(id)
      and is_started(listed, opened, loops, tunnels)

    tunnels.push(route_forward(listed, opened, id, in_loop.has(id)))
  }

  prove is_in_order(listed, sources_of(tunnels))
  tunnels
}

fn find_loops(listed: Inventory, opened: Opening) -> List<List<ForwardId>> {
  entered =
    List.filled_by(listed.forwards.size, at => opened.entered_by(listed, :forward(ForwardId(at))))
  links = Graph.of(entered, (edges, next) => if next is some(id) { edges.add(Int(id)) })
  cycles.find(links).map(nodes => nodes.map(node => ForwardId(node)))
}

// Until they're sorted, the tunnels are the sessions and then the forwards.
fn forward_position(listed: Inventory, id: ForwardId) -> Size { listed.sessions.size + Int(id) }

fn route_session(listed: Inventory, opened: Opening, id: SessionId) -> Tunnel {
  proved require opened.is_settled(listed), opened.has_right_listeners(listed)
  claim result.source == :session(id)
  claim every loops: [List<ForwardId>] { is_ready(listed, opened, loops, result) }

  session = listed.sessions[id]
  unopened = Tunnel {
    source: :session(id),
    first: none,
    hop: Hop { from: session.client, to: none },
    second: none,
    start: session.client,
    outcome: none,
  }

  :open(server) = opened.fates[id] else return unopened

  arrival = opened.dialed_by(listed, :session(id)) else panic("an open session's jump is open")
  proof finds_holder(listed, opened, arrival)
  proof if session.via is some(via) { finds(listed, :session(via)) }
  Tunnel {
    ..unopened,
    first: session.via.map(via => Size(Int(via))),
    hop: Hop { from: opened.dialer(listed, id), to: arrival.host },
    second: opened.entered_by(listed, :session(id)).map(next => forward_position(listed, next)),
    outcome: :reaches(server),
  }
}

fn route_forward(listed: Inventory, opened: Opening, id: ForwardId, is_in_loop: Bool) -> Tunnel {
  proved require opened.has_right_listeners(listed)
  claim result.source == :forward(id)
  claim every loops: [List<ForwardId>] {
    if is_in(loops, id) == is_in_loop { is_ready(listed, opened, loops, result) }
  }

  forward = listed.forwards[id]
  client = listed.sessions[forward.session].client
  start: HostId? = if forward.is_remote() { none } else { client }
  exit: HostId? = if forward.is_remote() { client } else { none }
  unopened = Tunnel {
    source: :forward(id),
    first: Size(Int(forward.session)),
    is_backward: forward.is_remote(),
    hop: Hop { from: exit, to: exit },
    second: none,
    start,
    outcome: none,
  }

  ends = opened.ends(listed, forward.session) else return unopened

  from = ends.exit(forward)
  destination = opened.dialed_by(listed, :forward(id))
  proof if destination is some(socket) { finds_holder(listed, opened, socket) }
  (to, outcome) = match destination {
    some(socket) => (socket.host, opened.follow(listed, socket))
    none => (from, Outcome.proxy(from))
  }

  // The forwards of a loop can't each be inside the next, so their routes stop at its listener.
  var second: Size? = none
  if not is_in_loop and opened.entered_by(listed, :forward(id)) is some(next) {
    second = forward_position(listed, next)
  }

  Tunnel { ..unopened, hop: Hop { from, to }, second, start: ends.entrance(forward), outcome }
}

fn sort_carriers_first(tunnels: [Tunnel]) -> List<Tunnel> {
  claim every moved in result {
    any tunnel in tunnels {
      is_moved(tunnel, sources_of(tunnels), moved, sources_of(result))
    }
  }

  claim every tunnel in tunnels {
    any moved in result { moved.source == tunnel.source }
  }

  carried_by = Graph.of(tunnels, (edges, tunnel) => {
    for carrier in tunnel.carriers() { edges.add(carrier) }
  })

  order = carried_by.reverse_toposort() catch _ {
    panic("a session opens after its carriers, and loops of forwards have been cut")
  }

  var moved_to = List.filled(tunnels.size, Size(0))
  for at, old_position in order {
    invariant every done in 0..at { order.get(moved_to[order[done]]) == order[done] }

    moved_to[old_position] = at
  }

  prove every position in 0..tunnels.size {
    order.get(moved_to[position]) is some(found) and Int(found) == position
  }

  order.map(old_position => {
    tunnel = tunnels[old_position]
    Tunnel {
      ..tunnel,
      first: tunnel.first.map(carrier => moved_to[carrier]),
      second: tunnel.second.map(carrier => moved_to[carrier]),
    }
  })
}

pub fn Network.has_carriers_first(self) -> Bool {
  every at, tunnel in @tunnels {
    not (tunnel.first is some(first) and first >= at)
      and not (tunnel.second is some(second) and second >= at)
  }
}

// A session's name, or a forward's rule.
pub fn Network.name(self, tunnel: Tunnel) -> Str {
  match tunnel.source {
    :session(id) => @listed.sessions[id].name
    :forward(id) => @listed.forwards[id].text
  }
}

pub fn Network.line(self, tunnel: Tunnel) -> Int {
  match tunnel.source {
    :session(id) => @listed.sessions[id].line
    :forward(id) => @listed.forwards[id].line
  }
}

// The socket that a forward asks for, which is none for a -R forward whose session never opens.
pub fn Network.socket(self, id: ForwardId) -> Socket? {
  forward = @listed.forwards[id]
  match @opening.ends(@listed, forward.session) {
    some(ends) => forward.socket_on(ends.entrance(forward))
    none if forward.is_remote() => none
    none => forward.socket_on(@listed.sessions[forward.session].client)
  }
}

// The same, spelled as in "laptop:5432".
pub fn Network.listener_name(self, id: ForwardId) -> Text {
  socket = @socket(id) else return "?:{@listed.forwards[id].port}"
  @listed.socket_name(socket)
}

// A forward that doesn't get its port, and all those that have some part of what it wanted.
pub data Clash { loser: ForwardId, holders: List<ForwardId> }

pub fn Network.clashes(self) -> List<Clash> {
  @opening.rivals.map((loser, _) => {
    socket = @socket(loser) else panic("a duplicate is on a known machine")
    Clash { loser, holders: @opening.wanted.find_all(socket).map(holder => holder.forward) }
  })
}

// Where a tunnel's own connection arrives, if its session opens.
pub fn Network.dialed(self, tunnel: Tunnel) -> Socket? {
  if tunnel.outcome is none { none } else { @opening.dialed_by(@listed, tunnel.source) }
}

// Why a tunnel doesn't work.
pub table Fault | label: Str {
  never_opens   | "never opens"
  wrong_address | "wrong address"
  port_taken    | "port taken"
  loops         | "loops"
}

pub fn Network.fault(self, tunnel: Tunnel) -> Fault? {
  outcome = tunnel.outcome else return :never_opens
  if tunnel.source is :forward(id) {
    if @socket(id)?.other_owner() is not none { return :wrong_address }
    if @opening.rivals.has(id) { return :port_taken }
  }

  if outcome is :circles { :loops } else { none }
}

// The listener of a forward that's shown as working.
pub spec fn Network.working_listener(self, tunnel: Tunnel) -> Listener? {
  :forward(id) = tunnel.source else return none
  if @fault(tunnel) is none { @opening.request(@listed, id) } else { none }
}

// Whoever connects to a port that's shown as working comes out where it's said to lead, and nowhere
// else. In particular, the connection doesn't go round a loop.
pub proof fn a_working_port_is_true(network: Network, tunnel: Tunnel, outcome: Outcome) {
  require network.tunnels.has(tunnel), tunnel.source is :forward(_), network.fault(tunnel) is none
  claim tunnel.outcome != :circles
  claim network.working_listener(tunnel) is some(listener)
    and network.opening.leads_to(network.listed, listener.socket, outcome)
      == (tunnel.outcome == outcome)

  if network.working_listener(tunnel) is some(listener) and tunnel.outcome is some(shown) {
    listeners.finds_itself(network.opening.listeners, listener)
    opening.leads_on(network.opening, network.listed, listener.socket, shown)
    if network.opening.leads_to(network.listed, listener.socket, outcome) {
      opening.has_one_outcome(network.opening, network.listed, listener.socket, shown, outcome)
    }
  }
}

// Two forwards that want the same port are never both shown as working.
pub proof fn duplicates_never_both_work(network: Network, one: Tunnel, other: Tunnel) {
  require network.tunnels.has(one), network.tunnels.has(other), one.source != other.source
  claim if network.working_listener(one) is some(mine)
      and network.working_listener(other) is some(theirs) {
    not mine.socket.overlaps(theirs.socket)
  }
}

// A listener on another machine's address is marked so, and loses its port to nobody. No connection
// goes into it, and no tunnel is carried by it.
pub proof fn a_wrong_address_never_works(network: Network, tunnel: Tunnel, id: ForwardId) {
  require network.tunnels.has(tunnel), tunnel.source == :forward(id)
  require network.opening.request(network.listed, id) is some(listener)
    and listener.socket.is_on_anothers_address()
  claim network.fault(tunnel) == :wrong_address
  claim not network.opening.rivals.has(id)
  claim every dialed: Socket { holder(network.opening, dialed) != tunnel.source }
  claim every other in network.tunnels {
    not is_position(other.first, tunnel.source, sources_of(network.tunnels))
      and not is_position(other.second, tunnel.source, sources_of(network.tunnels))
  }
}

// A forward is only shown as broken for the reason that's given.
pub proof fn a_fault_is_real(network: Network, tunnel: Tunnel, id: ForwardId) {
  require network.tunnels.has(tunnel), tunnel.source == :forward(id)
  claim match network.opening.request(network.listed, id) {
    none => network.fault(tunnel) == :never_opens
    some(listener) => match network.fault(tunnel) {
      none => true
      some(:never_opens) => false
      some(:wrong_address) => listener.socket.is_on_anothers_address()
      some(:port_taken) =>
        network.opening.listeners.find(listener.socket) is some(rival) and rival.forward != id
      some(:loops) => network.opening.leads_to(network.listed, listener.socket, :circles)
    }
  }

  if network.opening.request(network.listed, id) is some(listener)
      and network.fault(tunnel) == :loops {
    listeners.finds_itself(network.opening.listeners, listener)
    opening.leads_on(network.opening, network.listed, listener.socket, :circles)
  }
}
