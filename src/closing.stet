// What would happen if one session closed.
import ./tunnels { Network, Tunnel }

pub table Effect | label: Str {
  closes         | "closes"
  drops          | "drops"
  dead_end       | "listens but leads nowhere"  // a forward that only loses a later part of its route
}

// The effect on each of a network's tunnels. With no session to close, there's none on any.
pub data Closing { session: Text?, effects: List<Effect?> }

pub fn nothing(network: Network) -> Closing {
  Closing { session: none, effects: List.filled_by(network.tunnels.size, _ => none) }
}

// Returns none if no session has this name.
pub fn close(network: Network, name: Str) -> Closing? {
  claim (result is none) == every session in network.listed.sessions { session.name != name }
  claim if result is some(closing) {
    any closed, tunnel in network.tunnels {
      tunnel.source is :session(id)
        and network.listed.sessions.get(Int(id)) is some(session)
        and session.name == name
        and marks_what_drops(network, closed, closing.effects)
    }
  }

  id = try network.listed.find_session(name)
  closed = network.tunnels.find_where(tunnel => tunnel.source == :session(id))
    else panic("every session has a tunnel")
  Closing { session: name, effects: effects_of(network, closed) }
}

// Whether there's anything to drop: an open session, or a forward that has its port.
spec fn is_up(network: Network, tunnel: Tunnel) -> Bool {
  tunnel.outcome is not none
    and not (tunnel.source is :forward(id) and network.opening.rivals.has(id))
    and not (tunnel.source is :forward(id)
      and network.opening.request(network.listed, id) is some(listener)
      and listener.socket.is_on_anothers_address())
}

// Whether a tunnel is the one at `closed`, or is up and is inside it at any depth for any part of
// its route.
spec fn is_cut(network: Network, at: Int, closed: Int) -> Bool {
  decreases at

  tunnel = network.tunnels.get(at) else return false
  if at == closed { return true }
  is_up(network, tunnel)
    and ((tunnel.first is some(first) and first < at and is_cut(network, first, closed))
      or (tunnel.second is some(second) and second < at and is_cut(network, second, closed)))
}

spec fn is_right(network: Network, at: Int, closed: Int, effect: Effect?) -> Bool {
  tunnel = network.tunnels.get(at) else return false
  keeps_its_port = tunnel.source is :forward(_)
    and not (tunnel.first is some(session) and is_cut(network, session, closed))
  match effect {
    none => not is_cut(network, at, closed)
    some(:closes) => at == closed
    some(:drops) => at != closed and is_cut(network, at, closed) and not keeps_its_port
    some(:dead_end) => at != closed and is_cut(network, at, closed) and keeps_its_port
  }
}

// All that's cut is marked, and nothing else is. A port is said to go on listening if its own
// session survives, and to drop if it doesn't.
spec fn marks_what_drops(network: Network, closed: Int, effects: [Effect?]) -> Bool {
  effects.size == network.tunnels.size
    and every at, effect in effects { is_right(network, at, closed, effect) }
}

fn effects_of(network: Network, closed: Size) -> List<Effect?> {
  require every at, tunnel in network.tunnels {
    (if tunnel.first is some(first) { first < at })
      and (if tunnel.second is some(second) { second < at })
  }

  claim marks_what_drops(network, closed, result)

  // Nobody is told that they'd lose what they never had.
  claim every at, effect in result {
    if effect is some(:drops | :dead_end) { is_up(network, network.tunnels[at]) }
  }

  var effects = List<Effect?>()
  for at, tunnel in network.tunnels {
    can_drop = network.fault(tunnel) is none | some(:loops)  // A loop still holds its ports.
    loses_first = can_drop and tunnel.first is some(first) and effects[first] is not none
    loses_second = can_drop and tunnel.second is some(second) and effects[second] is not none
    effects.push(effect_on(tunnel.source is :session(_), at == closed, loses_first, loses_second))
  }

  effects
}

table effect_on(
  is_session: Bool,
  is_closed: Bool,
  loses_first: Bool,
  loses_second: Bool,
) -> Effect? {
  _     | true | _    | _    => :closes
  _     | _    | true | _    => :drops
  true  | _    | _    | true => :drops
  false | _    | _    | true => :dead_end
  _     | _    | _    | _    => none
}
