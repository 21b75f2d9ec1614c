// What would happen if one session closed.
import ./tunnels { Network, Tunnel }

pub table Effect | label: Str {
  closes         | "closes"
  drops          | "drops"
  dead_end       | "listens but leads nowhere"  // a forward that only loses a later part of its route
}

// The effect on each of a network's tunnels. With no session to close, there's none on any.
pub data Closing { session: Text?, effects: List<Effect?> }

pub fn nothing(network: Network) -> Closing {
  Closing { session: none, effects: List.filled_by(network.tunnels.size, _ => none) }
}

// Returns none if no session has this name.
pub fn close(network: Network, name: Str) -> Closing? {
  id = try network.listed.find_session(name)
  closed = network.tunnels.find_where(tunnel => tunnel.source == :session(id))
    else panic("every session has a tunnel")
  Closing { session: name, effects: effects_of(network.tunnels, closed) }
}

// Whether a tunnel is the one at `closed`, or is inside it at any depth for any part of its route.
spec fn depends_on(routes: [Tunnel], at: Int, closed: Int) -> Bool {
  decreases at

  tunnel = routes.get(at) else return false
  at == closed
    or (tunnel.first is some(first) and first < at and depends_on(routes, first, closed))
    or (tunnel.second is some(second) and second < at and depends_on(routes, second, closed))
}

fn effects_of(routes: [Tunnel], closed: Size) -> List<Effect?> {
  require every at, tunnel in routes {
    (if tunnel.first is some(first) { first < at })
      and (if tunnel.second is some(second) { second < at })
  }

  // Everything that depends on the closed session is marked, and nothing else is.
  claim result.size == routes.size
  claim every at, effect in result { (effect is not none) == depends_on(routes, at, closed) }

  // A port is only said to go on listening if its own session survives.
  claim every at, effect in result {
    if effect == :dead_end and routes[at].first is some(session) {
      not depends_on(routes, session, closed)
    }
  }

  var effects = List<Effect?>()
  for at, tunnel in routes {
    loses_first = tunnel.first is some(first) and effects[first] is not none
    loses_second = tunnel.second is some(second) and effects[second] is not none
    effects.push(effect_on(tunnel.source is :session(_), at == closed, loses_first, loses_second))
  }

  effects
}

table effect_on(
  is_session: Bool,
  is_closed: Bool,
  loses_first: Bool,
  loses_second: Bool,
) -> Effect? {
  _     | true | _    | _    => :closes
  _     | _    | true | _    => :drops
  true  | _    | _    | true => :drops
  false | _    | _    | true => :dead_end
  _     | _    | _    | _    => none
}
