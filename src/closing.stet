// What would happen if one session closed.
import ./inventory { SessionId }
import ./routing { Tunnel }
import ./tunnels { Network }

pub table Effect | label: Str {
  closes         | "closes"
  drops          | "drops"
  dead_end       | "listens but leads nowhere"  // a forward that only loses a later part of its route
}

// The effect on each of a network's tunnels. With no session to close, there's none on any.
pub data Closing { session: Text?, effects: List<Effect?> }

pub fn nothing(network: Network) -> Closing {
  Closing { session: none, effects: List.filled_by(network.tunnels.size, _ => none) }
}

// Returns none if no session has this name.
pub fn close(network: Network, name: Str) -> Closing? {
  claim (result is none) == every session in network.listed.sessions { session.name != name }
  claim if result is some(closing) {
    any closed, tunnel in network.tunnels {
      tunnel.source is :session(id)
        and network.listed.sessions.get(Int(id)) is some(session)
        and session.name == name
        and marks_what_drops(network, closed, closing.effects)
    }
  }

  // No session is left up while another of its command goes down.
  claim if result is some(closing) {
    every at, tunnel in network.tunnels {
      every place, other in network.tunnels {
        if share_command(network, tunnel, other) and is_marked(closing.effects, place) {
          tunnel.outcome is none or closing.effects[at] is some(:closes | :drops)
        }
      }
    }
  }

  id = try network.listed.find_session(name)
  closed = network.tunnels.find_where(tunnel => tunnel.source == :session(id))
    else panic("every session has a tunnel")
  Closing { session: name, effects: effects_of(network, closed) }
}

// Whether there's anything to drop: an open session, or a forward that has its port.
spec fn is_up(network: Network, tunnel: Tunnel) -> Bool {
  tunnel.outcome is not none
    and not (tunnel.source is :forward(id) and network.opening.rivals.has(id))
    and not (tunnel.source is :forward(id)
      and network.opening.request(network.listed, id) is some(listener)
      and listener.socket.is_on_anothers_address())
}

// Whether two tunnels are sessions of one ssh command.
spec fn share_command(network: Network, one: Tunnel, other: Tunnel) -> Bool {
  one.source is :session(my_id)
    and other.source is :session(their_id)
    and network.listed.sessions.get(Int(my_id)) is some(mine)
    and network.listed.sessions.get(Int(their_id)) is some(theirs)
    and mine.command == theirs.command
}

pub spec fn is_marked(effects: [Effect?], position: Int?) -> Bool {
  position is some(at) and effects.get(at) is some(effect) and effect is not none
}

// Whether the closed tunnel is marked, and so is all that's up and either is inside a marked tunnel
// for any part of its route, or has the same command as one.
spec fn marks_enough(network: Network, closed: Int, effects: [Effect?]) -> Bool {
  every at, tunnel in network.tunnels {
    loses_carrier = is_marked(effects, tunnel.first) or is_marked(effects, tunnel.second)
    loses_command = any place, other in network.tunnels {
      is_marked(effects, place) and share_command(network, tunnel, other)
    }

    if at == closed or (is_up(network, tunnel) and (loses_carrier or loses_command)) {
      is_marked(effects, at)
    }
  }
}

// Whether there's no way to mark enough without each of these marks.
spec fn marks_no_more(network: Network, closed: Int, effects: [Effect?]) -> Bool {
  every others: List<Effect?> {
    if marks_enough(network, closed, others) {
      every at, effect in effects { effect is none or is_marked(others, at) }
    }
  }
}

// A port is said to go on listening if its own session survives, and to drop if it doesn't.
spec fn has_right_label(network: Network, at: Int, closed: Int, effects: [Effect?]) -> Bool {
  tunnel = network.tunnels.get(at) else return false
  keeps_its_port = tunnel.source is :forward(_) and not is_marked(effects, tunnel.first)
  effect = effects.get(at) else return false
  match effect {
    none => true
    some(:closes) => at == closed
    some(:drops) => at != closed and not keeps_its_port
    some(:dead_end) => at != closed and keeps_its_port
  }
}

// All that's cut is marked, and nothing else is.
spec fn marks_what_drops(network: Network, closed: Int, effects: [Effect?]) -> Bool {
  effects.size == network.tunnels.size
    and marks_enough(network, closed, effects)
    and marks_no_more(network, closed, effects)
    and every at in 0..effects.size { has_right_label(network, at, closed, effects) }
}

fn effects_of(network: Network, closed: Size) -> List<Effect?> {
  require network.has_carriers_first()

  claim marks_what_drops(network, closed, result)

  // Nobody is told that they'd lose what they never had.
  claim every at, effect in result {
    if effect is some(:drops | :dead_end) { is_up(network, network.tunnels[at]) }
  }

  // A jump comes before the session that takes it down, so one pass isn't always enough.
  var ended = Set<SessionId>()
  loop {
    invariant every others: List<Effect?> {
      if marks_enough(network, closed, others) { marks_commands(network, ended, others) }
    }

    effects = effects_given(network, closed, ended)
    losers = commands_hit(network, effects)
    if ended.has_all(losers) { return effects }
    ended.add_all(losers)
  }
}

spec fn belongs_to(network: Network, tunnel: Tunnel, commands: Set<SessionId>) -> Bool {
  tunnel.source is :session(id)
    and network.listed.sessions.get(Int(id)) is some(session)
    and commands.has(session.command)
}

spec fn marks_commands(network: Network, commands: Set<SessionId>, effects: [Effect?]) -> Bool {
  every at, tunnel in network.tunnels {
    if is_up(network, tunnel) and belongs_to(network, tunnel, commands) { is_marked(effects, at) }
  }
}

// `ended` has the commands that are known to lose a session, and so all their others.
fn effects_given(network: Network, closed: Size, ended: Set<SessionId>) -> List<Effect?> {
  proved require network.has_carriers_first()
  claim result.size == network.tunnels.size
  claim every at, tunnel in network.tunnels {
    loses_carrier = is_marked(result, tunnel.first) or is_marked(result, tunnel.second)
    is_marked(result, at)
      == (at == closed
        or (is_up(network, tunnel) and (loses_carrier or belongs_to(network, tunnel, ended))))
  }

  claim every at in 0..result.size { has_right_label(network, at, closed, result) }
  claim every others: List<Effect?> {
    if marks_enough(network, closed, others) and marks_commands(network, ended, others) {
      every at, effect in result { effect is none or is_marked(others, at) }
    }
  }

  var effects = List<Effect?>()
  for at, tunnel in network.tunnels {
    can_drop = network.fault(tunnel) is none | some(:loops)  // A loop still holds its ports.
    loses_command = command_of(network, tunnel) is some(command) and ended.has(command)
    loses_first = tunnel.first is some(first) and effects[first] is not none
    loses_second = tunnel.second is some(second) and effects[second] is not none
    effects.push(
      effect_on(
        tunnel.source is :session(_),
        at == closed,
        can_drop and (loses_first or loses_command),
        can_drop and loses_second,
      )
    )
  }

  effects
}

fn commands_hit(network: Network, effects: [Effect?]) -> Set<SessionId> {
  claim every command: SessionId {
    result.has(command) == any at, tunnel in network.tunnels {
      is_marked(effects, at) and command_of(network, tunnel) == command
    }
  }

  var commands = Set<SessionId>()
  for at, tunnel in network.tunnels {
    if effects[at] is not none and command_of(network, tunnel) is some(command) {
      commands.add(command)
    }
  }

  commands
}

fn command_of(network: Network, tunnel: Tunnel) -> SessionId? {
  if tunnel.source is :session(id) { network.listed.sessions[id].command } else { none }
}

table effect_on(
  is_session: Bool,
  is_closed: Bool,
  loses_start: Bool,  // its first carrier, or its command
  loses_second: Bool,
) -> Effect? {
  _     | true | _    | _    => :closes
  _     | _    | true | _    => :drops
  true  | _    | _    | true => :drops
  false | _    | _    | true => :dead_end
  _     | _    | _    | _    => none
}
