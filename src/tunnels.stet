// The resolved network, and the questions that the tables and the picture ask of it.
part theorems

import ./address { Socket }
import ./inventory { ForwardId, Inventory, Source }
import ./listeners { Listener }
import ./opening { Opening, Outcome }
import ./routing { Tunnel, holder, is_listed, is_position, is_routed, sources_of }

pub type Network {
  pub readonly listed: Inventory,
  pub readonly opening: Opening,
  pub readonly tunnels: List<Tunnel>,         // each after those that carry it
  pub readonly loops: List<List<ForwardId>>,  // in each, a forward dials the next one's listener
}
  claim @opening.is_settled(@listed)
  claim @opening.has_right_listeners(@listed)
  claim every tunnel in @tunnels {
    is_routed(@listed, @opening, @loops, tunnel, sources_of(@tunnels))
  }

  // Nothing that was listed is left out.
  claim every source: Source {
    if is_listed(@listed, source) {
      any tunnel in @tunnels { tunnel.source == source }
    }
  }

pub fn resolve(take listed: Inventory) -> Network {
  claim result.listed == old listed

  opened = opening.open_all(listed)
  loops = routing.find_loops(listed, opened)
  tunnels = routing.sort_carriers_first(routing.route_all(listed, opened, loops))
  Network { tunnels, listed, opening: opened, loops }
}

pub fn Network.has_carriers_first(self) -> Bool {
  every at, tunnel in @tunnels {
    not (tunnel.first is some(first) and first >= at)
      and not (tunnel.second is some(second) and second >= at)
  }
}

// A session's name, or a forward's rule.
pub fn Network.name(self, tunnel: Tunnel) -> Str {
  match tunnel.source {
    :session(id) => @listed.sessions[id].name
    :forward(id) => @listed.forwards[id].text
  }
}

pub fn Network.line(self, tunnel: Tunnel) -> Int {
  match tunnel.source {
    :session(id) => @listed.sessions[id].line
    :forward(id) => @listed.forwards[id].line
  }
}

// The socket that a forward asks for, which is none for a -R forward whose session never opens.
pub fn Network.socket(self, id: ForwardId) -> Socket? {
  forward = @listed.forwards[id]
  match @opening.ends(@listed, forward.session) {
    some(ends) => forward.socket_on(ends.entrance(forward))
    none if forward.is_remote() => none
    none => forward.socket_on(@listed.sessions[forward.session].client)
  }
}

// The same, spelled as in "laptop:5432".
pub fn Network.listener_name(self, id: ForwardId) -> Text {
  socket = @socket(id) else return "?:{@listed.forwards[id].port}"
  @listed.socket_name(socket)
}

// A forward that doesn't get its port, and all those that have some part of what it wanted.
pub data Clash { loser: ForwardId, holders: List<ForwardId> }

pub fn Network.clashes(self) -> List<Clash> {
  @opening.rivals.map((loser, _) => {
    socket = @socket(loser) else panic("a duplicate is on a known machine")
    Clash { loser, holders: @opening.wanted.find_all(socket).map(holder => holder.forward) }
  })
}

// Where a tunnel's own connection arrives, if its session opens.
pub fn Network.dialed(self, tunnel: Tunnel) -> Socket? {
  if tunnel.outcome is none { none } else { @opening.dialed_by(@listed, tunnel.source) }
}

// Why a tunnel doesn't work.
pub table Fault | label: Str {
  never_opens   | "never opens"
  wrong_address | "wrong address"
  port_taken    | "port taken"
  loops         | "loops"
}

pub fn Network.fault(self, tunnel: Tunnel) -> Fault? {
  outcome = tunnel.outcome else return :never_opens
  if tunnel.source is :forward(id) {
    if @socket(id)?.other_owner() is not none { return :wrong_address }
    if @opening.rivals.has(id) { return :port_taken }
  }

  if outcome is :circles { :loops } else { none }
}
