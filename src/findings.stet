// What's wrong with a network: wrong addresses, duplicate listeners, loops, and what follows from
// them.
import graph { Graph }
import ./address { Socket }
import ./cycles
import ./inventory { ForwardId, SessionId }
import ./tunnels { Network }

pub data Finding { line: Int, message: Text }

// Returns the findings in the order of their lines.
pub fn find(network: Network) -> List<Finding> {
  claim every tunnel in network.tunnels {
    if network.fault(tunnel) == :wrong_address {
      any finding in result { finding.line == network.line(tunnel) }
    }
  }

  all = session_faults(network)
    + forward_loops(network)
    + wrong_addresses(network)
    + duplicates(network)
    + near_misses(network)
    + doubts(network)
  all.sorted_by(finding => finding.line)
}

fn session_faults(network: Network) -> List<Finding> {
  waits = Graph.of(network.opening.fates.items, (edges, fate) => {
    if fate is :waits_for(needed) { edges.add_all(needed.map(id => Int(id))) }
  })

  var found = List<Finding>(), in_loop = Set<Int>()
  for members in cycles.find(waits) {
    in_loop.extend(members)
    group = members.sorted().map(index => network.listed.sessions[index])
    others = group[1..].map(session => session.name).join(", ")
    way = if others.is_empty() { "" } else { " by way of {others}" }
    message = "session {group[0].name} depends on itself{way}, so it can't open"
    found.push(Finding { line: group[0].line, message })
  }

  for id: SessionId, session in network.listed.sessions {
    if in_loop.has(Int(id)) { continue }
    reason = match network.opening.fates[id] {
      :open(_) => continue
      :waits_for(needed) => "needs {network.listed.sessions[needed[0]].name}, which never opens"
      :dials_proxy => "dials a SOCKS proxy and not an SSH server, so it can't open"
      :dials_loop => "dials a loop of forwards, so it can't open"
    }

    found.push(Finding { line: session.line, message: "session {session.name} {reason}" })
  }

  found
}

fn forward_loops(network: Network) -> List<Finding> {
  network.loops.map(members => {
    first = members.find_min_by(id => id) else panic("a loop isn't empty")
    round = members[first..] + members[..first + 1]
    ports = round.map(id => network.listener_name(id)).join(" > ")
    forward = network.listed.forwards[members[first]]
    Finding { line: forward.line, message: "{forward.text} depends on itself: {ports}" }
  })
}

fn wrong_addresses(network: Network) -> List<Finding> {
  network.tunnels.filter_map(tunnel => {
    if network.fault(tunnel) != :wrong_address { return none }
    :forward(id) = tunnel.source else panic("only forwards listen")
    some(Socket { host, interface: :outside(ip, some(owner)), .. }) =
      network.socket(id) else panic("a wrong address has an owner")
    Finding {
      line: network.line(tunnel),
      message: "wrong address: {network.name(tunnel)} would listen on {network.listed.host_name(host)}, "
        + "but {ip} belongs to {network.listed.host_name(owner)}",
    }
  })
}

fn duplicates(network: Network) -> List<Finding> {
  network.clashes().map(clash => {
    forward = network.listed.forwards[clash.loser]
    rivals = clash.holders.map(id => "and so does {cite(network, id)}").join(", ")
    Finding {
      line: forward.line,
      message: "duplicate listener: {forward.text} wants {network.listener_name(clash.loser)}, {rivals}",
    }
  })
}

fn cite(network: Network, id: ForwardId) -> Text {
  forward = network.listed.forwards[id]
  "{forward.text} on line {forward.line}"
}

// Dialing a machine by name, for a port that it only forwards on loopback or on an address that its
// `host` line lacks, is an easy mistake.
fn near_misses(network: Network) -> List<Finding> {
  network.tunnels.filter_map(tunnel => {
    socket = try network.dialed(tunnel)
    listeners = network.opening.listeners
    if socket.interface.is_loopback() or listeners.find(socket) is not none { return none }
    missed = try listeners.find(Socket { ..socket, interface: :all })
    Finding {
      line: network.line(tunnel),
      message: "{network.name(tunnel)} dials {network.listed.socket_name(socket)}, "
        + "but misses {cite(network, missed.forward)}, which doesn't listen on that address",
    }
  })
}

// A name stands for several addresses, and the list can't say which of their listeners it reaches.
fn doubts(network: Network) -> List<Finding> {
  network.tunnels.filter_map(tunnel => {
    socket = try network.dialed(tunnel)
    reached = network.opening.listeners.find_all(socket).map(listener => listener.forward)
    shown = try reached.first()
    other = try reached.first_where(
      id => not network.listed.forwards[id].does_same_as(network.listed.forwards[shown])
    )
    Finding {
      line: network.line(tunnel),
      message: "{network.name(tunnel)} dials {network.listed.socket_name(socket)}, "
        + "which is shown as {cite(network, shown)}, but could be {cite(network, other)}",
    }
  })
}
