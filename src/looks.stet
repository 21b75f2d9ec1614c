// What each pipe says, and its colors.
import addr
import ./address { HostId }
import ./closing { Closing }
import ./routing { Tunnel }
import ./svg { Paint }
import ./tunnels { Network }
import ./view { View }

pub data Look {
  paint: Paint,
  is_session: Bool,
  is_broken: Bool,
  start: Text,  // the listening port, and empty for a session
  along: Text,
  end: Text,
}

// `hosts` is in the order of the columns, so that neighbors differ.
pub fn host_paint(hosts: [HostId?], host: HostId?, chosen: Closing) -> Paint {
  if host is none or chosen.session is not none { return svg.gray }
  column = hosts.find(host) else panic("every host that's drawn has a column")
  svg.host_paints[column % svg.host_paints.size]
}

pub fn of_all(shown: View, hosts: [HostId?]) -> List<Look> {
  network = shown.network
  depths = session_depths(shown.tunnels)
  List.filled_by(shown.tunnels.size, at => {
    tunnel = shown.tunnels[at]
    fault = network.fault(tunnel)
    effect = shown.effect(at)
    is_session = tunnel.source is :session(_)

    // Red is for what would drop if a session is closing, and otherwise for what's broken.
    is_red = if shown.closing.session is none {
      fault is not none
    } else {
      effect is some(:closes | :drops)
    }

    paint = if is_session {
      shades = if is_red { svg.session_reds } else { svg.session_grays }
      shades[depths[at] % shades.size]
    } else if is_red {
      svg.red
    } else if effect == :dead_end {
      svg.orange
    } else {
      host_paint(hosts, destination(tunnel), shown.closing)
    }

    var along = copy network.name(tunnel)
    if fault is some(found) { along += " · {found.label}" }
    if effect is some(found) { along += " · {found.label}" }

    Look {
      paint,
      is_session,
      is_broken: fault is not none,
      start: start_label(network, tunnel),
      along,
      end: end_label(shown, tunnel),
    }
  })
}

// How many sessions are around each tunnel where it's deepest.
fn session_depths(routes: [Tunnel]) -> List<Int> {
  var depths = List<Int>()
  for tunnel in routes {
    around =
      tunnel.carriers().map(at => depths[at] + if routes[at].source is :session(_) { 1 } else { 0 })
    depths.push(around.max() else 0)
  }

  depths
}

fn destination(tunnel: Tunnel) -> HostId? {
  match try tunnel.outcome {
    :reaches(socket) => socket.host
    :proxy(host) => host
    :circles => none
  }
}

fn start_label(network: Network, tunnel: Tunnel) -> Text {
  :forward(id) = tunnel.source else return ""
  forward = network.listed.forwards[id]
  if forward.interface == :all { return "*:{forward.port}" }
  ip = forward.interface.ip() else return ":{forward.port}"
  addr.join_host_port("{ip}", u16(forward.port))
}

fn end_label(shown: View, tunnel: Tunnel) -> Text {
  match tunnel.outcome {
    some(:reaches(socket)) if tunnel.source is :session(_) => "sshd :{socket.port}"
    some(:reaches(socket)) => shown.network.listed.host_and_port(socket)
    some(:proxy(_)) => "SOCKS: anywhere"
    some(:circles) => "loop to {loop_entrance(shown, tunnel)}"
    none => "nowhere"
  }
}

// The listener that's dialed where the pipe ends.
fn loop_entrance(shown: View, tunnel: Tunnel) -> Text {
  var last = copy tunnel
  while last.second is some(next) { last = shown.tunnels[next] }
  entrance = shown.network.dialed(last) else panic("a forward in a loop dials one")
  shown.network.listed.socket_name(entrance)
}
