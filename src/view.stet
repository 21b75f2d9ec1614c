// The part of a network that the tables and the picture show.
import ./address { HostId }
import ./closing { Closing, Effect }
import ./tunnels { Network, Tunnel }

pub type View {
  pub readonly network: read Network,
  pub readonly closing: read Closing,  // for the whole network
  pub readonly only_to: HostId?,
  pub readonly tunnels: List<Tunnel>,  // those shown, with their carriers' positions in this list
  places: List<Size>,                  // each one's position in the network
}

pub fn whole(network: Network, closing: Closing) -> View {
  places = List.filled_by(network.tunnels.size, at => Size(at))
  View { network, closing, only_to: none, tunnels: network.tunnels, places }
}

// The forwards that finally come out on this machine, and all that they travel through.
pub fn leading_to(network: Network, closing: Closing, host: HostId) -> View {
  require network.has_carriers_first()

  is_shown = needed_for(network.tunnels, host)
  var tunnels = List<Tunnel>(), places = List<Size>(), moved_to = Map<Size, Size>()
  for place, tunnel in network.tunnels {
    if not is_shown[place] { continue }
    moved_to[place] = places.size
    places.push(place)
    tunnels.push(Tunnel {
      ..tunnel,
      first: tunnel.first.map(carrier => moved_to[carrier]),
      second: tunnel.second.map(carrier => moved_to[carrier]),
    })
  }

  View { network, closing, only_to: host, tunnels, places }
}

fn is_port_to(tunnel: Tunnel, host: HostId) -> Bool {
  tunnel.source is :forward(_) and tunnel.outcome is some(:reaches(socket)) and socket.host == host
}

// Carriers come first, so one pass from the end finds them at any depth.
fn needed_for(routes: [Tunnel], host: HostId) -> List<Bool> {
  var is_needed = routes.map(tunnel => is_port_to(tunnel, host))
  for at, tunnel in reverse routes {
    if not is_needed[at] { continue }
    if tunnel.first is some(first) { is_needed[first] = true }
    if tunnel.second is some(second) { is_needed[second] = true }
  }

  is_needed
}

// What closing does to the tunnel that's shown at this position.
pub fn View.effect(self, at: Int) -> Effect? { @closing.effects[@places[at]] }

pub fn View.has_effect(self, effect: Effect) -> Bool {
  @places.any(place => @closing.effects[place] == effect)
}
