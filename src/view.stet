// The part of a network that the tables and the picture show.
import ./address { HostId, Socket }
import ./closing { Closing, Effect, is_marked }
import ./routing { Tunnel }
import ./tunnels { Network }

pub type View {
  pub readonly network: read Network,
  pub readonly closing: read Closing,  // for the whole network
  pub readonly only_to: HostId?,
  pub readonly tunnels: List<Tunnel>,  // those shown, with their carriers' positions in this list
  places: List<Size>,                  // each one's position in the network
}
  // What's shown keeps its order, its destination and its whole route.
  claim @tunnels.size == @places.size
  claim every later in 0..@places.size {
    every earlier in 0..later { @places[earlier] < @places[later] }
  }
  claim every at, tunnel in @tunnels {
    @network.tunnels.get(@places[at]) is some(original) and is_same(tunnel, original, @places)
  }

  // Nothing that closing would affect is left out.
  claim every place in 0..@network.tunnels.size {
    if is_marked(@closing.effects, place) { @places.has(place) }
  }

// Whether a tunnel is the network's own, with the same carriers.
spec fn is_same(shown: Tunnel, original: Tunnel, places: [Size]) -> Bool {
  Tunnel { ..shown, first: original.first, second: original.second } == original
    and is_same_carrier(shown.first, original.first, places)
    and is_same_carrier(shown.second, original.second, places)
}

spec fn is_same_carrier(shown: Size?, original: Size?, places: [Size]) -> Bool {
  at = shown else return original is none
  places.get(at) is some(place) and original == place
}

spec fn comes_out_on(tunnel: Tunnel, host: HostId) -> Bool {
  match (tunnel.source, tunnel.outcome) {
    (:forward(_), some(:reaches(socket))) => socket.host == host
    else => false
  }
}

spec fn is_inside(tunnel: Tunnel, place: Int) -> Bool {
  (tunnel.first is some(first) and first == place)
    or (tunnel.second is some(second) and second == place)
}

pub fn whole(network: Network, closing: Closing) -> View {
  claim result.tunnels == network.tunnels

  places = List.filled_by(network.tunnels.size, at => Size(at))
  View { network, closing, only_to: none, tunnels: network.tunnels, places }
}

// The forwards that finally come out on this machine, whatever closing marks, and all that those
// travel through.
pub fn leading_to(network: Network, closing: Closing, host: HostId) -> View {
  require network.has_carriers_first()

  claim identical(result.network, network), identical(result.closing, closing)
  claim every port in network.tunnels {
    if comes_out_on(port, host) {
      any shown in result.tunnels {
        shown.source == port.source and shown.outcome == port.outcome
      }
    }
  }

  // A tunnel is shown just if it's such a forward, is marked, or carries a later one that's shown.
  claim every place, tunnel in network.tunnels {
    result.places.has(place)
      == (comes_out_on(tunnel, host)
        or is_marked(closing.effects, place)
        or any later in result.places {
          later > place and is_inside(network.tunnels[later], place)
        })
  }

  is_shown = needed_for(network, closing, host)
  var tunnels = List<Tunnel>(), places = List<Size>(), moved_to = Map<Size, Size>()
  for place, tunnel in network.tunnels {
    invariant tunnels.size == places.size
    invariant every kept in places { kept < place and is_shown[kept] }
    invariant every done in 0..place {
      if is_shown[done] { moved_to.get(done) is some(at) and places.get(at) == done }
    }

    invariant every done, at in moved_to { places.get(at) == done }
    invariant every at, shown in tunnels { is_same(shown, network.tunnels[places[at]], places) }

    if not is_shown[place] { continue }
    moved_to[place] = places.size
    places.push(place)
    tunnels.push(Tunnel {
      ..tunnel,
      first: tunnel.first.map(carrier => moved_to[carrier]),
      second: tunnel.second.map(carrier => moved_to[carrier]),
    })
  }

  prove every place in 0..network.tunnels.size { places.has(place) == is_shown[place] }
  View { network, closing, only_to: host, tunnels, places }
}

fn is_port_to(tunnel: Tunnel, host: HostId) -> Bool {
  tunnel.source is :forward(_) and tunnel.outcome is some(:reaches(socket)) and socket.host == host
}

// Whether what's kept is just the ports, what closing marks, and the carriers of the tunnels that
// are kept from `start` on.
spec fn has_needed(
  routes: [Tunnel],
  closing: Closing,
  host: HostId,
  start: Int,
  kept: [Bool],
) -> Bool {
  kept.size == routes.size and every place, tunnel in routes {
    kept[place]
      == (comes_out_on(tunnel, host)
        or is_marked(closing.effects, place)
        or any later, rider in routes {
          later >= start and later > place and kept[later] and is_inside(rider, place)
        })
  }
}

// Carriers come first, so one pass from the end finds them at any depth.
fn needed_for(network: Network, closing: Closing, host: HostId) -> List<Bool> {
  proved require network.has_carriers_first()
  claim has_needed(network.tunnels, closing, host, 0, result)

  routes = network.tunnels
  var is_needed = List.filled_by(
    routes.size,
    at => is_port_to(routes[at], host) or closing.effects[at] is not none,
  )
  for at, tunnel in reverse routes {
    invariant has_needed(routes, closing, host, at, is_needed)

    if not is_needed[at] { continue }
    if tunnel.first is some(first) { is_needed[first] = true }
    if tunnel.second is some(second) { is_needed[second] = true }
  }

  is_needed
}

// No working port is hidden if a connection to it would come out on the machine, and it's shown
// leading just there.
pub proof fn no_way_in_is_hidden(network: Network, closing: Closing, port: Tunnel, end: Socket) {
  require network.has_carriers_first(), network.tunnels.has(port)
  require network.working_listener(port) is some(listener)
    and network.opening.leads_to(network.listed, listener.socket, :reaches(end))
  claim if leading_to(network, closing, end.host) returns view {
    any shown in view.tunnels {
      shown.source == port.source and shown.outcome == :reaches(end)
    }
  }

  tunnels.a_working_port_is_true(network, port, :reaches(end))
}

// What closing does to the tunnel that's shown at this position.
pub fn View.effect(self, at: Int) -> Effect? { @closing.effects[@places[at]] }

pub fn View.has_effect(self, effect: Effect) -> Bool {
  @places.any(place => @closing.effects[place] == effect)
}
