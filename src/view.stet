// The part of a network that the tables and the picture show.
import ./closing { Closing, Effect }
import ./tunnels { Network, Tunnel }

pub type View {
  pub readonly network: read Network,
  pub readonly closing: read Closing,  // for the whole network
  pub readonly tunnels: List<Tunnel>,  // those shown, with their carriers' positions in this list
  places: List<Size>,                  // each one's position in the network
}

pub fn whole(network: Network, closing: Closing) -> View {
  places = List.filled_by(network.tunnels.size, at => Size(at))
  View { network, closing, tunnels: network.tunnels, places }
}

// What closing does to the tunnel that's shown at this position.
pub fn View.effect(self, at: Int) -> Effect? { @closing.effects[@places[at]] }

pub fn View.has_effect(self, effect: Effect) -> Bool {
  @places.any(place => @closing.effects[place] == effect)
}
