// What a user can rely on when a port is shown as working, or as broken.
part of tunnels

// The listener of a forward that's shown as working.
pub spec fn Network.working_listener(self, tunnel: Tunnel) -> Listener? {
  :forward(id) = tunnel.source else return none
  if @fault(tunnel) is none { @opening.request(@listed, id) } else { none }
}

// Whoever connects to a port that's shown as working comes out where it's said to lead, and nowhere
// else. In particular, the connection doesn't go round a loop.
pub proof fn a_working_port_is_true(network: Network, tunnel: Tunnel, outcome: Outcome) {
  require network.tunnels.has(tunnel), tunnel.source is :forward(_), network.fault(tunnel) is none
  claim tunnel.outcome != :circles
  claim network.working_listener(tunnel) is some(listener)
    and network.opening.leads_to(network.listed, listener.socket, outcome)
      == (tunnel.outcome == outcome)

  if network.working_listener(tunnel) is some(listener) and tunnel.outcome is some(shown) {
    listeners.finds_itself(network.opening.listeners, listener)
    opening.leads_on(network.opening, network.listed, listener.socket, shown)
    if network.opening.leads_to(network.listed, listener.socket, outcome) {
      opening.has_one_outcome(network.opening, network.listed, listener.socket, shown, outcome)
    }
  }
}

// Two forwards that want the same port are never both shown as working.
pub proof fn duplicates_never_both_work(network: Network, one: Tunnel, other: Tunnel) {
  require network.tunnels.has(one), network.tunnels.has(other), one.source != other.source
  claim if network.working_listener(one) is some(mine)
      and network.working_listener(other) is some(theirs) {
    not mine.socket.overlaps(theirs.socket)
  }
}

// A listener on another machine's address is marked so, and loses its port to nobody. No connection
// goes into it, and no tunnel is carried by it.
pub proof fn a_wrong_address_never_works(network: Network, tunnel: Tunnel, id: ForwardId) {
  require network.tunnels.has(tunnel), tunnel.source == :forward(id)
  require network.opening.request(network.listed, id) is some(listener)
    and listener.socket.is_on_anothers_address()
  claim network.fault(tunnel) == :wrong_address
  claim not network.opening.rivals.has(id)
  claim every dialed: Socket { holder(network.opening, dialed) != tunnel.source }
  claim every other in network.tunnels {
    not is_position(other.first, tunnel.source, sources_of(network.tunnels))
      and not is_position(other.second, tunnel.source, sources_of(network.tunnels))
  }
}

// A forward is only shown as broken for the reason that's given.
pub proof fn a_fault_is_real(network: Network, tunnel: Tunnel, id: ForwardId) {
  require network.tunnels.has(tunnel), tunnel.source == :forward(id)
  claim match network.opening.request(network.listed, id) {
    none => network.fault(tunnel) == :never_opens
    some(listener) => match network.fault(tunnel) {
      none => true
      some(:never_opens) => false
      some(:wrong_address) => listener.socket.is_on_anothers_address()
      some(:port_taken) =>
        network.opening.listeners.find(listener.socket) is some(rival) and rival.forward != id
      some(:loops) => network.opening.leads_to(network.listed, listener.socket, :circles)
    }
  }

  if network.opening.request(network.listed, id) is some(listener)
      and network.fault(tunnel) == :loops {
    listeners.finds_itself(network.opening.listeners, listener)
    opening.leads_on(network.opening, network.listed, listener.socket, :circles)
  }
}
