// Takes a list to its network and its view, for other tests.
import ./address { HostId }
import ./closing { Closing }
import ./findings
import ./parser
import ./picture
import ./routing { Tunnel }
import ./tunnels { Network }
import ./view { View }

pub fn network_of(list: Str) -> Network { tunnels.resolve(parser.parse(list)) }

// All that a View borrows.
pub data Traced { network: Network, chosen: Closing, only_to: HostId? }

// `closed` and `to` are as for --close and --to.
pub fn Traced.new(list: Str, closed: Str? = none, to: Str? = none) -> Traced {
  Traced.of(network_of(list), closed, to)
}

pub fn Traced.of(take network: Network, closed: Str? = none, to: Str? = none) -> Traced {
  chosen = if closed is some(name) {
    closing.close(network, name) else panic("a test's session")
  } else {
    closing.nothing(network)
  }

  only_to = to.map(name => network.listed.find_host(name) else panic("a test's host"))
  Traced { network, chosen, only_to }
}

pub fn Traced.shown(self) -> View {
  host = @only_to else return view.whole(@network, @chosen)
  view.leading_to(@network, @chosen, host)
}

pub fn Traced.drawn(self) -> Text { picture.draw(@shown(), findings.find(@network)) }

// How many times the route of `inner` runs the length of `outer`. It runs its own length once.
pub fn times_inside(routes: [Tunnel], inner: Int, outer: Int) -> Int {
  if inner == outer { return 1 }
  routes[inner].carriers().sum(carrier => times_inside(routes, carrier, outer))
}
