// Puts the hosts in order from left to right, so that pipes seldom have to turn back.
import graph { Graph }
import ./address { HostId }
import ./routing { Tunnel }

pub table Heading | sign: Int {
  left            | -1
  right           | 1
}

pub fn Heading.reversed(self) -> Heading {
  if self == :left { :right } else { :left }
}

// Tunnels that carry one another, each with the heading that would keep all of them straight.
pub type Family = List<(Size, Heading)>

pub fn families(routes: [Tunnel]) -> List<Family> {
  var relatives = List.filled(routes.size, List<(Size, Bool)>())
  for at, tunnel in routes {
    for carrier in tunnel.carriers() {
      is_opposed = tunnel.is_backward and carrier == tunnel.first
      relatives[at].push((carrier, is_opposed))
      relatives[carrier].push((at, is_opposed))
    }
  }

  var found = List<Family>(), is_seen = List.filled(routes.size, false)
  for root in 0..routes.size {
    if is_seen[root] { continue }
    is_seen[root] = true
    var family: Family = [(root, :right)], next = 0
    while next < family.size {
      (at, heading) = copy family[next]
      next += 1
      for (relative, is_opposed) in relatives[at] {
        if is_seen[relative] { continue }
        is_seen[relative] = true
        family.push((relative, if is_opposed { heading.reversed() } else { heading }))
      }
    }

    found.push(family)
  }

  found
}

// For each host, the hosts that have to be to its right.
type Order { later: List<List<Int>> }

fn Order.has_before(self, left: Int, right: Int) -> Bool {
  graph.reachable([left], host => @later[host]).has(right)
}

// Adds the pairs that don't contradict what's there already, and returns how many did.
fn Order.add(edit self, pairs: [(Int, Int)]) -> Int {
  var refused = 0
  for (left, right) in pairs {
    if @later[left].has(right) { continue }
    if @has_before(right, left) { refused += 1 } else { @later[left].push(right) }
  }

  refused
}

// Returns the hosts that any tunnel touches, from left to right.
pub fn order_hosts(host_count: Size, routes: [Tunnel]) -> List<HostId> {
  var order = Order { later: List.filled(host_count, List<Int>()) }
  for family in families(routes) {
    pairs = family.filter_map(((at, heading)) => {
      (from, to) = (Int(try routes[at].hop.from), Int(try routes[at].hop.to))
      if from == to { none } else if heading == :right { (from, to) } else { (to, from) }
    })

    // A family is just as straight in a mirror, where it may fit better with the earlier ones.
    var mirrored = copy order
    if mirrored.add(pairs.map(((left, right)) => (right, left))) < order.add(pairs) {
      order = mirrored
    }
  }

  depths = depths_of(order)
  touched =
    Set.of(routes.flat_map(tunnel => [tunnel.hop.from, tunnel.hop.to].filter_map(host => host)))
  touched.keys().sorted_by(host => (depths[Int(host)], Int(host)))
}

// The longest chain of hosts that have to be to the left of each host.
fn depths_of(order: Order) -> List<Int> {
  rightmost_first = Graph.of_lists(order.later).reverse_toposort() catch _ {
    panic("pairs that would make a cycle are refused")
  }

  var depths = List.filled(order.later.size, 0)
  for _, host in reverse rightmost_first {
    for next in order.later[host] { depths[next] = max(depths[next], depths[host] + 1) }
  }

  depths
}
