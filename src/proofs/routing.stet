// Terms and lemmas for the proof that tunnels get the right carriers, and keep them when sorted.
part of routing

// Where a tunnel is before they're sorted.
spec fn position(listed: Inventory, source: Source) -> Int {
  match source {
    :session(id) => Int(id)
    :forward(id) => listed.sessions.size + Int(id)
  }
}

spec fn is_in_order(listed: Inventory, sources: [Source]) -> Bool {
  every source: Source {
    if is_listed(listed, source) { sources.get(position(listed, source)) == source }
  }
}

// Whether a tunnel will be routed once all the others are there.
spec fn is_ready(
  listed: Inventory,
  opened: Opening,
  loops: [List<ForwardId>],
  tunnel: Tunnel,
) -> Bool {
  every sources: [Source] {
    if is_in_order(listed, sources) { is_routed(listed, opened, loops, tunnel, sources) }
  }
}

spec fn is_started(
  listed: Inventory,
  opened: Opening,
  loops: [List<ForwardId>],
  tunnels: [Tunnel],
) -> Bool {
  every at, tunnel in tunnels {
    is_listed(listed, tunnel.source)
      and position(listed, tunnel.source) == at
      and is_ready(listed, opened, loops, tunnel)
  }
}

proof fn finds(listed: Inventory, source: Source) {
  require is_listed(listed, source)
  claim every sources: [Source] {
    if is_in_order(listed, sources) { sources.get(position(listed, source)) == source }
  }
}

proof fn finds_holder(listed: Inventory, opened: Opening, socket: Socket) {
  require opened.has_right_listeners(listed)
  claim every sources: [Source] {
    if is_in_order(listed, sources) and holder(opened, socket) is some(source) {
      sources.get(position(listed, source)) == source
    }
  }
}

spec fn is_same_carrier(
  before: Size?,
  sources_before: [Source],
  now: Size?,
  sources: [Source],
) -> Bool {
  at = before else return now is none
  sources_before.get(at) is some(source) and is_position(now, source, sources)
}

spec fn is_moved(before: Tunnel, sources_before: [Source], now: Tunnel, sources: [Source]) -> Bool {
  now.source == before.source
    and now.outcome == before.outcome
    and is_same_carrier(before.first, sources_before, now.first, sources)
    and is_same_carrier(before.second, sources_before, now.second, sources)
}
