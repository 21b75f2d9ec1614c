import ./routing { Tunnel }
import ./traced { network_of }
import ./worlds

// The hosts come last, so that the first session is on line 1.
fn flagged(sessions: Str) -> List<Text> {
  network = network_of("{sessions}\nhost laptop\nhost gate\nhost app")
  find(network).map(finding => "{finding.line}: {finding.message}")
}

test "one port number on two machines, or on two addresses, isn't a duplicate" {
  expect flagged("""
    session a from laptop to gate -L 1:app:9 -R 1:app:9 -L 127.0.0.2:1:app:9
    session b from laptop to app -R 1:localhost:9
    """)
    .is_empty()
}

test "0.0.0.0 and :: aren't duplicates, since each is for one version of IP" {
  expect flagged("session a from laptop to gate -L 0.0.0.0:1:app:9 -L [::]:1:app:9").is_empty()
}

test "a -R forward and a -L forward can want the same port" {
  expect flagged("""
    session a from laptop to gate -R 1:app:9
    session b from gate to app -D *:1
    """)
    == ["2: duplicate listener: -D *:1 wants gate:1 (*), and so does -R 1:app:9 on line 1"]
}

test "a duplicate is flagged even if its session never opens" {
  expect flagged("""
    session a from laptop to gate via a -D 1
    session b from laptop to gate -L 1:app:9
    """)
    == [
      "1: session a depends on itself, so it can't open",
      "1: duplicate listener: -D 1 wants laptop:1, and so does -L 1:app:9 on line 2",
    ]
}

test "if its session never opens, a listener on the wrong address has no other fault" {
  expect flagged("""
    session a from laptop to gate via a -D 10.0.2.15:1 -R 10.0.2.15:1:app:9
    session b from laptop to gate -L *:1:app:9
    host db 10.0.2.15
    """)
    == ["1: session a depends on itself, so it can't open"]
}

test "a loop of sessions is flagged once, and apart from what hangs on it" {
  expect flagged("""
    session c from laptop to app via b
    session a from laptop to localhost:2222
    session b from laptop to app via a -L 2222:gate:22
    """)
    == [
      "1: session c needs b, which never opens",
      "2: session a depends on itself by way of b, so it can't open",
    ]
}

test "a loop of forwards is spelled out in order" {
  expect flagged("""
    session a from laptop to gate -L 1:localhost:2 -D 4
    session b from app to laptop -L 3:localhost:1
    session c from gate to app -L 2:localhost:3
    session d from laptop to localhost:1
    session e from laptop to localhost:4
    """)
    == [
      "1: -L 1:localhost:2 depends on itself: laptop:1 > gate:2 > app:3 > laptop:1",
      "4: session d dials a loop of forwards, so it can't open",
      "5: session e dials a SOCKS proxy and not an SSH server, so it can't open",
    ]
}

test "a forward can dial its own listener" {
  expect flagged("session a from laptop to gate -L *:1:laptop:1")
    == ["1: -L *:1:laptop:1 depends on itself: laptop:1 (*) > laptop:1 (*)"]
}

test "dialing a loopback listener from outside is flagged" {
  expect flagged("""
    session a from app to gate -R 2222:localhost:22
    session b from laptop to gate:2222
    """)
    == [
      "2: b dials gate:2222, but misses -R 2222:localhost:22 on line 1, "
        + "which doesn't listen on that address",
    ]
}

test "dialing a name that two listeners answer to is flagged" {
  expect flagged("""
    session a from gate to app -L 127.0.0.1:1:localhost:9
    session b from gate to laptop -L [::1]:1:localhost:9
    session c from laptop to gate -L 2:localhost:1
    """)
    == [
      "3: -L 2:localhost:1 dials gate:1, which is shown as -L 127.0.0.1:1:localhost:9 on line 1, "
        + "but could be -L [::1]:1:localhost:9 on line 2",
    ]
}

test "two listeners of one session are only in doubt if they lead to different places" {
  start = "session a from laptop to gate -L 2:localhost:1 -R 0.0.0.0:1:app:9"
  expect flagged("{start} -R [::]:1:app:9").is_empty()
  expect flagged("{start} -R [::]:1:app:8").size == 1
}

const addresses: List<Text> = [
  "localhost", "127.0.0.1", "127.0.0.2", "[::1]", "0.0.0.0", "[::]", "10.0.0.1", "10.0.0.2",
  "[fd00::1]",
]

test "where a connection leads depends on the order of two listeners only if that's flagged" {
  one = "session one from gate to app -L {each(addresses + ["*"])}:1:localhost:7\n"
  two = "session two from app to gate -R {each(addresses + ["*"])}:1:localhost:8\n"
  target = "{each(addresses + ["gate"])}:1"
  start = """
    host laptop
    host app
    host gate 10.0.0.1 10.0.0.2 fd00::1
    session edge from laptop to gate
    {each("-L 2:{target}", "session inner from laptop to {target} via edge")}

    """
  networks = [one + two, two + one].map(rest => network_of(start + rest))
  outcomes = networks.map(
    network => network.tunnels.first_where(tunnel => network.line(tunnel) == 5)?.outcome
  )
  for network in networks {
    found = find(network)
    if found.any(finding => finding.message.starts_with("duplicate")) { continue }
    is_in_doubt = found.any(finding => finding.line == 5 and finding.message.contains("could be"))
    expect is_in_doubt == (outcomes[0] != outcomes[1])
  }
}

test "a machine's name reaches its host line's addresses and the wildcards, and misses the rest" {
  listed = each("", "10.0.0.1", "fd00::1", "10.0.0.2 10.0.0.1 fd00::1")
  address = each(addresses + ["*"])
  network = network_of("""
    {each("session in from app to gate -R", "session in from gate to app -L")} {address}:1:app:7
    session edge from laptop to app
    {each("-L 2:gate:1", "-R 2:Gate.Example:1", "session inner from laptop to gate:1 via edge")}
    host gate gate.example {listed}
    host laptop
    host app
    """)
  reaches = address is "*" | "0.0.0.0" | "[::]"
    or listed.words().has(address.trim_prefix("[").trim_suffix("]"))
  dialer = network.tunnels.first_where(tunnel => network.line(tunnel) == 3)
  expect dialer?.outcome is some(:reaches(socket))
    and network.listed.socket_name(socket) == if reaches { "app:7" } else { "gate:1" }
  expect find(network).map(finding => (finding.line, finding.message.contains("but misses")))
    == if reaches { [] } else { [(3, true)] }
}

// Returns the address on a forward's line, and the machine that has it, if it's the wrong one.
fn Network.slip(self, tunnel: Tunnel) -> (Text, Text)? {
  :forward(id) = tunnel.source else return none
  ip = "{try @listed.forwards[id].interface.ip()}"
  owner = try worlds.machines.first_where(machine => worlds.host_addresses(machine).has(ip))
  if owner == @listed.host_name(try tunnel.start) { none } else { (ip, owner) }
}

test "in any tangle, just the listeners on another machine's address are flagged for it" (
  seed: u64,
) {
  network = network_of(worlds.tangle(seed, :with_addresses))
  found = find(network).filter(finding => finding.message.starts_with("wrong address"))
  for tunnel in network.tunnels {
    messages = found.filter(finding => finding.line == network.line(tunnel))
    if tunnel.outcome is not none and network.slip(tunnel) is some((ip, owner)) {
      expect messages.size == 1 and messages[0].message.ends_with("{ip} belongs to {owner}")
    } else {
      expect messages.is_empty()
    }
  }
}

data Wish { socket: Socket, line: Int, is_working: Bool, is_flagged: Bool }

test "in any tangle, one of every two listeners on a port is flagged and isn't working" (
  seed: u64,
) {
  network = network_of(worlds.tangle(seed, each(worlds.Style.all)))
  found = find(network).filter(finding => finding.message.starts_with("duplicate"))
  listeners = network.tunnels.filter_map(tunnel => {
    :forward(id) = tunnel.source else return none
    if network.slip(tunnel) is not none { return none }
    Wish {
      socket: network.listed.forwards[id].socket_on(try tunnel.start),
      line: network.line(tunnel),
      is_working: network.fault(tunnel) is none,
      is_flagged: found.any(finding => finding.line == network.line(tunnel)),
    }
  })

  expect found.size == listeners.count(listener => listener.is_flagged)
  for at, listener in listeners {
    rivals = (listeners[..at] + listeners[at + 1..]).filter(
      other => other.socket.overlaps(listener.socket)
    )
    expect listener.is_flagged == rivals.any(rival => not rival.is_flagged)
    expect not (listener.is_flagged and listener.is_working)

    // Its message has the line of each rival that has no message of its own.
    finding = found.first_where(each => each.line == listener.line) else continue
    named = finding.message.split_text(" on line ")
      .list()[1..]
      .filter_map(rest => rest.cut(',').0.to_int())
    expect named.sorted()
      == rivals.filter(rival => not rival.is_flagged).map(rival => rival.line).sorted()
  }
}

test "in any tangle, a session ends where its port now leads, or else it's flagged" (seed: u64) {
  network = network_of(worlds.tangle(seed, each(worlds.Style.all)))
  found = session_faults(network)
  for tunnel in network.tunnels {
    if tunnel.source is not :session(_) { continue }
    is_flagged = found.any(
      finding => finding.line == network.line(tunnel)
        or finding.message.contains("itself") and finding.message.contains(network.name(tunnel))
    )
    expect is_flagged == (tunnel.outcome is none)
    if network.dialed(tunnel) is some(socket) {
      expect network.opening.follow(network.listed, socket) == tunnel.outcome
      expect tunnel.carriers().all(carrier => network.fault(network.tunnels[carrier]) is none)
    }
  }
}

fn Network.leads_back(self, start: ForwardId) -> Bool {
  var id = start
  for _ in 0..@listed.forwards.size {
    forward = @listed.forwards[id]
    socket = @opening.ends(@listed, forward.session)?.destination(forward) else return false
    id = @opening.listeners.find(socket)?.forward else return false
    if id == start { return true }
  }

  false
}

test "in any tangle, the forwards that are named in loops are those that lead back to themselves" (
  seed: u64,
) {
  network = network_of(worlds.tangle(seed, each(worlds.Style.all)))
  named = find(network)
    .filter_map(finding => finding.message.cut_text("depends on itself: ").1)
    .flat_map(ports => Set.of(ports.split_text(" > ").map(port => "{port}")).keys())
  looping = List
    .filled_by(network.listed.forwards.size, at => ForwardId(at))
    .filter(id => network.leads_back(id))
  expect network.loops.flat_map(members => copy members).sorted() == looping
  expect named.sorted() == looping.map(id => network.listener_name(id)).sorted()
}

test "in any tangle, something is flagged if anything doesn't work" (seed: u64) {
  network = network_of(worlds.tangle(seed, each(worlds.Style.all)))
  expect network.tunnels.any(tunnel => network.fault(tunnel) is not none) == find(network).any(
    finding => not ["but misses", "but could be"].any(words => finding.message.contains(words))
  )
}
