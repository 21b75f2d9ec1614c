import ./traced { network_of }

fn ordered(sessions: Str) -> Text {
  network = network_of("host db\nhost pi\nhost app\nhost gate\nhost laptop\n{sessions}")
  order_hosts(network.listed.hosts.size, network.tunnels)
    .map(host => network.listed.host_name(host))
    .join(" ")
}

test "hosts come in the order that traffic reaches them, and unused ones are left out" {
  expect ordered("""
    session inner from laptop to app via edge -L 1:db:1
    session edge from laptop to gate
    """)
    == "laptop gate app db"
}

test "a -R forward's destination goes behind the client" {
  expect ordered("session edge from laptop to gate -R 1:pi:1") == "pi laptop gate"
}

test "a machine that calls in goes beyond the host where it's met" {
  expect ordered("""
    session edge from laptop to gate
    session home from pi to gate -R 2222:localhost:22
    session visit from laptop to localhost:2222 via edge -L 1:db:1
    """)
    == "laptop gate pi db"
}

test "a family is mirrored if that keeps it straight" {
  expect ordered("""
    session edge from laptop to gate
    session back from gate to laptop -L 1:pi:1
    """)
    == "pi laptop gate"
}
