// The tables that say where each port leads and where each session ends.
import unicode
import ./closing { Effect }
import ./inventory { ForwardId }
import ./routing { Tunnel }
import ./tunnels { Network }
import ./view { View }

pub const notes_heading = "NOTE"

pub data Row { tunnel: Size, cells: List<Text> }
pub data Table { headings: List<Text>, rows: List<Row> }

pub fn tables(shown: View) -> List<Table> {
  network = shown.network
  var ports = Table { headings: ["LISTENS ON", "COMES OUT AT", "THROUGH", "RULE"], rows: [] }
  var sessions = Table { headings: ["SESSION", "ENDS AT", "THROUGH", "FROM"], rows: [] }
  through = sessions_needed(shown.tunnels)
  contested = Set.of(network.clashes().flat_map(clash => [clash.loser] + clash.holders))
  for at, tunnel in shown.tunnels {
    names = through[at].keys().map(session => network.name(shown.tunnels[session]))
    way = if names.is_empty() { "-" } else { names.join(" > ") }
    outcome = outcome_name(network, tunnel)
    notes = notes_on(network, tunnel, contested, shown.effect(at))
    match tunnel.source {
      :session(id) => {
        session = network.listed.sessions[id]
        client = network.listed.host_name(session.client)
        sessions.add(at, [session.name, outcome, way, client], notes)
      }
      :forward(id) =>
        ports.add(at, [network.listener_name(id), outcome, way, network.name(tunnel)], notes)
    }
  }

  ports.rows.sort_by(row => port_order(network, shown.tunnels[row.tunnel]))
  sessions.rows.sort_by(row => session_order(shown.tunnels[row.tunnel]))
  [ports, sessions].filter(table => not table.rows.is_empty())
}

// A table only has a column for notes if one of its rows needs it.
fn Table.add(edit self, tunnel: Size, take cells: List<Text>, notes: [Text]) {
  if not notes.is_empty() {
    @headings.push_unique(notes_heading)
    cells.push(notes.join(", "))
  }

  @rows.push(Row { tunnel, cells })
}

fn notes_on(
  network: Network,
  tunnel: Tunnel,
  contested: Set<ForwardId>,
  effect: Effect?,
) -> List<Text> {
  var notes = List<Text>()
  if tunnel.source is :forward(id) and contested.has(id) { notes.push("duplicate") }
  if network.fault(tunnel) is some(fault) { notes.push(fault.label) }
  if effect is some(found) { notes.push(found.label) }
  notes
}

pub fn text(shown: View) -> Text {
  tables(shown)
    .map(table => unicode.format_table([table.headings] + table.rows.map(row => row.cells), []))
    .join("\n")
}

// For each tunnel, the sessions that its traffic travels through, each after those that carry it.
fn sessions_needed(routes: [Tunnel]) -> List<Set<Size>> {
  var needed = List<Set<Size>>()
  for tunnel in routes {
    var sessions = Set<Size>()
    for carrier in tunnel.carriers() {
      sessions.add_all(needed[carrier])
      if routes[carrier].source is :session(_) { sessions.add(carrier) }
    }

    needed.push(sessions)
  }

  needed
}

// Sorts by machine and port, which puts duplicates side by side.
fn port_order(network: Network, tunnel: Tunnel) -> (Int, Int, Int) {
  :forward(id) = tunnel.source else panic("only forwards have ports")
  host = if tunnel.start is some(start) { Int(start) } else { network.listed.hosts.size }
  (host, network.listed.forwards[id].port, Int(id))
}

// A command's jumps are on its line, and come just before it.
fn session_order(tunnel: Tunnel) -> Int {
  :session(id) = tunnel.source else panic("only sessions are in their table")
  Int(id)
}

fn outcome_name(network: Network, tunnel: Tunnel) -> Text {
  match tunnel.outcome {
    some(:reaches(socket)) => network.listed.socket_name(socket)
    some(:proxy(host)) => "anywhere from {network.listed.host_name(host)}"
    some(:circles) | none => "nowhere"
  }
}
