// The tables that say where each port leads and where each session ends.
import unicode
import ./inventory { ForwardId, SessionId }
import ./tunnels { Network, Tunnel }

pub data Row { tunnel: Size, cells: List<Text> }
pub data Table { headings: List<Text>, rows: List<Row> }

pub fn tables(network: Network) -> List<Table> {
  var ports = Table { headings: ["LISTENS ON", "COMES OUT AT", "THROUGH", "RULE"], rows: [] }
  var sessions = Table { headings: ["SESSION", "ENDS AT", "THROUGH", "FROM"], rows: [] }
  through = sessions_needed(network)
  for at, tunnel in network.tunnels {
    names = through[at].keys().map(session => network.name(network.tunnels[session]))
    way = if names.is_empty() { "-" } else { names.join(" > ") }
    match tunnel.source {
      :session(id) => {
        session = network.listed.sessions[id]
        client = network.listed.host_name(session.client)
        cells: List<Text> = [session.name, outcome_name(network, tunnel), way, client]
        sessions.rows.push(Row { tunnel: at, cells })
      }
      :forward(id) => {
        listener = listener_name(network, tunnel, id)
        cells: List<Text> = [listener, outcome_name(network, tunnel), way, network.name(tunnel)]
        ports.rows.push(Row { tunnel: at, cells })
      }
    }
  }

  ports.rows.sort_by(row => port_order(network, network.tunnels[row.tunnel]))
  sessions.rows.sort_by(row => network.line(network.tunnels[row.tunnel]))
  [ports, sessions].filter(table => not table.rows.is_empty())
}

pub fn text(network: Network) -> Text {
  tables(network)
    .map(table => unicode.format_table([table.headings] + table.rows.map(row => row.cells), []))
    .join("\n")
}

// For each tunnel, the sessions that its traffic travels through, in the order that it enters them.
fn sessions_needed(network: Network) -> List<Set<Size>> {
  var needed = List<Set<Size>>()
  for tunnel in network.tunnels {
    var sessions = Set<Size>()
    for carrier in tunnel.carriers() {
      sessions.add_all(needed[carrier])
      if network.tunnels[carrier].source is :session(_) { sessions.add(carrier) }
    }

    needed.push(sessions)
  }

  needed
}

// Sorts by machine and port, which puts duplicates side by side.
fn port_order(network: Network, tunnel: Tunnel) -> (Int, Int, Int) {
  :forward(id) = tunnel.source else panic("only forwards have ports")
  host = if tunnel.start is some(start) { Int(start) } else { network.listed.hosts.size }
  (host, network.listed.forwards[id].port, Int(id))
}

fn listener_name(network: Network, tunnel: Tunnel, id: ForwardId) -> Text {
  forward = network.listed.forwards[id]
  host = tunnel.start else return "?:{forward.port}"
  network.listed.socket_name(forward.socket_on(host))
}

fn outcome_name(network: Network, tunnel: Tunnel) -> Text {
  match tunnel.outcome {
    some(:reaches(socket)) => network.listed.socket_name(socket)
    some(:proxy(host)) => "anywhere from {network.listed.host_name(host)}"
    some(:circles) | none => "nowhere"
  }
}
