// Compares the tables with a model of four machines, on which sessions are opened one by one.
import random
import ./closing
import ./parser
import ./tunnels
import ./worlds { Dial, MadeForward, MadeSession, Style }

data Trip { host: Text, port: Int, address: Text, through: List<Text>, ends: Ending = :at_port }
type Ending = at_port | at_proxy | never
data Opened { made: MadeSession, trip: Trip }

// `rival` is the position of the listener that already had its port.
data Bound { forward: MadeForward, host: Text, exit: Text, through: List<Text>, rival: Int? }

data Model { sessions: List<Opened> = [], bound: List<Bound> = [] }

// The IP addresses that an address stands for. NOTES.md lets any machine have any outside one.
fn covered_by(address: Str) -> List<Text> {
  match address {
    "*" => covered_by("name") + covered_by("localhost") + ["127.0.0.2"]
    "name" => worlds.machines.flat_map(machine => [worlds.ipv4(machine), worlds.ipv6(machine)])
    "localhost" => ["127.0.0.1", "::1"]
    else => [address]
  }
}

fn Bound.is_on(self, host: Str, address: Str, port: Int) -> Bool {
  @host == host
    and @forward.port == port
    and covered_by(@forward.address.meaning).any(ip => covered_by(address).has(ip))
}

fn Bound.accepts(self, trip: Trip) -> Bool { @is_on(trip.host, trip.address, trip.port) }

fn first_hop(from: Str, dial: Dial, through: [Text]) -> Trip {
  Trip { host: dial.machine else from, port: dial.port, address: dial.address.meaning, through }
}

fn socket_text(host: Str, address: Str, port: Int) -> Text {
  if address is "name" | "localhost" { "{host}:{port}" } else { "{host}:{port} ({address})" }
}

fn Trip.text(self) -> Text { socket_text(@host, @address, @port) }

fn Bound.pass_on(self, through: [Text]) -> Trip {
  trip = first_hop(@exit, @forward.dial, through + @through)
  if @forward.flag == "-D" { Trip { ..trip, host: @exit, ends: :at_proxy } } else { trip }
}

fn Model.listener_for(self, trip: Trip) -> Bound? {
  if trip.ends != :at_port { return none }
  @bound.first_where(each => each.rival is none and each.accepts(trip))
}

fn Model.leads_to_itself(self, start: Bound) -> Bool {
  var listener = copy start
  for _ in 0..@bound.size {
    listener = @listener_for(listener.pass_on([])) else return false
    if listener == start { return true }
  }

  false
}

// A connection is only followed as far as the first forward of a loop.
fn Model.enter(self, listener: Bound, through: [Text]) -> Trip {
  trip = listener.pass_on(through)
  if @leads_to_itself(listener) { Trip { ..trip, ends: :never } } else { @travel(trip) }
}

fn Model.travel(self, trip: Trip) -> Trip {
  listener = @listener_for(trip) else return trip
  @enter(listener, trip.through)
}

// Returns the model with the session open, or none if it couldn't have been opened now.
fn Model.opening(self, made: MadeSession) -> Model? {
  var dialer = copy made.client, through = List<Text>()
  if @sessions.first_where(each => each.made.name == made.via) is some(jump) {
    dialer = jump.trip.host
    through = jump.trip.through + [jump.made.name]
  }

  trip = @travel(first_hop(dialer, made.dial, through))
  if trip.ends != :at_port { return none }

  var next = copy self
  next.sessions.push(Opened { made, trip })
  for forward in made.forwards {
    host = if forward.flag == "-R" { trip.host } else { made.client }
    exit = if forward.flag == "-R" { made.client } else { trip.host }
    rival = next.bound.find_where(
      each => each.rival is none and each.is_on(host, forward.address.meaning, forward.port)
    )
    listener = Bound { forward, host, exit, through: trip.through + [made.name], rival }

    // An SSH server that someone has reached already has this port.
    if next.sessions.any(each => listener.accepts(each.trip)) { return none }
    next.bound.push(listener)
  }

  next
}

// In a tidy history, no port number is used twice and every SSH server is on port 22.
fn history(seed: u64, style: Style, is_tidy: Bool) -> Model {
  var rng = random.new(seed), model = Model {}
  for attempt in 0..60 {
    if model.sessions.size == 7 { break }
    top_port = if is_tidy { 102 + model.bound.size } else { 104 }
    var forwards = List<MadeForward>()
    for index in 0..rng.below(4) {
      port = 101 + if is_tidy { model.bound.size + index } else { rng.below(4) }
      forwards.push(worlds.some_forward(edit rng, style, port, top_port))
    }

    client = worlds.pick(edit rng, worlds.machines)
    dial = worlds.some_dial(edit rng, style, top_port)
    jumps = model.sessions.filter(each => each.made.client == client).map(each => each.made.name)
    via: Text? = if jumps.is_empty() or rng.below(2) == 0 {
      none
    } else {
      worlds.pick(edit rng, jumps)
    }

    next =
      model.opening(MadeSession { name: "s{attempt}", client, dial, via, forwards }) else continue
    if is_tidy and next.sessions.any(each => each.trip.port != 22) { continue }
    model = next
  }

  model
}

fn Trip.way(self) -> Text {
  if @through.is_empty() { "-" } else { Set.of(@through).keys().join(" > ") }
}

fn Model.rows(self, closed: Str) -> List<Text> {
  var rows = List<Text>()
  for session in @sessions {
    Opened { made, trip } = copy session
    note = if made.name == closed {
      "|closes"
    } else if trip.through.has(closed) {
      "|drops"
    } else {
      ""
    }

    rows.push("{made.name}|{trip.text()}|{trip.way()}|{made.client}{note}")
  }

  for at in 0..@bound.size { rows.push(@port_row(at, closed)) }
  rows.sorted()
}

fn Model.port_row(self, at: Int, closed: Str) -> Text {
  listener = @bound[at]
  trip = @enter(listener, [])
  var notes = List<Text>()
  if listener.rival is not none or @bound.any(each => each.rival == at) { notes.push("duplicate") }

  if listener.rival is not none {
    notes.push("port taken")
  } else if trip.ends == :never {
    notes.push("loops")
  }

  if listener.rival is none and trip.through.has(closed) {
    notes.push(if listener.through.has(closed) { "drops" } else { "listens but leads nowhere" })
  }

  destination = match trip.ends {
    :at_port => "{trip.text()}"
    :at_proxy => "anywhere from {trip.host}"
    :never => "nowhere"
  }

  socket = socket_text(listener.host, listener.forward.address.meaning, listener.forward.port)
  note = if notes.is_empty() { "" } else { "|{notes.join(", ")}" }
  "{socket}|{destination}|{trip.way()}|{listener.forward.text()}{note}"
}

fn program_rows(sessions: [MadeSession], closed: Str) -> List<Text> {
  network = tunnels.resolve(parser.parse(worlds.list_of(sessions)))
  chosen = closing.close(network, closed) else panic("it's in the list")
  tables(network, chosen).flat_map(table => table.rows.map(row => row.cells.join("|"))).sorted()
}

test "sessions listed in the order they were opened match the model" (seed: u64) {
  model = history(seed, each(Style.all), is_tidy: false)
  sessions = model.sessions.map(each => each.made)
  for closed in sessions {
    expect program_rows(sessions, closed.name) == model.rows(closed.name)
  }
}

test "if no port number is used twice, the order of the list doesn't matter" (seed: u64) {
  model = history(seed, each(Style.all), is_tidy: true)
  var sessions = model.sessions.map(each => each.made), rng = random.new(seed)
  rng.shuffle(edit sessions)
  for closed in sessions {
    expect program_rows(sessions, closed.name) == model.rows(closed.name)
  }
}
