// Compares the tables with a model of four machines, on which sessions are opened one by one.
import random { Rng }
import ./traced { Traced }
import ./worlds { Dial, MadeForward, MadeSession, Style }

data Trip {
  host: Text,
  port: Int,
  address: Text,
  through: List<Text>,
  entered: List<Int> = [],  // the positions of the listeners that it has gone into
  ends: Ending = :at_port,
}

type Ending = at_port | at_proxy | never
data Opened { made: MadeSession, trip: Trip }

// `rival` is the position of the listener that already had its port.
data Bound { forward: MadeForward, host: Text, exit: Text, through: List<Text>, rival: Int? }

// A session that never opens. If it's waiting for a port, `trip` says which.
data Stuck { made: MadeSession, trip: Trip? }

data Model {
  listed: List<MadeSession> = [],
  sessions: List<Opened> = [],
  stuck: List<Stuck> = [],
  bound: List<Bound> = [],
}

// The IP addresses that an address stands for on this machine.
fn covered_by(host: Str, address: Str) -> List<Text> {
  match address {
    "*" => covered_by(host, "name")
      + covered_by(host, "localhost")
      + ["127.0.0.2"]
      + worlds.unlisted
    "0.0.0.0" => covered_by(host, "*").filter(ip => ip.contains("."))
    "::" => covered_by(host, "*").filter(ip => ip.contains(":"))
    "name" => worlds.host_addresses(host)
    "localhost" => ["127.0.0.1", "::1"]
    else => [address]
  }
}

fn Bound.has_wrong_address(self) -> Bool {
  worlds.machines.any(
    machine => machine != @host and worlds.host_addresses(machine).has(@forward.address.meaning)
  )
}

fn Bound.is_on(self, host: Str, address: Str, port: Int) -> Bool {
  not @has_wrong_address()
    and @host == host
    and @forward.port == port
    and covered_by(host, @forward.address.meaning).any(ip => covered_by(host, address).has(ip))
}

fn Bound.accepts(self, trip: Trip) -> Bool { @is_on(trip.host, trip.address, trip.port) }

fn first_hop(from: Str, dial: Dial, through: [Text]) -> Trip {
  Trip { host: dial.machine else from, port: dial.port, address: dial.address.meaning, through }
}

fn socket_text(host: Str, address: Str, port: Int) -> Text {
  if address is "name" | "localhost" { "{host}:{port}" } else { "{host}:{port} ({address})" }
}

fn Trip.text(self) -> Text { socket_text(@host, @address, @port) }

fn Bound.pass_on(self, through: [Text]) -> Trip {
  trip = first_hop(@exit, @forward.dial, through + @through)
  if @forward.flag == "-D" { Trip { ..trip, host: @exit, ends: :at_proxy } } else { trip }
}

fn Model.listener_for(self, trip: Trip) -> Bound? {
  if trip.ends != :at_port { return none }
  @bound.first_where(each => each.rival is none and each.accepts(trip))
}

fn Model.leads_to_itself(self, start: Bound) -> Bool {
  var listener = copy start
  for _ in 0..@bound.size {
    listener = @listener_for(listener.pass_on([])) else return false
    if listener == start { return true }
  }

  false
}

// A connection is only followed as far as the first forward of a loop.
fn Model.enter(self, listener: Bound, through: [Text]) -> Trip {
  trip = listener.pass_on(through)
  if @leads_to_itself(listener) { Trip { ..trip, ends: :never } } else { @travel(trip) }
}

fn Model.travel(self, trip: Trip) -> Trip {
  listener = @listener_for(trip) else return trip
  onward = @enter(listener, trip.through)
  at = @bound.find(listener) else panic("it's one of them")
  Trip { ..onward, entered: onward.entered + [at] }
}

fn Bound.clashes_with(self, other: Bound) -> Bool {
  not @has_wrong_address() and other.is_on(@host, @forward.address.meaning, @forward.port)
}

fn Bound.rival_among(self, listeners: [Bound]) -> Int? {
  listeners.find_where(each => each.rival is none and @clashes_with(each))
}

// The listeners that a session's client would have if it opened.
fn wishes_of(made: MadeSession) -> List<Bound> {
  made.forwards.filter(forward => forward.flag != "-R").map(forward => Bound {
    forward,
    host: made.client,
    exit: "",
    through: [made.name],
    rival: none,
  })
}

fn Model.wishes(self) -> List<Bound> { @stuck.flat_map(each => wishes_of(each.made)) }

// Returns the model with the session added, or none if that would rewrite what happened earlier.
fn Model.adding(self, made: MadeSession) -> Model? {
  var dialer = copy made.client, through = List<Text>()
  if made.via is some(via) {
    jump = @sessions.first_where(each => each.made.name == via) else return @sticking(made, none)
    dialer = jump.trip.host
    through = jump.trip.through + [jump.made.name]
  }

  trip = @travel(first_hop(dialer, made.dial, through))
  if trip.ends != :at_port { return @sticking(made, none) }
  if (@wishes() + wishes_of(made)).any(wish => wish.accepts(trip)) { return @sticking(made, trip) }

  var next = copy self
  next.listed.push(made)
  next.sessions.push(Opened { made, trip })
  for forward in made.forwards {
    host = if forward.flag == "-R" { trip.host } else { made.client }
    exit = if forward.flag == "-R" { made.client } else { trip.host }
    var listener = Bound { forward, host, exit, through: trip.through + [made.name], rival: none }
    listener.rival = listener.rival_among(next.bound)

    // An SSH server that someone has reached already has this port.
    if next.sessions.any(each => listener.accepts(each.trip)) { return none }

    // A session that was waiting for this port would open after all.
    if @stuck.any(each => each.trip is some(wanted) and listener.accepts(wanted)) { return none }
    next.bound.push(listener)
  }

  next
}

fn Model.adding_all(self, sessions: [MadeSession]) -> Model? {
  var next = copy self
  for made in sessions { next = try next.adding(made) }
  next
}

fn Model.sticking(self, made: MadeSession, trip: Trip?) -> Model? {
  // A session that reached one of its ports would have waited for it instead.
  if wishes_of(made).any(wish => @sessions.any(each => wish.accepts(each.trip))) { return none }
  Model { ..self, listed: @listed + [made], stuck: @stuck + [Stuck { made, trip }] }
}

// A session that might be opened next. If it may stick, it may go via itself.
fn Model.some_session(
  self,
  edit rng: Rng,
  style: Style,
  top_port: Int,
  forwards: [MadeForward],
  may_stick: Bool = false,
) -> MadeSession {
  name = "s{@listed.size}"
  client = worlds.pick(edit rng, worlds.machines)
  dial = worlds.some_dial(edit rng, style, top_port)
  var jumps =
    @listed.filter(made => made.client == client and not made.is_jump()).map(made => made.name)
  if may_stick and rng.below(4) == 0 { jumps.push(name) }
  via: Text? = if jumps.is_empty() or rng.below(2) == 0 {
    none
  } else {
    worlds.pick(edit rng, jumps)
  }

  MadeSession { name, client, dial, via, forwards }
}

// In a tidy history, no port number is used twice and every SSH server is on port 22.
fn history(seed: u64, style: Style, is_tidy: Bool, may_stick: Bool, has_commands: Bool) -> Model {
  var rng = random.new(seed), model = Model {}
  for _ in 0..60 {
    if model.listed.size >= 7 { break }
    ports_used = model.listed.sum(made => made.forwards.size)
    top_port = if is_tidy { 102 + ports_used } else { 104 }
    var forwards = List<MadeForward>()
    for index in 0..rng.below(4) {
      port = 101 + if is_tidy { ports_used + index } else { rng.below(4) }
      forwards.push(worlds.some_forward(edit rng, style, port, top_port))
    }

    made = model.some_session(edit rng, style, top_port, forwards, may_stick)
    sessions: List<MadeSession> = if has_commands and rng.below(2) == 0 {
      worlds.some_command(edit rng, style, top_port, made, "{model.listed.size}")
    } else {
      [made]
    }

    next = model.adding_all(sessions) else continue
    if is_tidy and next.sessions.any(each => each.trip.port != 22) { continue }
    if may_stick or next.stuck.is_empty() { model = next }
  }

  model
}

fn Trip.way(self) -> Text {
  if @through.is_empty() { "-" } else { Set.of(@through).keys().join(" > ") }
}

// The session that closes, and the open ones that travel through any that goes down, or belong to
// its command.
fn Model.going_down(self, closed: Str) -> Set<Text> {
  var down = Set<Text>()
  down.add(closed)
  for _ in @sessions {
    commands = @listed.filter(made => down.has(made.name)).filter_map(made => made.command)
    for session in @sessions {
      if meets(session.trip.through, down)
          or (session.made.command is some(number) and commands.has(number)) {
        down.add(session.made.name)
      }
    }
  }

  down
}

fn meets(through: [Text], down: Set<Text>) -> Bool { through.any(name => down.has(name)) }

fn Bound.is_cut(self, trip: Trip, down: Set<Text>) -> Bool {
  @rival is none and not @has_wrong_address() and meets(trip.through, down)
}

// The sessions, and the positions of the listeners, that `--to` shows.
data Wanted { sessions: Set<Text> = Set(), listeners: Set<Int> = Set() }

// Connects to each port, and notes all that a connection goes through if it ends on this machine or
// would be cut. The sessions that go down are wanted too, with all that they go through.
fn Model.leading_to(self, machine: Str, down: Set<Text>) -> Wanted {
  var wanted = Wanted { sessions: down }
  for session in @sessions {
    if down.has(session.made.name) { wanted.sessions.extend(session.trip.through) }
  }

  for at, listener in @bound {
    trip = @enter(listener, [])
    ends_there = trip.ends == :at_port and trip.host == machine
    if not ends_there and not listener.is_cut(trip, down) { continue }
    wanted.sessions.extend(trip.through)
    wanted.listeners.extend(trip.entered + [at])
  }

  for session in @sessions {
    if wanted.sessions.has(session.made.name) { wanted.listeners.extend(session.trip.entered) }
  }

  wanted
}

fn Model.rows(self, closed: Str?, to: Str? = none) -> List<Text> {
  down = if closed is some(name) { @going_down(name) } else { Set<Text>() }
  wanted = to.map(machine => @leading_to(machine, down))
  var rows = List<Text>()
  for session in @sessions {
    Opened { made, trip } = copy session
    if wanted is some(only) and not only.sessions.has(made.name) { continue }
    note = if made.name == closed { "|closes" } else if down.has(made.name) { "|drops" } else { "" }

    rows.push("{made.name}|{trip.text()}|{trip.way()}|{made.client}{note}")
  }

  // A session that never opens comes last in the line for a port.
  var listeners = copy @bound
  for wish in @wishes() {
    rival = wish.rival_among(listeners)
    listeners.push(Bound { ..wish, rival })
  }

  for at, listener in listeners {
    if wanted is some(only) and not only.listeners.has(at) { continue }
    is_duplicate =
      (listeners[..at] + listeners[at + 1..]).any(other => listener.clashes_with(other))
    rows.push(
      if at < @bound.size {
        @port_row(listener, is_duplicate, down)
      } else {
        unopened_row(listener.text(), listener.through[0], listener.forward, is_duplicate)
      }
    )
  }

  for session in @stuck {
    made = session.made
    if wanted is some(only) and not only.sessions.has(made.name) { continue }
    note = if made.name == closed { ", closes" } else { "" }
    rows.push("{made.name}|nowhere|-|{made.client}|never opens{note}")
    if wanted is not none { continue }
    for forward in made.forwards.filter(each => each.flag == "-R") {
      rows.push(unopened_row("?:{forward.port}", made.name, forward, false))
    }
  }

  rows.sorted()
}

fn Bound.text(self) -> Text { socket_text(@host, @forward.address.meaning, @forward.port) }

fn unopened_row(socket: Str, session: Str, forward: MadeForward, is_duplicate: Bool) -> Text {
  note = if is_duplicate { "duplicate, " } else { "" }
  "{socket}|nowhere|{session}|{forward.text()}|{note}never opens"
}

fn Model.port_row(self, listener: Bound, is_duplicate: Bool, down: Set<Text>) -> Text {
  trip = @enter(listener, [])
  var notes = List<Text>()
  if is_duplicate { notes.push("duplicate") }
  if listener.has_wrong_address() {
    notes.push("wrong address")
  } else if listener.rival is not none {
    notes.push("port taken")
  } else if trip.ends == :never {
    notes.push("loops")
  }

  if listener.is_cut(trip, down) {
    notes.push(if meets(listener.through, down) { "drops" } else { "listens but leads nowhere" })
  }

  destination = match trip.ends {
    :at_port => "{trip.text()}"
    :at_proxy => "anywhere from {trip.host}"
    :never => "nowhere"
  }

  note = if notes.is_empty() { "" } else { "|{notes.join(", ")}" }
  "{listener.text()}|{destination}|{trip.way()}|{listener.forward.text()}{note}"
}

// Returns the rows in the order that they're printed.
fn printed_rows(sessions: [MadeSession], closed: Str?, to: Str?) -> List<Text> {
  resolved = Traced(worlds.list_of(sessions), closed, to)
  tables(resolved.shown()).flat_map(table => table.rows.map(row => row.cells.join("|")))
}

fn program_rows(sessions: [MadeSession], closed: Str) -> List<Text> {
  printed_rows(sessions, closed, none).sorted()
}

test "sessions listed in the order they were opened match the model" (seed: u64) {
  model = history(
    seed,
    each(Style.all),
    is_tidy: false,
    may_stick: each(false, true),
    has_commands: each(false, true),
  )
  for closed in model.listed {
    expect program_rows(model.listed, closed.name) == model.rows(closed.name)
  }
}

test "--to shows the model's rows for that machine, in their usual order" (seed: u64) {
  model =
    history(seed, each(Style.all), is_tidy: each(false, true), may_stick: true, has_commands: true)
  var rng = random.new(seed)
  closed: Str? = if each(false, true) { rng.choice(model.listed)?.name } else { none }
  everything = printed_rows(model.listed, closed, none)
  for machine in worlds.machines {
    rows = printed_rows(model.listed, closed, machine)
    expect rows.sorted() == model.rows(closed, machine)

    var rest = everything[..]
    for row in rows {
      rest = rest[(rest.find(row) else panic("{row} is out of order")) + 1..]
    }
  }
}

test "if no port number is used twice, the order of the list doesn't matter" (seed: u64) {
  model = history(
    seed,
    each(Style.all),
    is_tidy: true,
    may_stick: each(false, true),
    has_commands: each(false, true),
  )
  var sessions = copy model.listed, rng = random.new(seed)
  rng.shuffle(edit sessions)
  for closed in sessions {
    expect program_rows(sessions, closed.name) == model.rows(closed.name)
  }
}

// Three sessions that go through one another, each of which forwards port 101 to an SSH server.
// None is a duplicate, and every server is on port 22.
fn habitual_history(seed: u64) -> Model {
  var rng = random.new(seed), model = Model {}
  for _ in 0..200 {
    if model.listed.size == 3 { break }
    var forward = worlds.some_forward(edit rng, :plain, 101, 101)
    forward.dial.port = 22
    if rng.below(2) == 0 { forward.flag = "-R" }
    next = model.adding(model.some_session(edit rng, :plain, 101, [forward])) else continue
    trip = next.sessions.last()?.trip else continue
    if not next.stuck.is_empty() or next.bound.any(each => each.rival is not none) { continue }
    if trip.port == 22 and (model.listed.is_empty() or not trip.through.is_empty()) { model = next }
  }

  model
}

test "the order of three sessions doesn't matter if they use one port number everywhere" (
  seed: u64,
) {
  model = habitual_history(seed)
  for first in 0..model.listed.size {
    sessions = model.listed[first..] + model.listed[..first]
    for order in [sessions, sessions.reversed()] {
      expect program_rows(order, order[0].name) == model.rows(order[0].name)
    }
  }
}
