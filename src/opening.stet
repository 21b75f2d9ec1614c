// Works out where each session ends, by opening them one at a time as their owner must have.
//
// A session that dials a forwarded port ends wherever that forward leads, and a -R forward listens
// wherever its session ends, so neither can be read from the list alone.
part hindsight, proofs/following, proofs/settling, proofs/binding

import graph
import ./address { HostId, Port, Socket }
import ./inventory { Forward, ForwardId, Inventory, SessionId, Source }
import ./listeners { Listener, Listeners }

// Where a connection finally comes out.
pub type Outcome =
  | reaches(Socket)
  | proxy(HostId)  // at a SOCKS proxy, which dials from this host
  | circles

pub type Fate =
  | open(Socket)  // with the SSH server at this socket
  | waits_for(List<SessionId>)
  | dials_proxy
  | dials_loop

// The two machines of an open session.
pub data Ends { client: HostId, server: HostId }

pub fn Ends.entrance(self, forward: Forward) -> HostId {
  if forward.is_remote() { @server } else { @client }
}

pub fn Ends.exit(self, forward: Forward) -> HostId {
  if forward.is_remote() { @client } else { @server }
}

// Returns what a forward connects to, or none for a SOCKS proxy.
pub fn Ends.destination(self, forward: Forward) -> Socket? {
  // localhost is the machine where the tunnel comes out, and any other name means what it says.
  claim match forward.rule {
    :local(:own(interface, port)) => result == Socket { host: @server, interface, port }
    :remote(:own(interface, port)) => result == Socket { host: @client, interface, port }
    :local(:named(socket)) | :remote(:named(socket)) => result == socket
    :socks => result is none
  }

  match forward.rule {
    :local(target) | :remote(target) => target.seen_from(@exit(forward))
    :socks => none
  }
}

pub type Opening {
  pub readonly fates: SideTable<SessionId, Fate>,
  pub readonly listeners: Listeners,
  pub readonly rivals: Map<ForwardId, ForwardId> = Map(),  // who holds the port that each wanted
  pub readonly wanted: Listeners = Listeners.new(),  // with those of sessions that never open
  dialed: Map<(HostId, Port), List<(SessionId, Socket)>> = Map(),  // the SSH servers in use
}

pub fn Opening.ends(self, listed: Inventory, session: SessionId) -> Ends? {
  :open(server) = @fates[session] else return none
  Ends { client: listed.sessions[session].client, server: server.host }
}

// The machine that dials a session's target, which is none until its jump is open.
pub fn Opening.dialer(self, listed: Inventory, id: SessionId) -> HostId? {
  session = listed.sessions[id]
  via = session.via else return session.client
  @ends(listed, via)?.server
}

// Where a tunnel's own connection arrives, before any listener there passes it on. This is none for
// a SOCKS proxy, and until the tunnel's jump or session is open.
pub fn Opening.dialed_by(self, listed: Inventory, source: Source) -> Socket? {
  match source {
    :session(id) => listed.sessions[id].target.seen_from(try @dialer(listed, id))
    :forward(id) => {
      forward = listed.forwards[id]
      (try @ends(listed, forward.session)).destination(forward)
    }
  }
}

// The forward whose listener that connection goes into.
pub fn Opening.entered_by(self, listed: Inventory, source: Source) -> ForwardId? {
  @listeners.find(try @dialed_by(listed, source))?.forward
}

// What a forward does with a connection: it dials a socket, or is a proxy. This is none unless its
// session is open.
pub spec fn Opening.passes_to(self, listed: Inventory, id: ForwardId) -> Outcome? {
  forward = try listed.forwards.get(Int(id))
  session = try listed.sessions.get(Int(forward.session))
  :open(server) = (try @fates.get(forward.session)) else return none
  match forward.rule {
    :local(target) => :reaches(target.seen_from(server.host))
    :remote(target) => :reaches(target.seen_from(session.client))
    :socks => :proxy(server.host)
  }
}

// The same, for the forward that holds this socket, if any does.
pub spec fn Opening.step(self, listed: Inventory, socket: Socket) -> Outcome? {
  @passes_to(listed, (try @listeners.find(socket)).forward)
}

// Where a connection is after this many forwards, and none if it doesn't pass so many.
pub spec fn Opening.after(self, listed: Inventory, start: Socket, count: Int) -> Socket? {
  decreases count

  if count <= 0 { return start }
  socket = try @after(listed, start, count - 1)
  if @step(listed, socket) is some(:reaches(next)) { next } else { none }
}

pub spec data Steps { count: Int }

// Whether a connection to `start` finally comes out like this.
pub spec fn Opening.leads_to(self, listed: Inventory, start: Socket, outcome: Outcome) -> Bool {
  match outcome {
    :reaches(socket) => @listeners.find(socket) is none
      and any steps: Steps { @after(listed, start, steps.count) == socket }
    :proxy(_) => any steps: Steps {
      @after(listed, start, steps.count) is some(socket) and @step(listed, socket) == outcome
    }
    :circles => every steps: Steps { @after(listed, start, steps.count) is not none }
  }
}

// Follows a connection from one listener to the next, until it comes out.
pub fn Opening.follow(self, listed: Inventory, start: Socket) -> Outcome {
  claim if result is :reaches(socket) { @listeners.find(socket) is none }
  claim @leads_to(listed, start, result)
  claim terminates

  var socket = start, entered = Set<ForwardId>()
  spec var steps = Steps { count: 0 }
  spec var is_new = listed.forwards.map(_ => true)
  while @listeners.find(socket) is some(listener) {
    invariant steps.count >= 0 and @after(listed, start, steps.count) == socket
    invariant start == socket or @is_held_by(entered, start)
    invariant every id in entered {
      @passes_to(listed, id) is some(:reaches(next))
        and (next == socket or @is_held_by(entered, next))
    }

    invariant every at, flag in is_new { flag or entered.has(ForwardId(at)) }
    decreases is_new.count(flag => flag)

    if entered.has(listener.forward) {
      proof never_leaves(self, listed, entered, start)
      return :circles
    }

    entered.add(listener.forward)
    forward = listed.forwards[listener.forward]
    ends = @ends(listed, forward.session) else panic("only an open session has listeners")
    socket = ends.destination(forward) else return :proxy(ends.exit(forward))
    spec steps = Steps { count: steps.count + 1 }
    spec is_new = is_new.with_item_at(Int(listener.forward), false)
  }

  :reaches(socket)
}

// Where a session's own connection arrives. localhost is its client, or with `via`, the machine
// where that session ends. This is none until that session is open.
pub spec fn Opening.arrival(self, listed: Inventory, id: SessionId) -> Socket? {
  session = try listed.sessions.get(Int(id))
  var host = session.client
  if session.via is some(via) {
    :open(jump) = (try @fates.get(via)) else return none
    host = jump.host
  }

  match session.target {
    :own(interface, port) => Socket { host, interface, port }
    :named(socket) => socket
  }
}

pub spec fn Opening.ends_at(self, listed: Inventory, id: SessionId, server: Socket) -> Bool {
  @arrival(listed, id) is some(start) and @leads_to(listed, start, :reaches(server))
}

// Each open session ends where its connection comes out, whatever has opened since.
pub spec fn Opening.is_settled(self, listed: Inventory) -> Bool {
  every id: SessionId {
    if @fates.get(id) is some(:open(server)) { @ends_at(listed, id, server) }
  }
}

// The listener that a forward asks for: on its session's server for -R, and otherwise on its
// client. This is none unless the session is open.
pub spec fn Opening.request(self, listed: Inventory, id: ForwardId) -> Listener? {
  forward = try listed.forwards.get(Int(id))
  session = try listed.sessions.get(Int(forward.session))
  :open(server) = (try @fates.get(forward.session)) else return none
  host = if forward.rule is :remote(_) { server.host } else { session.client }
  Listener {
    forward: id,
    socket: Socket { host, interface: forward.interface, port: forward.port },
  }
}

// Whether the listener has its port, or else is on record as having lost it to another that does.
// One on another machine's address does neither.
pub spec fn Opening.answers(self, listener: Listener) -> Bool {
  if listener.socket.is_on_anothers_address() {
    return not @listeners.holds(listener) and not @rivals.has(listener.forward)
  }

  match @rivals.get(listener.forward) {
    none => @listeners.holds(listener)
    some(rival) => rival != listener.forward
      and @listeners.find(listener.socket) is some(holder)
      and holder.forward == rival
  }
}

// The ports that are held are those that open sessions ask for, apart from duplicates and wrong
// addresses.
pub spec fn Opening.has_right_listeners(self, listed: Inventory) -> Bool {
  (every listener: Listener {
    if @listeners.holds(listener) { @request(listed, listener.forward) == listener }
  })
    and every id: ForwardId {
      if @request(listed, id) is some(listener) { @answers(listener) }
    }
}

// Opens the sessions in the order of the list, except that each waits for those that it needs. It
// starts again if one turns out to have opened too early, as hindsight.stet explains.
pub fn open_all(listed: Inventory) -> Opening {
  claim result.is_settled(listed)
  claim result.has_right_listeners(listed)

  var hindsight = Hindsight {}
  loop {
    return try_opening(listed, hindsight.listeners()) catch early {
      hindsight.learn(early)
      continue
    }
  }
}

// The listeners that are expected on each port, whether or not their sessions are open yet.
type Expected = Map<(HostId, Port), List<Listener>>

fn expected_listeners(listed: Inventory, sightings: [Listener]) -> Expected {
  var expected = Expected()
  for listener in client_listeners(listed) + sightings {
    expected.get_or_insert((listener.socket.host, listener.socket.port), []).push(listener)
  }

  expected
}

// The -L and -D listeners that can be bound, whose machine is known before any session opens.
fn client_listeners(listed: Inventory) -> List<Listener> {
  var found = List<Listener>()
  for id: ForwardId, forward in listed.forwards {
    if forward.is_remote() { continue }
    socket = forward.socket_on(listed.sessions[forward.session].client)
    if socket.other_owner() is none { found.push(Listener { forward: id, socket }) }
  }

  found
}

fn forwards_by_session(listed: Inventory) -> SideTable<SessionId, List<ForwardId>> {
  claim result.items.size == listed.sessions.size
  claim every session: SessionId {
    if result.get(session) is some(ids) {
      are_forwards_of(listed, session, ids, listed.forwards.size)
    }
  }

  var forwards = SideTable<SessionId, List<ForwardId>>.filled(listed.sessions, [])
  for id: ForwardId, forward in listed.forwards { forwards[forward.session].push(id) }

  forwards
}

// `sightings` says where -R forwards asked to listen in earlier rounds.
fn try_opening(listed: Inventory, sightings: [Listener]) -> Opening {
  claim if succeeds { result.is_settled(listed) }
  claim if succeeds { result.has_right_listeners(listed) }

  expected = expected_listeners(listed, sightings)
  forwards = forwards_by_session(listed)
  var opening = Opening {
    fates: SideTable<SessionId, Fate>.filled(listed.sessions, :waits_for([])),
    listeners: Listeners.new(),
  }

  var waiting = List.filled_by(listed.sessions.size, index => SessionId(index)), at = 0
  while at < waiting.size {
    invariant opening.is_settled(listed)
    invariant opening.knows_servers()
    invariant opening.has_answered_all_but(listed, [])
    invariant every id in waiting { not opening.is_open(id) }
    invariant every later in 0..waiting.size {
      every earlier in 0..later { waiting[earlier] != waiting[later] }
    }

    session = waiting[at]
    spec before = opening
    opening.fates[session] = opening.attempt(listed, session, expected)
    if opening.fates[session] is :open(server) {
      opening.listen(listed, session, server, forwards[session])
      _ = waiting.remove(at)
      at = 0
    } else {
      at += 1
    }

    proof stays_settled(before, opening, listed)
  }

  // A session that never opens holds no port, but its duplicates are still worth knowing about.
  spec opened = opening
  var wanted = copy opening.listeners
  for listener in client_listeners(listed) {
    invariant opening.has_right_listeners(listed)

    if opening.fates[listed.forwards[listener.forward].session] is :open(_) { continue }
    if wanted.bind(listener) is some(rival) { opening.rivals[listener.forward] = rival.forward }
  }

  opening.wanted = wanted
  proof stays_settled(opened, opening, listed)
  opening
}

fn Opening.attempt(self, listed: Inventory, id: SessionId, expected: Expected) -> Fate {
  claim if result is :open(server) { @ends_at(listed, id, server) }

  session = listed.sessions[id]
  if session.via is some(via) and @fates[via] is not :open(_) { return :waits_for([via]) }
  start = @dialed_by(listed, :session(id)) else panic("its jump is open")
  server = match @follow(listed, start) {
    :reaches(socket) => socket
    :proxy(_) => return :dials_proxy
    :circles => return :dials_loop
  }

  coming = expected.get((server.host, server.port)) else return :open(server)
  needed = coming
    .filter(listener => listener.socket.overlaps(server))
    .map(listener => listed.forwards[listener.forward].session)
    .filter(owner => @fates[owner] is not :open(_))
  if needed.is_empty() { :open(server) } else { :waits_for(needed) }
}

// Starts the listeners of a session that has just opened.
fn Opening.listen(
  edit self,
  listed: Inventory,
  id: SessionId,
  server: Socket,
  forwards: [ForwardId],
) {
  proved require @fates.get(id) == :open(server)
  proved require are_forwards_of(listed, id, forwards, listed.forwards.size)
  proved require @has_answered_all_but(listed, forwards)
  claim if succeeds { @has_answered_all_but(listed, []) }
  claim identical(@fates, old @fates)
  claim @keeps_listeners_of(old self)

  // No listener takes the port of an SSH server that's in use.
  claim if succeeds {
    every socket: Socket {
      if socket == server or (old self).is_dialed(socket) {
        @is_dialed(socket) and @listeners.find(socket) == (old self).listeners.find(socket)
      }
    }
  }

  @dialed.get_or_insert((server.host, server.port), []).push((id, server))
  ends = Ends { client: listed.sessions[id].client, server: server.host }
  for at, forward_id in forwards {
    invariant @has_answered_all_but(listed, forwards[at..])
    invariant @keeps_listeners_of(old self)
    invariant every socket: Socket {
      if @is_dialed(socket) { @listeners.find(socket) == (old self).listeners.find(socket) }
    }

    forward = listed.forwards[forward_id]
    socket = forward.socket_on(ends.entrance(forward))
    if socket.other_owner() is not none { continue }
    listener = Listener { forward: forward_id, socket }
    if @listeners.bind(listener) is some(rival) { @rivals[forward_id] = rival.forward }

    callers = @dialed.get((socket.host, socket.port)) else continue
    early = callers.filter(((_, dialed)) => dialed.overlaps(socket))
    (session, _) = early.first() else continue
    relies_on = @sessions_behind(listed, id)

    // If the port was taken, that may be the caller's doing, so it still has to wait. But there's
    // no point if this forward itself needs the server that was reached there.
    if @rivals.has(forward_id) and early.any(((caller, _)) => relies_on.has(caller)) { continue }
    fail TooEarly { session, sighting: Sighting { listener, relies_on } }
  }
}
