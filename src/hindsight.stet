// What one round of opening the sessions teaches the next.
//
// Nobody knows where a -R forward listens until its session is open, so another session can be
// opened before a forward that it needs:
//
//     session visit from laptop to gate:2222
//     session home from pi to gate -R *:2222:localhost:22
//
// The first round takes gate:2222 for an SSH server, and ends visit there. Then home asks for that
// port, and the round fails with TooEarly. The next round expects the listener that was sighted, so
// visit waits for home, and ends on pi. opening.tests follows each list in this file round by
// round.
part of opening

// A session took a port for an SSH server's, and then a -R forward asked for that port.
type TooEarly { session: SessionId, sighting: Sighting }

// Where a -R forward asked to listen, which is only right if these sessions ended in the right
// places.
data Sighting { listener: Listener, relies_on: Set<SessionId> }

type Hindsight {
  sightings: List<Sighting> = [],
  mistakes: Set<(SessionId, ForwardId)> = Set(),  // each session that was too early, and for what
}

fn Hindsight.listeners(self) -> List<Listener> { @sightings.map(seen => seen.listener) }

// A session that opened too early may have ended on the wrong machine, so the sightings that rely
// on it are forgotten:
//
//     session edge from laptop to gate:2222
//     session visit from laptop to gate:2223 -R *:2222:app:22
//     session relay from laptop to gate via edge -R *:2223:pi:22
//
// visit's forward is first seen on gate, where edge would wait for it. But visit really ends on pi.
//
// Sightings are only forgotten the first time that a mistake is made, or these two would take turns
// at being too early for ever. Once both sightings are kept, each waits for the other:
//
//     session one from laptop to gate:2222 -R *:2223:gate:22
//     session two from laptop to gate:2223 -R *:2222:gate:22
//
// So the rounds end, because each adds a sighting, and only a new mistake removes any.
fn Hindsight.learn(edit self, early: TooEarly) {
  mistake = (early.session, early.sighting.listener.forward)
  if not @mistakes.has(mistake) {
    @mistakes.add(mistake)
    @sightings.retain(seen => not seen.relies_on.has(early.session))
  }

  @sightings.push(early.sighting)
}

// An open session, and all those that its traffic travels through.
fn Opening.sessions_behind(self, listed: Inventory, id: SessionId) -> Set<SessionId> {
  behind = graph.reachable([Source.session(id)], source => {
    carrier: SessionId? = match source {
      :session(each) => listed.sessions[each].via
      :forward(each) => listed.forwards[each].session
    }

    var next = List<Source>()
    if carrier is some(session) { next.push(:session(session)) }
    if @entered_by(listed, source) is some(forward) { next.push(:forward(forward)) }
    next
  })

  Set.of(behind.filter_map(source => if source is :session(session) { session } else { none }))
}
