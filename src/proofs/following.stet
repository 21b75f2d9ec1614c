// Lemmas about following a connection from one listener to the next.
part of opening

spec fn Opening.is_held_by(self, forwards: Set<ForwardId>, socket: Socket) -> Bool {
  @listeners.find(socket) is some(listener) and forwards.has(listener.forward)
}

// Whether each of these forwards dials one of them.
spec fn Opening.is_trap(self, listed: Inventory, forwards: Set<ForwardId>) -> Bool {
  every id in forwards {
    @passes_to(listed, id) is some(:reaches(next)) and @is_held_by(forwards, next)
  }
}

proof fn stays_in(
  opening: Opening,
  listed: Inventory,
  trap: Set<ForwardId>,
  start: Socket,
  count: Int,
) {
  require opening.is_trap(listed, trap), opening.is_held_by(trap, start)
  claim opening.after(listed, start, count) is some(socket) and opening.is_held_by(trap, socket)

  if count > 0 { stays_in(opening, listed, trap, start, count - 1) }
}

proof fn never_leaves(opening: Opening, listed: Inventory, trap: Set<ForwardId>, start: Socket) {
  require opening.is_trap(listed, trap), opening.is_held_by(trap, start)
  claim opening.leads_to(listed, start, :circles)

  prove every steps: Steps { opening.after(listed, start, steps.count) is not none } by {
    stays_in(opening, listed, trap, start, steps.count)
  }
}

// Whether a connection passes just this many forwards, and then comes out like this.
spec fn Opening.stops(
  self,
  listed: Inventory,
  start: Socket,
  count: Int,
  outcome: Outcome,
) -> Bool {
  socket = @after(listed, start, count) else return false
  match outcome {
    :reaches(end) => end == socket and @listeners.find(socket) is none
    :proxy(_) => @step(listed, socket) == outcome
    :circles => false
  }
}

proof fn stays_out(
  opening: Opening,
  listed: Inventory,
  start: Socket,
  last: Int,
  outcome: Outcome,
  count: Int,
) {
  require opening.stops(listed, start, last, outcome), max(last, 0) < count
  claim opening.after(listed, start, count) is none
  decreases count

  if count > max(last, 0) + 1 { stays_out(opening, listed, start, last, outcome, count - 1) }
}

proof fn stops_once(
  opening: Opening,
  listed: Inventory,
  start: Socket,
  last: Int,
  one: Outcome,
  other: Outcome,
) {
  require opening.stops(listed, start, last, one), opening.leads_to(listed, start, other)
  claim one == other

  beyond = Steps { count: max(last, 0) + 1 }
  stays_out(opening, listed, start, last, one, beyond.count)
  prove other is not :circles
  prove every steps: Steps {
    if opening.stops(listed, start, steps.count, other) { one == other }
  } by {
    if max(last, 0) < steps.count { stays_out(opening, listed, start, last, one, steps.count) }
    if max(steps.count, 0) < last { stays_out(opening, listed, start, steps.count, other, last) }
  }
}

// A connection comes out in only one way, so `leads_to` leaves no choice.
pub proof fn has_one_outcome(
  opening: Opening,
  listed: Inventory,
  start: Socket,
  one: Outcome,
  other: Outcome,
) {
  require opening.leads_to(listed, start, one), opening.leads_to(listed, start, other)
  claim one == other

  prove every steps: Steps {
    if opening.stops(listed, start, steps.count, one) { one == other }
  } by {
    stops_once(opening, listed, start, steps.count, one, other)
  }

  prove every steps: Steps {
    if opening.stops(listed, start, steps.count, other) { one == other }
  } by {
    stops_once(opening, listed, start, steps.count, other, one)
  }
}

proof fn one_more_step(
  opening: Opening,
  listed: Inventory,
  start: Socket,
  next: Socket,
  count: Int,
) {
  require opening.step(listed, start) == :reaches(next), count >= 0
  claim opening.after(listed, start, count + 1) == opening.after(listed, next, count)

  if count > 0 { one_more_step(opening, listed, start, next, count - 1) }
}

// A connection to a listener leads wherever its forward's own connection does.
pub proof fn leads_on(opening: Opening, listed: Inventory, start: Socket, outcome: Outcome) {
  require match opening.step(listed, start) {
    some(:reaches(next)) => opening.leads_to(listed, next, outcome)
    other => other == outcome
  }

  claim opening.leads_to(listed, start, outcome)

  if opening.step(listed, start) is some(:reaches(next)) {
    prove every steps: Steps {
      if opening.stops(listed, next, steps.count, outcome) {
        opening.leads_to(listed, start, outcome)
      }
    } by {
      one_more_step(opening, listed, start, next, max(steps.count, 0))
    }
  }
}
