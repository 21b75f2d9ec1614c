// Terms for the proof that each forward of an open session asks for its port just once.
part of opening

// Whether `ids` has the session's forwards that come before `limit`, in order.
spec fn are_forwards_of(
  listed: Inventory,
  session: SessionId,
  ids: [ForwardId],
  limit: Int,
) -> Bool {
  (every id: ForwardId {
    ids.has(id)
      == (Int(id) < limit
        and listed.forwards.get(Int(id)) is some(forward)
        and forward.session == session)
  })
    and every later in 0..ids.size {
      every earlier in 0..later { Int(ids[earlier]) < Int(ids[later]) }
    }
}

spec fn Opening.has_answered_all_but(self, listed: Inventory, pending: [ForwardId]) -> Bool {
  (every listener: Listener {
    if @listeners.holds(listener) {
      @request(listed, listener.forward) == listener and not pending.has(listener.forward)
    }
  })
    and every id: ForwardId {
      if @request(listed, id) is some(listener) and not pending.has(id) {
        @answers(listener)
      } else {
        not @rivals.has(id)
      }
    }
}
