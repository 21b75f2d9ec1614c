// Lemmas that say why opening one more session doesn't move those that are open already.
part of opening

spec fn Opening.is_open(self, id: SessionId) -> Bool { @fates.get(id) is some(:open(_)) }

spec fn Opening.is_dialed(self, server: Socket) -> Bool {
  @dialed.get((server.host, server.port)) is some(callers)
    and any caller in callers { caller.1 == server }
}

spec fn Opening.knows_servers(self) -> Bool {
  every id: SessionId {
    if @fates.get(id) is some(:open(server)) { @is_dialed(server) }
  }
}

spec fn Opening.keeps_listeners_of(self, before: Opening) -> Bool {
  every socket: Socket {
    if before.listeners.find(socket) is some(listener) { @listeners.find(socket) == listener }
  }
}

spec fn Opening.grew_from(self, before: Opening) -> Bool {
  @keeps_listeners_of(before) and every id: SessionId {
    if before.is_open(id) { @fates.get(id) == before.fates.get(id) }
  }
}

proof fn keeps_way(before: Opening, now: Opening, listed: Inventory, start: Socket, count: Int) {
  require now.grew_from(before)
  claim if before.after(listed, start, count) is some(socket) {
    now.after(listed, start, count) == socket
  }

  if count > 0 { keeps_way(before, now, listed, start, count - 1) }
}

proof fn keeps_end(
  before: Opening,
  now: Opening,
  listed: Inventory,
  id: SessionId,
  server: Socket,
) {
  require now.grew_from(before),
    before.ends_at(listed, id, server),
    now.listeners.find(server) is none
  claim now.ends_at(listed, id, server)

  if before.arrival(listed, id) is some(start) {
    prove every steps: Steps {
      if before.after(listed, start, steps.count) == server {
        now.after(listed, start, steps.count) == server
      }
    } by {
      keeps_way(before, now, listed, start, steps.count)
    }
  }
}

proof fn stays_settled(before: Opening, now: Opening, listed: Inventory) {
  require now.grew_from(before)
  require every id: SessionId {
    if now.fates.get(id) is some(:open(server)) {
      before.ends_at(listed, id, server) and now.listeners.find(server) is none
    }
  }

  claim now.is_settled(listed)

  prove every id: SessionId {
    if now.fates.get(id) is some(:open(server)) { now.ends_at(listed, id, server) }
  } by {
    if now.fates.get(id) is some(:open(server)) { keeps_end(before, now, listed, id, server) }
  }
}
