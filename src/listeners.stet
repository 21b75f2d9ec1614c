// The ports that forwards hold, as each machine's kernel would keep them.
import ./address { HostId, Port, Socket }
import ./inventory { ForwardId }

pub data Listener { forward: ForwardId, socket: Socket }

pub type Listeners { by_port: Map<(HostId, Port), List<Listener>> = Map() }
  claim every key, held in @by_port {
    every listener in held { key == (listener.socket.host, listener.socket.port) }
  }
  // No machine can bind another's address.
  claim every _, held in @by_port {
    every listener in held { not listener.socket.is_on_anothers_address() }
  }
  // No two forwards hold the same port.
  claim every _, held in @by_port {
    every later in 0..held.size {
      every earlier in 0..later { not held[earlier].socket.overlaps(held[later].socket) }
    }
  }

pub fn Listeners.new() -> Listeners { Listeners {} }

pub spec fn Listeners.holds(self, listener: Listener) -> Bool {
  any _, held in @by_port { held.has(listener) }
}

pub proof fn held_apart(listeners: Listeners, one: Listener, other: Listener) {
  require listeners.holds(one), listeners.holds(other), one.socket.overlaps(other.socket)
  claim one == other
}

pub proof fn finds_itself(listeners: Listeners, listener: Listener) {
  require listeners.holds(listener)
  claim listeners.find(listener.socket) == listener
}

// Returns the listener that a connection to this socket would reach.
pub fn Listeners.find(self, socket: Socket) -> Listener? {
  claim match result {
    some(found) => @holds(found) and found.socket.overlaps(socket)
    none => every other: Listener {
      if @holds(other) { not other.socket.overlaps(socket) }
    }
  }

  // A machine's name never leads to a single address that its `host` line doesn't have.
  claim if socket.interface == :by_name and result is some(found) {
    match found.socket.interface {
      :outside(_, owner) => owner == socket.host
      :localhost | :loopback(_) => false
      :all | :wildcard(_) | :by_name => true
    }
  }

  // It does lead to a listener if there's one on a listed address, or on a wildcard.
  claim every other: Listener {
    if @holds(other)
        and socket == Socket { ..other.socket, interface: :by_name }
        and other.socket.interface is :all | :wildcard(_) | :outside(_, some(_)) {
      result is not none
    }
  }

  held = try @by_port.get((socket.host, socket.port))
  held.first_where(listener => listener.socket.overlaps(socket))
}

// Returns all the listeners that overlap this socket, beginning with the one that `find` does.
pub fn Listeners.find_all(self, socket: Socket) -> List<Listener> {
  held = @by_port.get((socket.host, socket.port)) else return []
  held.filter(listener => listener.socket.overlaps(socket))
}

// Gives the listener its port, or else returns the rival that already has it.
pub fn Listeners.bind(edit self, listener: Listener) -> Listener? {
  proved require not listener.socket.is_on_anothers_address()
  claim result == (old self).find(listener.socket)
  claim every other: Listener {
    @holds(other) == ((old self).holds(other) or (other == listener and result is none))
  }

  // A new listener only gets connections that no listener got before.
  claim every dialed: Socket {
    if (old self).find(dialed) is none and result is none and listener.socket.overlaps(dialed) {
      @find(dialed) == listener
    } else {
      @find(dialed) == (old self).find(dialed)
    }
  }

  socket = listener.socket
  if @find(socket) is some(rival) { return rival }
  @by_port.get_or_insert((socket.host, socket.port), []).push(listener)
  none
}

test "a port goes to the first listener that asks, on each machine" {
  here = Socket { host: HostId(0), interface: :localhost, port: 80 }
  first = Listener { forward: ForwardId(0), socket: here }
  var listeners = Listeners.new()
  expect listeners.bind(first) is none
  expect listeners.bind(Listener {
    forward: ForwardId(1),
    socket: Socket { ..here, interface: :all },
  }) == first

  expect listeners.bind(Listener {
    forward: ForwardId(2),
    socket: Socket { ..here, host: HostId(1) },
  }) is none

  expect listeners.find(here) == first
  expect listeners.find(Socket { ..here, interface: :by_name }) is none
}
