// Where a listener listens, and where a connection arrives.
import addr { Addr }

pub type HostId = distinct Int
pub type Port = Int where 1 <= it <= 65535

// Gives every spelling of a name or an address the same text.
pub fn canonical(name: Str) -> Text {
  if addr.parse(name) is some(ip) { "{ip.unmapped()}" } else { name.lower_ascii().trim_suffix(".") }
}

// An IPv6 address has brackets around it wherever a port could follow.
pub fn without_brackets(name: Str) -> Str { name.strip_prefix("[")?.strip_suffix("]") else name }

// Which of a machine's addresses is meant.
pub type Interface =
  | all             // `*`, for a listener
  | wildcard(Addr)  // 0.0.0.0 or ::, for a listener on every address of that version of IP
  | localhost       // both 127.0.0.1 and ::1
  | loopback(Addr)
  | outside(Addr, owner: HostId?)  // the owner is the machine whose `host` line has it
  | by_name  // for a connection to a machine's name, which means those on its `host` line

pub data Socket { host: HostId, interface: Interface, port: Port }

// Whether a socket's address is on the `host` line of some other machine than its own.
pub spec fn Socket.is_on_anothers_address(self) -> Bool {
  @interface is :outside(_, some(owner)) and owner != @host
}

// Returns the machine that has this socket's address, if that isn't the socket's own. A listener
// can't be bound there.
pub fn Socket.other_owner(self) -> HostId? {
  :outside(_, owner) = @interface else return none
  if owner == @host { none } else { owner }
}

// What a session or a forward dials. `own` is localhost or a loopback address, which names no
// machine until we know who dials it.
pub type Target = own(Interface, Port) | named(Socket)

// Returns where a connection to this target arrives when the machine `dialer` makes it.
pub fn Target.seen_from(self, dialer: HostId) -> Socket {
  claim match self {
    :own(interface, port) => result == Socket { host: dialer, interface, port }
    :named(socket) => result == socket
  }

  match self {
    :own(interface, port) => Socket { host: dialer, interface, port }
    :named(socket) => socket
  }
}

pub fn Interface.of(ip: Addr, owner: HostId?) -> Interface {
  match ip {
    :v4(0) | :v6(0, 0) => :wildcard(ip)
    _ if ip.scope() == :loopback => :loopback(ip)
    else => :outside(ip, owner)
  }
}

pub fn Interface.is_loopback(self) -> Bool { self is :localhost | :loopback(_) }

pub const localhost_v4: Addr = :v4(0x7f00_0001)
pub const localhost_v6: Addr = :v6(0, 1)

fn is_localhost(ip: Addr) -> Bool { ip == localhost_v4 or ip == localhost_v6 }

// The IP address, if just one was written.
pub fn Interface.ip(self) -> Addr? {
  match self {
    :wildcard(ip) | :loopback(ip) | :outside(ip, _) => ip
    :all | :localhost | :by_name => none
  }
}

fn Interface.overlaps(self, other: Interface) -> Bool {
  match (self, other) {
    (:all, _) | (_, :all) | (:localhost, :localhost) | (:by_name, :by_name) => true
    (:wildcard(_), _) | (_, :wildcard(_)) => {
      (some(a), some(b)) = (@ip(), other.ip()) else return true
      (a is :v4(_)) == (b is :v4(_))
    }
    (:localhost, :loopback(ip)) | (:loopback(ip), :localhost) => is_localhost(ip)
    (:loopback(a), :loopback(b)) | (:outside(a, _), :outside(b, _)) => a == b
    // No listener is bound on another machine's address, so any owner is the machine that's named.
    (:by_name, :outside(_, owner)) | (:outside(_, owner), :by_name) => owner is not none
    else => false
  }
}

// Two listeners that overlap can't both have the port, and a connection reaches a listener that it
// overlaps.
pub fn Socket.overlaps(self, other: Socket) -> Bool {
  claim if self == other { result }
  claim if @host == other.host and @port == other.port and @interface == :all { result }
  claim if @host != other.host or @port != other.port { not result }

  // Nothing from outside reaches a listener that's only on loopback.
  claim if @interface.is_loopback() and other.interface is :outside(_, _) | :by_name { not result }

  @host == other.host and @port == other.port and @interface.overlaps(other.interface)
}

pub proof fn overlap_is_mutual(a: Socket, b: Socket) { claim a.overlaps(b) == b.overlaps(a) }

// Whether a kernel gives a listener on `bound` the connections to `ip`, or keeps another listener
// off it. 0.0.0.0 has every IPv4 address, and :: has only IPv6 ones, because ssh asks for that.
spec fn has_address(bound: Addr, ip: Addr) -> Bool {
  bound == ip or (bound == :v4(0) and ip is :v4(_)) or (bound == :v6(0, 0) and ip is :v6(_, _))
}

// Two IP addresses overlap if one has the other, and never otherwise.
pub proof fn addresses_overlap_exactly(a: Addr, a_owner: HostId?, b: Addr, b_owner: HostId?) {
  claim Interface.of(a, a_owner).overlaps(Interface.of(b, b_owner))
    == (has_address(a, b) or has_address(b, a))
}
