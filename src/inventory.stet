// The hosts, sessions and forwarding rules, as they were listed. Nothing here is resolved yet.
import addr
import ./address { HostId, Interface, Port, Socket, Target }

pub type SessionId = index of Inventory.sessions
pub type ForwardId = index of Inventory.forwards

// What a tunnel is listed as.
pub type Source = session(SessionId) | forward(ForwardId)

pub type HostName = Text where is_host_name(it)

const name_bytes = ascii_set_where(c => c is 'a'..='z' | 'A'..='Z' | '0'..='9' | '.' | '-' | '_')

// split_host_port refuses an empty name, and shorthand for an address such as 127.1.
fn is_host_name(name: Str) -> Bool {
  addr.parse(name) is not none
    or (name.bytes.all(byte => name_bytes.has(byte)) and addr.split_host_port(name) is not none)
}

pub data Inventory {
  hosts: List<HostName> = [],
  host_ids: Map<Text, HostId> = Map(),  // by the canonical form of each name and address
  sessions: List<Session> = [],
  forwards: List<Forward> = [],
}

pub data Session {
  name: Text,
  line: Int,
  client: HostId,
  target: Target,
  via: SessionId?,     // the session that it jumps through, as with ssh -J
  command: SessionId,  // itself, or for a jump, the session of the command that has it
}

pub type Rule = local(Target) | remote(Target) | socks

pub data Forward {
  session: SessionId,
  line: Int,
  text: Text,  // as it was written, such as "-L 5432:localhost:5432"
  interface: Interface,
  port: Port,
  rule: Rule,
}

pub fn Forward.is_remote(self) -> Bool { @rule is :remote(_) }

// Whether it makes no difference which of the two a connection goes into.
pub fn Forward.does_same_as(self, other: Forward) -> Bool {
  @session == other.session and @rule == other.rule
}

pub fn Forward.socket_on(self, host: HostId) -> Socket {
  Socket { host, interface: @interface, port: @port }
}

pub fn Inventory.host_name(self, host: HostId) -> Str { @hosts[Int(host)] }

// Takes any of a machine's names or addresses. An IPv6 address may be in brackets.
pub fn Inventory.find_host(self, name: Str) -> HostId? {
  @host_ids.get(address.canonical(address.without_brackets(name)))
}

pub fn Inventory.find_session(self, name: Str) -> SessionId? {
  SessionId(try @sessions.find_where(session => session.name == name))
}

// Spells a socket as in "db:5432" or "[fd00::5]:5432".
pub fn Inventory.host_and_port(self, socket: Socket) -> Text {
  addr.join_host_port(@host_name(socket.host), u16(socket.port))
}

// The same, with its address if the name alone would mislead.
pub fn Inventory.socket_name(self, socket: Socket) -> Text {
  name = @host_and_port(socket)
  match socket.interface {
    :all => "{name} (*)"
    :outside(ip, _) if addr.parse(@host_name(socket.host)) == ip => name
    :wildcard(ip) | :loopback(ip) | :outside(ip, _) => "{name} ({ip})"
    :localhost | :by_name => name
  }
}
