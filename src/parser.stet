// Reads an inventory. README.md describes the format.
import addr
import unicode
import ./address { HostId, Interface, Port, Socket, Target, canonical }
import ./inventory { Forward, HostName, Inventory, Rule, Session, SessionId }
import ./pasted
import ./ssh { Command }
import ./written

pub data BadLine { line: Int, message: Text }

const ssh_port = 22
const session_form = "expected `session NAME from HOST to HOST[:PORT] [via SESSION]`"

type Parser {
  inventory: Inventory = Inventory {},
  host_lines: Size = 0,  // The hosts that commands and `on` make come after these.
  session_ids: Map<Text, SessionId> = Map(),
  line: Int = 0,
  runs_on: Text = "here",
}

type Line =
  | skipped
  | helper
  | on(host: Text)
  | command(name: Text, client: Text, Command)
  | session(words: [Str])
  | forwards(words: [Str])

// Which hosts a line may use. A `session` line and its forwards need real `host` lines, so that a
// typo is an error and not a new machine.
type Allowed = listed_hosts | any_host

// What a forward on a line of its own comes below.
type Above = nothing | session(SessionId) | command

// A line may mention what's listed below it, so this takes three passes. Each goes through the
// whole list, and so a mistake that an earlier pass finds is reported first, wherever it is.
pub fn parse(text: Str) -> Inventory {
  var parser = Parser {}
  texts = text.trim_prefix("\u{feff}").lines()
  words = texts.map(line => line.cut('#').0.words().list())
  lines = parser.declare_names(texts, words)
  parser.make_missing_hosts(lines)
  parser.read_tunnels(lines)

  // `via` may name a later session, so this has to wait until they've all been read.
  for session in parser.inventory.sessions { check_jump(parser.inventory, session) }

  take parser.inventory
}

// The first pass tells what kind each line is, and collects the `host` lines and the sessions'
// names.
fn Parser.declare_names(edit self, texts: [Str], words: [List<Str>]) -> List<Line> {
  var lines = List<Line>()
  for index, text in texts {
    @line = index + 1
    lines.push(@declare(text, words[index]))
  }

  lines
}

// The second pass adds the hosts that only a command or `on` names. It can't tell which those are
// until every `host` line is known.
fn Parser.make_missing_hosts(edit self, lines: [Line]) {
  @host_lines = @inventory.hosts.size
  for index, line in lines {
    @line = index + 1
    @make_hosts(line)
  }
}

// The third pass reads the sessions and forwards. It comes last because a listener may be on the
// address of a host that the second pass made.
fn Parser.read_tunnels(edit self, lines: [Line]) {
  var above = Above.nothing
  for index, line in lines {
    @line = index + 1
    match line {
      :skipped | :on(_) => {}
      :helper => above = :command
      :command(name, client, command) => {
        @read_command(name, client, command)
        above = :command
      }
      :session(words) => above = :session(@read_session(words))
      :forwards(words) => @read_forwards(words, above)
    }
  }
}

fn Parser.error(self, message: Str) -> BadLine { BadLine { line: @line, message } }

// A command's line may be long, so its mistakes say which part they're in.
fn BadLine.within(self, part: ssh.Part) -> BadLine {
  BadLine { ..self, message: "in `{part.text()}`: {@message}" }
}

// Tells what kind of line this is, and declares the host or session that it names.
fn Parser.declare(edit self, text: Str, words: [Str]) -> Line {
  match words {
    [] => {}
    ["host", ..] => @declare_host(words[1..])
    ["session", ..] => {
      if words.get(1) is some(name) { @declare_session(name) }
      return :session(words)
    }
    ["on", host] => {
      @runs_on = host
      return :on(host)
    }
    ["on", ..] => fail @error("expected `on HOST`")
    ["-L" | "-R" | "-D", ..] => return :forwards(words)
    else => return @declare_command(text) else :forwards(words)
  }

  :skipped
}

// Returns none if the line isn't a command.
fn Parser.declare_command(edit self, text: Str) -> Line? {
  found = try (pasted.read(text) catch e { fail @error(e.message) })
  command = found.command else return :helper
  name = found.process else "line{@line}"
  for jump in 1..=command.parts.count(part => part is :jump(_)) {
    @declare_session(jump_name(name, jump))
  }

  @declare_session(name)
  :command(name, @runs_on, command)
}

fn jump_name(command: Str, number: Int) -> Text { "{command}/{number}" }

// The interface that a canonical name or address stands for.
fn Parser.interface_of(self, name: Str) -> Interface {
  if name == "localhost" { return :localhost }
  ip = addr.parse(name) else return :by_name
  Interface.of(ip, @inventory.host_ids.get("{ip}"))
}

fn Parser.read_host_name(self, word: Str) -> HostName {
  HostName.of(word) else fail @error("`{word}` isn't a host name or an IP address")
}

fn Parser.declare_host(edit self, names: [Str]) {
  [first, ..] = names else fail @error("expected `host NAME [OTHER NAMES AND ADDRESSES]`")
  id = HostId(@inventory.hosts.size)
  @inventory.hosts.push(@read_host_name(first))
  for name in names {
    key = canonical(@read_host_name(name))
    if @interface_of(key) is not :outside(_, _) | :by_name {
      fail @error("`{name}` can't name a host, since every machine has that address")
    }

    owner = @inventory.host_ids.get_or_insert(key, id)
    if owner != id {
      fail @error("`{name}` already names the host {@inventory.host_name(owner)}")
    }
  }
}

// Gives each host that a command or `on` uses a `host` line of its own, unless it has one.
fn Parser.make_hosts(edit self, line: Line) {
  match line {
    :on(host) => @make_host(host)
    :command(_, client, command) => {
      @make_host(client)
      for part in command.parts {
        host = part.host() else continue
        if @interface_of(canonical(host)) is not :outside(_, _) | :by_name { continue }
        @make_host(host) catch e { fail e.within(part) }
      }
    }
    :skipped | :helper | :session(_) | :forwards(_) => {}
  }
}

fn Parser.make_host(edit self, name: Str) {
  if not @inventory.host_ids.has(canonical(name)) { @declare_host([name]) }
}

fn Parser.declare_session(edit self, name: Str) {
  if not name.char_list().all(unicode.is_printable) {
    fail @error("a session's name has to be printable")
  }

  if @session_ids.has(name) { fail @error("there's already a session called {name}") }
  @session_ids[name] = SessionId(@session_ids.size)
}

fn Parser.find_host(self, name: Str, allowed: Allowed) -> HostId {
  if @inventory.host_ids.get(canonical(name)) is some(id)
      and (allowed == :any_host or Int(id) < @host_lines) {
    return id
  }

  fail @error("no `host` line has the name `{name}`")
}

fn Parser.read_port(self, text: Str) -> Port {
  if text.parse_digits(10) is some(number) and Port.of(number) is some(port) { return port }
  fail @error("`{text}` isn't a port from 1 to 65535")
}

fn Parser.read_target(self, name: Str, port: Port, allowed: Allowed) -> Target {
  interface = @interface_of(canonical(name))
  match interface {
    // Dialing 0.0.0.0 reaches 127.0.0.1, and dialing :: reaches ::1.
    :wildcard(:v4(_)) => :own(:loopback(address.localhost_v4), port)
    :wildcard(:v6(_, _)) => :own(:loopback(address.localhost_v6), port)
    :localhost | :loopback(_) => :own(interface, port)
    :outside(_, _) | :by_name => :named(Socket { host: @find_host(name, allowed), interface, port })
    :all => panic("only a listener's address is read as *")
  }
}

fn Parser.read_bind_address(self, name: Str) -> Interface {
  if name is "" | "*" { return :all }
  interface = @interface_of(canonical(name))
  if interface is :by_name {
    fail @error("a listener's address has to be *, localhost or an IP address, and not `{name}`")
  }

  interface
}

fn Parser.read_command(edit self, name: Str, client_name: Str, command: Command) {
  client = @find_host(client_name, :any_host)
  id = @session_ids.get(name) else panic("it was declared")
  var via: SessionId? = none
  var jumps = 0
  for part in command.parts {
    :jump(server) = part else continue
    jumps += 1
    target = @read_server(server, "expected `[USER@]HOST[:PORT]`", :any_host) catch e {
      fail e.within(part)
    }

    session = Session {
      name: jump_name(name, jumps),
      line: @line,
      client,
      target,
      via,
      command: id,
    }

    via = SessionId(@inventory.sessions.size)
    @inventory.sessions.push(session)
  }

  port = if command.port is some(text) { @read_port(text) } else { ssh_port }
  target = @read_target(command.destination(), port, :any_host)
  @inventory.sessions.push(Session { name, line: @line, client, target, via, command: id })

  for part in command.parts {
    :forward(rule) = part else continue
    usual: Interface = if command.shares_ports and rule.flag != "-R" { :all } else { :localhost }
    forward = @read_forward(rule, id, usual, :any_host) catch e { fail e.within(part) }
    @inventory.forwards.push(forward)
  }
}

fn Parser.read_session(edit self, words: [Str]) -> SessionId {
  [_, name, "from", client, "to", server, ..] = words else fail @error(session_form)
  var via: SessionId? = none, rest = words[6..]
  if rest is ["via", ..] {
    jump = rest.get(1) else fail @error(session_form)
    via = @session_ids.get(jump) else fail @error("there's no session called {jump}")
    rest = rest[2..]
  }

  target = @read_server(written.Server.of(server), session_form, :listed_hosts)
  id = SessionId(@inventory.sessions.size)
  @inventory.sessions.push(Session {
    name,
    line: @line,
    client: @find_host(client, :listed_hosts),
    target,
    via,
    command: id,
  })

  @read_forwards(rest, :session(id))
  id
}

// Fails with `complaint` unless it's HOST[:PORT].
fn Parser.read_server(self, server: written.Server, complaint: Str, allowed: Allowed) -> Target {
  host = server.host else fail @error(complaint)
  match server.after_host {
    [] => @read_target(host, ssh_port, allowed)
    [port] => @read_target(host, @read_port(port), allowed)
    else => fail @error(complaint)
  }
}

fn Parser.read_forwards(edit self, words: [Str], above: Above) {
  for pair in words.chunks(2) {
    flag = pair[0]
    if flag is not "-L" | "-R" | "-D" {
      fail @error("expected a host, a session, or -L, -R or -D and a space, but found `{flag}`")
    }

    spec = pair.get(1) else fail @error(forward_form(flag))
    session = match above {
      :session(id) => id
      :command => fail @error("`{flag} {spec}` has to be on its command's own line")
      :nothing => fail @error("a forward has to come after its session")
    }

    forward = @read_forward(written.Forward.of(flag, spec), session, :localhost, :listed_hosts)
    @inventory.forwards.push(forward)
  }
}

fn forward_form(flag: Str) -> Text {
  destination = if flag == "-D" { "" } else { ":HOST:PORT" }
  "expected `{flag} [ADDRESS:]PORT{destination}`"
}

// `usual` is where it listens if it doesn't say.
fn Parser.read_forward(
  self,
  forward: written.Forward,
  session: SessionId,
  usual: Interface,
  allowed: Allowed,
) -> Forward {
  listens = forward.listens else fail @error(forward_form(forward.flag))
  rule: Rule = match forward.dials {
    none if forward.flag == "-D" => :socks
    some(to) if forward.flag == "-L" => :local(@read_target(to.host, @read_port(to.port), allowed))
    some(to) if forward.flag == "-R" => :remote(@read_target(to.host, @read_port(to.port), allowed))
    else => fail @error(forward_form(forward.flag))
  }

  Forward {
    session,
    line: @line,
    text: forward.text,
    interface: if listens.address is some(name) { @read_bind_address(name) } else { usual },
    port: @read_port(listens.port),
    rule,
  }
}

fn check_jump(inventory: Inventory, session: Session) {
  via = session.via else return
  jump = inventory.sessions[via]
  if jump.command != via and jump.command != session.command {
    fail BadLine {
      line: session.line,
      message: "`via` can't name {jump.name}, since a jump carries only its own command",
    }
  }

  // A jump enters its session at the client's end, so both have to start on the same machine.
  if jump.client != session.client {
    start = inventory.host_name(jump.client)
    fail BadLine {
      line: session.line,
      message: "to go via {jump.name}, {session.name} has to start where that does, on {start}",
    }
  }
}
