// Makes up lists for other tests. Few machines and ports are used, so that they often collide.
import random { Rng }

pub const machines: List<Text> = ["a", "b", "c", "d"]

// A plain list has only the machines' first names, `localhost` and `*`, and so has longer chains.
pub type Style = plain | with_addresses

// An address as the list spells it, and what it means: an IP address, "localhost", "*", or "name"
// for a machine that's called by either of its names.
pub data Address { spelling: Text, meaning: Text }

// `machine` is none if the address is the dialer's own.
pub data Dial { machine: Text?, address: Address, port: Int }
pub data MadeForward { flag: Text, address: Address, port: Int, dial: Dial }

pub data MadeSession {
  name: Text,
  client: Text,
  dial: Dial,
  via: Text?,
  forwards: List<MadeForward>,
  command: Text? = none,  // the process number, if it's a command or one of its jumps
}

pub fn MadeSession.is_jump(self) -> Bool { @command is some(number) and number != @name }

pub fn pick<T: Copy>(edit rng: Rng, choices: [T]) -> T { choices[rng.below(choices.size)] }

fn ipv4(machine: Str) -> Text { "10.0.0.{machine.bytes[0]}" }
fn ipv6(machine: Str) -> Text { "fd00::{machine}" }

pub fn host_addresses(machine: Str) -> List<Text> { [ipv4(machine), ipv6(machine)] }

// These are on no `host` line.
pub const unlisted: List<Text> = ["172.17.0.1", "fd17::1"]

fn spelled(spelling: Str, meaning: Str) -> Address { Address { spelling, meaning } }

fn loopback_addresses() -> List<Address> {
  [
    spelled("localhost", "localhost"),
    spelled("LocalHost.", "localhost"),
    spelled("127.0.0.1", "127.0.0.1"),
    spelled("[::ffff:127.0.0.1]", "127.0.0.1"),
    spelled("[::1]", "::1"),
    spelled("127.0.0.2", "127.0.0.2"),
  ]
}

fn ip_addresses(machine: Str) -> List<Address> {
  [spelled(ipv4(machine), ipv4(machine)), spelled("[FD00:0::{machine}]", ipv6(machine))]
}

fn some_own_address(edit rng: Rng, style: Style) -> Address {
  if style == :plain { return spelled("localhost", "localhost") }
  pick(edit rng, loopback_addresses() + [spelled("0.0.0.0", "127.0.0.1"), spelled("[::]", "::1")])
}

fn some_address_of(edit rng: Rng, style: Style, machine: Str) -> Address {
  if style == :plain { return spelled(machine, "name") }
  names = [machine, "{machine}.example", "{machine}.Example."].map(name => spelled(name, "name"))
  pick(edit rng, names + ip_addresses(machine))
}

// Dials port 22, or a port from 101 to `top_port`.
pub fn some_dial(edit rng: Rng, style: Style, top_port: Int) -> Dial {
  port = if rng.below(3) == 0 { 22 } else { 101 + rng.below(top_port - 100) }
  if rng.below(2) == 0 {
    return Dial { machine: none, address: some_own_address(edit rng, style), port }
  }

  machine = pick(edit rng, machines)
  Dial { machine, address: some_address_of(edit rng, style, machine), port }
}

// The spelling has the colon that follows it, so that it's empty if there's no address.
fn some_bind_address(edit rng: Rng, style: Style) -> Address {
  usual = if rng.below(3) == 0 { spelled("*:", "*") } else { spelled("", "localhost") }
  if style == :plain { return usual }

  chosen = match rng.below(7) {
    0 => pick(edit rng, [spelled("", "*"), spelled("0.0.0.0", "0.0.0.0"), spelled("[::]", "::")])
    1 | 2 => pick(edit rng, loopback_addresses())
    3 | 4 => pick(edit rng, machines.flat_map(machine => ip_addresses(machine)))
    5 => pick(
      edit rng,
      unlisted.map(ip => spelled(if ip.contains(":") { "[{ip}]" } else { ip }, ip)),
    )
    else => return usual
  }

  spelled("{chosen.spelling}:", chosen.meaning)
}

pub fn some_forward(edit rng: Rng, style: Style, port: Int, top_port: Int) -> MadeForward {
  MadeForward {
    flag: pick(edit rng, ["-L", "-L", "-L", "-R", "-R", "-R", "-D"]),
    address: some_bind_address(edit rng, style),
    port,
    dial: some_dial(edit rng, style, top_port),
  }
}

fn Dial.text(self) -> Text { "{@address.spelling}:{@port}" }

pub fn MadeForward.text(self) -> Text {
  destination = if @flag == "-D" { "" } else { ":{@dial.text()}" }
  "{@flag} {@address.spelling}{@port}{destination}"
}

// Makes a command of a session, and returns its jumps and then the command itself.
pub fn some_command(
  edit rng: Rng,
  style: Style,
  top_port: Int,
  made: MadeSession,
  number: Text,
) -> List<MadeSession> {
  var sessions = List<MadeSession>(), via: Text? = none
  for jump in 1..=rng.below(3) {
    name = "{number}/{jump}"
    dial = some_dial(edit rng, style, top_port)
    sessions.push(MadeSession { ..made, name, dial, via, forwards: [], command: number })
    via = name
  }

  sessions + [MadeSession { ..made, name: number, via, command: number }]
}

fn command_text(made: MadeSession, sessions: [MadeSession]) -> Text {
  jumps = sessions.filter(each => each.is_jump() and each.command == made.command)
  list = jumps.sorted_by(jump => jump.name).map(jump => jump.dial.text()).join(",")
  var text = "on {made.client}\n{made.name} ssh -p {made.dial.port} {made.dial.address.spelling}"
  if not jumps.is_empty() { text.add(" -J {list}") }
  for forward in made.forwards { text.add(" {forward.text()}") }
  "{text}\n"
}

pub fn host_line(name: Str) -> Text { "host {name} {name}.example {ipv4(name)} {ipv6(name)}\n" }

// Its `session` line, and a line for each forward.
pub fn MadeSession.lines(self) -> Text {
  var text = "session {@name} from {@client} to {@dial.text()}"
  if @via is some(via) { text.add(" via {via}") }
  text.add("\n")
  for forward in @forwards { text.add("  {forward.text()}\n") }
  text
}

pub fn list_of(sessions: [MadeSession]) -> Text {
  var text = machines.map(name => host_line(name)).join("")
  for session in sessions {
    if session.command is none {
      text.add(session.lines())
    } else if not session.is_jump() {
      text.add(command_text(session, sessions))
    }
  }

  text
}

// Any list that parses, with whatever loops and duplicates chance puts in it.
pub fn tangle(seed: u64, style: Style) -> Text {
  var rng = random.new(seed), sessions = List<MadeSession>()
  top_port = 102 + rng.below(4)
  for index in 0..1 + rng.below(7) {
    var forwards = List<MadeForward>()
    for _ in 0..rng.below(4) {
      port = 101 + rng.below(top_port - 100)
      forwards.push(some_forward(edit rng, style, port, top_port))
    }

    client = pick(edit rng, machines)
    dial = some_dial(edit rng, style, top_port)
    sessions.push(MadeSession { name: "s{index}", client, dial, via: none, forwards })
  }

  for index in 0..sessions.size {
    jump = pick(edit rng, sessions)
    if jump.client == sessions[index].client and rng.below(2) == 0 {
      sessions[index].via = jump.name
    }
  }

  list_of(sessions)
}

// Each session goes out through the one before and comes back through it, so that the pipes double
// in thickness at each level. The two machines still need their `host` lines.
pub fn doubling(client: Str, server: Str, levels: Int) -> Text {
  var text = "session s0 from {client} to {server} -R 1000:{server}:22\n"
  for level in 1..=levels {
    text.add("session s{level} from {client} to localhost:{999 + level} via s{level - 1}")
    text.add(" -R {1000 + level}:{server}:22\n")
  }

  text
}
