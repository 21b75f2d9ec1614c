// Makes up lists for other tests. Few machines and ports are used, so that they often collide.
import random { Rng }

pub const machines: List<Text> = ["a", "b", "c", "d"]

pub data Dial { host: Text, port: Int }
pub data MadeForward { flag: Text, is_public: Bool, port: Int, dial: Dial }

pub data MadeSession {
  name: Text,
  client: Text,
  dial: Dial,
  via: Text?,
  forwards: List<MadeForward>,
}

pub fn pick<T: Copy + Owned>(edit rng: Rng, choices: [T]) -> T { choices[rng.below(choices.size)] }

// Dials port 22, or a port from 101 to `top_port`.
pub fn some_dial(edit rng: Rng, top_port: Int) -> Dial {
  Dial {
    host: if rng.below(2) == 0 { "localhost" } else { pick(edit rng, machines) },
    port: if rng.below(3) == 0 { 22 } else { 101 + rng.below(top_port - 100) },
  }
}

pub fn some_forward(edit rng: Rng, port: Int, top_port: Int) -> MadeForward {
  MadeForward {
    flag: pick(edit rng, ["-L", "-L", "-L", "-R", "-R", "-R", "-D"].map(flag => "{flag}")),
    is_public: rng.below(3) == 0,
    port,
    dial: some_dial(edit rng, top_port),
  }
}

pub fn MadeForward.text(self) -> Text {
  address = if @is_public { "*:" } else { "" }
  destination = if @flag == "-D" { "" } else { ":{@dial.host}:{@dial.port}" }
  "{@flag} {address}{@port}{destination}"
}

pub fn list_of(sessions: [MadeSession]) -> Text {
  var text = machines.map(name => "host {name}\n").join("")
  for session in sessions {
    text.add(
      "session {session.name} from {session.client} to {session.dial.host}:{session.dial.port}"
    )
    if session.via is some(via) { text.add(" via {via}") }
    text.add("\n")
    for forward in session.forwards { text.add("  {forward.text()}\n") }
  }

  text
}

// Any list that parses, with whatever loops and duplicates chance puts in it.
pub fn tangle(seed: u64) -> Text {
  var rng = random.new(seed), sessions = List<MadeSession>()
  top_port = 102 + rng.below(4)
  for index in 0..1 + rng.below(7) {
    var forwards = List<MadeForward>()
    for _ in 0..rng.below(4) {
      port = 101 + rng.below(top_port - 100)
      forwards.push(some_forward(edit rng, port, top_port))
    }

    client = pick(edit rng, machines)
    dial = some_dial(edit rng, top_port)
    sessions.push(MadeSession { name: "s{index}", client, dial, via: none, forwards })
  }

  for index in 0..sessions.size {
    jump = pick(edit rng, sessions)
    if jump.client == sessions[index].client and rng.below(2) == 0 {
      sessions[index].via = jump.name
    }
  }

  list_of(sessions)
}
