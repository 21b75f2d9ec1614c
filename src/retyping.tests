// Makes up ssh commands, spelled in all the ways that ssh allows, and compares them with the same
// connections as `host` and `session` lines.
import random { Rng }
import ./findings
import ./parser
import ./report
import ./traced { Traced, network_of }
import ./tunnels
import ./worlds { Dial, MadeForward, MadeSession, Style, pick }

// `dials` are in the order that they're written in.
data Phrase { text: Text, dials: List<Dial> = [], forward: MadeForward? = none }

// The same list, written in both ways.
data Lists {
  typed: Text = "",
  retyped: Text = "",
  hosts: Text = "",         // the `host` lines that only the retyped one needs
  listed: List<Text> = [],  // the machines with real `host` lines
  made_hosts: Set<Text> = Set(),
  rules: List<Text> = [],
}

// Something that would change the answer if it were read as an option.
fn decoy(edit rng: Rng) -> Text {
  pick(edit rng, ["-L9:x:9", "-D9", "-Jx", "-Wx:9", "-p9", "-g", "-oPort=9", "-Z", "--", "x"])
}

fn quoted(edit rng: Rng, text: Str) -> Text {
  mark = pick(edit rng, ["", "", "'", "\""])
  "{mark}{text}{mark}"
}

fn option(edit rng: Rng, letter: Str, value: Str) -> Text {
  bundle = pick(edit rng, ["", "", "fN", "4v", "qTt"])
  space = pick(edit rng, ["", " "])
  "-{bundle}{letter}{space}{quoted(edit rng, value)}"
}

fn setting(edit rng: Rng, key: Str, value: Str) -> Text {
  spelling = pick(edit rng, [key, key.lower_ascii(), key.upper_ascii()])
  between = pick(edit rng, ["=", " ", " = "])
  option(edit rng, "o", "{spelling}{between}{value}")
}

fn option_or_setting(edit rng: Rng, letter: Str, key: Str, value: Str) -> Text {
  if rng.below(2) == 0 { option(edit rng, letter, value) } else { setting(edit rng, key, value) }
}

fn passed_over(edit rng: Rng, keeps_quotes: Bool) -> Phrase {
  letter = pick(edit rng, ["B", "b", "c", "E", "e", "F", "I", "i", "l", "m", "S", "w"])
  value = decoy(edit rng)
  if keeps_quotes and rng.below(2) == 0 {
    start = pick(edit rng, ["-{letter}", "-N{letter} ", "-o User=", "-o User "])
    mark = pick(edit rng, ["'", "\""])
    more = pick(edit rng, [" ", " # ", " ssh "]) + decoy(edit rng)
    return Phrase { text: "{start}{mark}{value}{more}{mark}" }
  }

  Phrase { text: option_or_setting(edit rng, letter, "User", value) }
}

// A typed command has no process number, and is named for its line.
fn is_typed(made: MadeSession) -> Bool { made.name.starts_with("line") }

fn with_user(edit rng: Rng, host: Str) -> Text {
  pick(edit rng, ["", "ann@", "ann@example@"]) + host
}

// `sessions` are a command's jumps and then itself.
fn phrases_of(edit rng: Rng, sessions: [MadeSession], shares_ports: Bool) -> List<Phrase> {
  (jumps, made) = (sessions[..sessions.size - 1], sessions[sessions.size - 1])
  var phrases = List<Phrase>(), servers = List<Text>()
  for forward in made.forwards {
    text = option(edit rng, forward.flag[1..], forward.text()[3..])
    phrases.push(Phrase {
      text,
      dials: if forward.flag == "-D" { [] } else { [forward.dial] },
      forward,
    })
  }

  for jump in jumps {
    port = if jump.dial.port == 22 { "" } else { ":{jump.dial.port}" }
    servers.push(with_user(edit rng, "{jump.dial.address.spelling}{port}"))
  }

  if not jumps.is_empty() or rng.below(4) == 0 {
    list = if jumps.is_empty() { "none" } else { servers.join(",") }
    text = option_or_setting(edit rng, "J", "ProxyJump", list)
    phrases.push(Phrase { text, dials: jumps.map(jump => jump.dial) })
  }

  if made.dial.port != 22 or rng.below(4) == 0 {
    first = option_or_setting(edit rng, "p", "Port", "{made.dial.port}")
    phrases.push(Phrase { text: first + pick(edit rng, ["", " -p 9", " -o Port=9"]) })
  }

  if shares_ports {
    phrases.push(Phrase { text: pick(edit rng, ["-g", "-fgN"]) })
  }

  for _ in 0..rng.below(3) { phrases.push(passed_over(edit rng, is_typed(made))) }
  rng.shuffle(edit phrases)

  destination = with_user(edit rng, made.dial.address.spelling)
  if rng.below(4) == 0 {
    phrases.push(Phrase { text: "-- {destination} {decoy(edit rng)}", dials: [made.dial] })
  } else {
    phrases.insert(rng.below(phrases.size + 1), Phrase { text: destination, dials: [made.dial] })
    if rng.below(2) == 0 {
      phrases.push(Phrase { text: "{pick(edit rng, ["--", "top", "#"])} {decoy(edit rng)}" })
    }
  }

  phrases
}

fn Lists.use_host(edit self, machine: Str, name: Str) {
  key = name.lower_ascii().trim_suffix(".")
  if @listed.has(machine) or @made_hosts.has(key) { return }
  @made_hosts.add(key)
  @hosts.add("host {name}\n")
}

fn Lists.add_command(edit self, edit rng: Rng, take sessions: List<MadeSession>) {
  shares_ports = rng.below(3) == 0
  phrases = phrases_of(edit rng, sessions, shares_ports)
  edit made = sessions[sessions.size - 1]
  @typed.add("on {made.client}\n")
  number = if is_typed(made) { "" } else { "{made.name} " }
  @typed.add("{number}ssh {phrases.map(phrase => phrase.text).join(" ")}\n")
  if rng.below(3) == 0 { @typed.add("{number}ssh -L 9:x:9 -W [x]:22 y\n") }

  @use_host(made.client, made.client)
  for dial in phrases.flat_map(phrase => phrase.dials) {
    if dial.machine is some(machine) {
      @use_host(machine, dial.address.spelling.trim_chars(brackets))
    }
  }

  made.forwards = phrases.filter_map(phrase => phrase.forward)
  @rules.append(made.forwards.map(forward => forward.text()))
  for edit forward in made.forwards {
    if shares_ports and forward.flag != "-R" and forward.address.spelling == "" {
      forward.address.spelling = "*:"
    }
  }

  // Pipes lie side by side in the order of their lines, so these stay on one, as a command's are.
  for session in sessions { @retyped.add(session.lines().replace("\n  ", " ")) }
}

const brackets = ascii_set("[]")

fn some_lists(seed: u64, style: Style, has_numbers: Bool) -> Lists {
  var rng = random.new(seed), lists = Lists {}
  lists.listed = worlds.machines.filter(_ => rng.below(2) == 0)
  for number in 0..1 + rng.below(5) {
    var forwards = List<MadeForward>()
    for _ in 0..rng.below(4) {
      port = 101 + rng.below(4)
      forwards.push(worlds.some_forward(edit rng, style, port, 104))
    }

    client = pick(edit rng, worlds.machines)
    dial = worlds.some_dial(edit rng, style, 104)
    made = MadeSession { name: "", client, dial, via: none, forwards }
    name = if has_numbers { "{number}" } else { "line{lists.typed.lines().size + 2}" }
    sessions = worlds.some_command(edit rng, style, 104, made, name)
    lists.add_command(edit rng, sessions)
  }

  real = lists.listed.map(machine => worlds.host_line(machine)).join("")
  Lists { ..lists, typed: lists.typed + real, retyped: real + lists.hosts + lists.retyped }
}

test "commands give the same answers as host and session lines" (seed: u64) {
  lists = some_lists(seed, each(Style.all), has_numbers: each(true, false))
  typed = network_of(lists.typed)
  expect typed.listed.forwards.map(forward => forward.text) == lists.rules

  // With -g, a rule is retyped with a * that the command doesn't show.
  var listed = parser.parse(lists.retyped)
  for at, rule in lists.rules { listed.forwards[at].text = rule }
  retyped = tunnels.resolve(listed)

  expect typed.listed.hosts == retyped.listed.hosts
  expect typed.tunnels == retyped.tunnels
  (one, other) = (Traced.of(typed), Traced.of(retyped))
  expect report.text(one.shown()) == report.text(other.shown())

  // Messages have line numbers, and a picture shows them.
  flagged = findings.find(typed).size
  expect flagged == findings.find(retyped).size
  if flagged == 0 { expect one.drawn() == other.drawn() }
}
