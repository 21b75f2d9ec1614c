// What's read from a command's arguments, or why they're refused.
import ./pasted

pub fn reading(arguments: Str) -> Text {
  read = pasted.read("ssh {arguments}") catch e { return e.message }
  command = (read else panic("it begins with ssh")).command else return "helper"
  var found = command.parts.map(part => match part {
    :forward(forward) => "{forward.text}"
    :jump(server) => "via {server.text}"
    :destination(host) => "to {host}"
  })

  if command.port is some(port) { found.push("port {port}") }
  if command.shares_ports { found.push("shared") }
  found.join(", ")
}

test "options may be bundled, attached, and before or after the destination" {
  expect reading(each("-f -N -L 1:db:2 gate", "-fNL 1:db:2 gate", "-fNL1:db:2 gate"))
    == "-L 1:db:2, to gate"
  expect reading("-D1 gate -vgR 2:db:3 -p2201") == "-D 1, to gate, -R 2:db:3, port 2201, shared"
}

test "a destination's user is dropped" {
  expect reading(each("gate", "ann@gate", "ann@example.com@gate")) == "to gate"
  expect reading(each("fd00::5", "ann@[fd00::5]")) == "to fd00::5"
  word = each("@gate", "ann@", "-", "-D1")
  expect reading("-- {word}") == "expected `[USER@]HOST`, but found `{word}`"
}

test "options stop at -- or at the remote command" {
  expect reading(each("gate watch -D 1", "gate -- -D 1", "-- gate -D 1", "gate - -D 1 -Z"))
    == "to gate"
  expect reading("-l -- gate -D 1") == "to gate, -D 1"
}

test "the first port wins, however it's spelled" {
  first = each("-p 1", "-o Port=1", "-oport 1", "-No PORT 1", "-o Port = 1", "-o Port =1")
  expect reading("{first} gate {each("", "-p 2", "-o Port=2", "-p x")}") == "to gate, port 1"
}

test "each option letter is read, passed over or refused" {
  letter = Char(u8(each(33..127)))
  found = reading("-{letter} -D1 gate")
  if "46AaCfKkMNnqsTtvXxYy".contains("{letter}") {
    expect found == "-D 1, to gate"
  } else if "BbcEeFIilmSw".contains("{letter}") {
    expect found == "to gate"
  } else if letter == '\\' {
    expect found == "`- ` in `- -D1` isn't an option that can be read"  // It escapes the space.
  } else if letter is '"' | '\'' | '`' {
    expect found.ends_with("put the command on one line")
  } else if not "-LRDpgoJW".contains("{letter}") {
    expect found == "`-{letter}` isn't an option that can be read"
  }
}

test "an unknown option is named along with its word" {
  expect reading("-fZN gate") == "`-Z` in `-fZN` isn't an option that can be read"
  expect reading("gate -vé") == "`-é` in `-vé` isn't an option that can be read"
  expect reading("--help") == "`--` in `--help` isn't an option that can be read"
}

test "nothing is read from another option's value" {
  option = each("-i -L1:a:1", "-i-L1:a:1", "-lg", "-o User -D1", "-o SetEnv=A=-D1", "-i /bin/ssh")
  expect reading("{option} gate") == "to gate"
}

test "a missing value or destination is refused" {
  word = each("-L", "-fNi", "-o", "-p")
  expect reading("gate {word}") == "`{word}` needs a value"
  expect reading(each("gate -o User", "gate -o User =")) == "`User` needs a value"
  expect reading("-o User= -D1 gate") == "`User=` needs a value"
  expect reading("-o =Port=1 gate") == "expected `-o KEY=VALUE`, but found `=Port=1`"
  expect reading(each("", "-N", "-l gate", "-o User gate", "--")) == "`ssh` needs a destination"
}

test "keys that change where connections go are refused, in any case" {
  usual = each(
    "HostName",
    "ProxyCommand",
    "GatewayPorts",
    "ClearAllForwardings",
    "LocalForward",
    "RemoteForward",
    "DynamicForward",
  )
  key = each(usual, usual.lower_ascii(), usual.upper_ascii())
  expect reading(each("-o {key}=x gate", "gate -o{key} x"))
    == "`{key}` changes where connections go, and can't be traced"
}

test "jumps come from -J or ProxyJump, and only once" {
  option = each("-J ", "-NJ", "-o ProxyJump=", "-o proxyjump ")
  expect reading("{option}ann@edge:2200,[::1] app") == "via edge:2200, via [::1], to app"
  expect reading("{option}{each("none", "None")} app") == "to app"
  expect reading("{option}{each("a", "none")} app -J b") == "`-J b` is a second list of jumps"
}

test "mistakes in jumps" {
  expect reading("-J a app -oProxyJump=none") == "`ProxyJump none` is a second list of jumps"
  list = each("a,,b", "a,", ",")
  expect reading("-J {list} app") == "`{list}` has an empty jump"
}

test "a command with -W is a helper, whatever else it has" {
  expect reading(
    each(
      "-l ops -J a -vvv -W [app]:22 gate",
      "gate -qWapp:22",
      "-o ClearAllForwardings=yes -L x -W app:22 gate",
    )
  ) == "helper"
  expect reading("gate -W") == "`-W` needs a value"
}

test "a -W in a value or the remote command doesn't make a helper" {
  expect reading(each("-i -W gate", "-lW gate", "gate ping -W 1", "gate -- -W a:1")) == "to gate"
  expect reading("-o ProxyCommand=ssh -W %h:%p gate -L 1:db:1 app")
    == "`ProxyCommand` changes where connections go, and can't be traced"
}

test "an option's quoted value stays whole" {
  value = each(
    `"my key"`,
    `'my -D2 key'`,
    `~/"my  old key"`,
    `my" "key`,
    `" my key "`,
    `"Ann's key"`,
    `'Ann'\''s -D2 key'`,
    `"my \" -D2 key"`,
    `'my key\'`,
    `"my #2 key"`,
    `"my -W x ssh"`,
  )
  option = each("-i ", "-Ni", "-o IdentityFile=", "-o IdentityFile ", "-o IdentityFile = ")
  expect reading("{option}{value} gate {option}{value} -D1 # Ann's") == "to gate, -D 1"
}

test "the marks may be around the option or its key too, or around nothing" {
  option = each(`"-i my key"`, `-o "SetEnv A=1 -D2"`, `-o 'User "a b"'`, `-i ""`, `-l ' '`)
  expect reading("{option} -D1 gate") == "-D 1, to gate"
}

test "a quoted setting is still read" {
  port = each(
    `-o "Port 1"`,
    `-o'Port=1'`,
    `-o " Port = 1 "`,
    `-o "Port= 1"`,
    `"-o Port 1"`,
    `-o '"Port" "1"'`,
    "-o 'Port\t1'",
    `-o "Port" 1`,
  )
  expect reading("{port} gate") == "to gate, port 1"
  expect reading(`-o "ProxyJump ann smith@edge" gate`) == "via edge, to gate"
  expect reading(`-o "ProxyCommand ssh -W %h:%p edge" gate`).starts_with("`ProxyCommand` changes")
  expect reading(`-o "LocalForward 1 db:1" gate`).starts_with("`LocalForward` changes")
  expect reading(`-o "User =" -D1 gate`) == "`User =` needs a value"
  expect reading(`-o "User " -D1 gate`) == "`User ` needs a value"
}

test "a mark with no partner is refused, unless it's escaped" {
  remote = each("", "'uptime'", "'echo hi'")
  expect reading("{each(`-l o'brien`, `-i "key`)} -D1 gate {remote}").ends_with("on one line")
  expect reading("{each(`-i 'my key'`, `-i"my key"`)} o'brien@gate -D1").ends_with("on one line")
  expect reading("-l o\\'brien -D1 gate {remote}") == "-D 1, to gate"
  expect reading(`-l o\'brien -D1 -i o\'brien.pem gate`) == "-D 1, to gate"
}
