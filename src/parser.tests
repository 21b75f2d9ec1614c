const hosts = "host laptop\nhost db DB.example 10.0.0.5 fd00::5\n"

fn forward(rule: Str) -> Forward {
  parse("{hosts}session s from laptop to db {rule}").forwards[0]
}

fn complaint(text: Str) -> Text {
  _ = parse(hosts + text) catch e { return "{e.line}: {e.message}" }
  "accepted"
}

test "forwards belong to the session above them, and names may be listed later" {
  listed = parse("""
    \u{feff}session inner from laptop to db:2200 via edge  # a comment
      -L 1:db:1 -R 2:db:2

    session edge from laptop to db -D 3\r
    host laptop
    host db
    """)
  expect listed.hosts == ["laptop", "db"]
  expect listed.sessions.map(session => session.via) == [SessionId(1), none]
  expect listed.sessions.map(session => session.target.seen_from(HostId(0)).port) == [2200, 22]
  expect listed.forwards.map(rule => (Int(rule.session), rule.line)) == [(0, 2), (0, 2), (1, 4)]
}

test "every spelling of a host finds it" {
  name = each("db", "DB", "db.example.", "10.0.0.5", "[fd00:0::5]", "[::ffff:10.0.0.5]")
  expect forward("-L 1:{name}:2").rule is :local(:named(socket)) and socket.host == HostId(1)
}

test "a host can be looked up by any spelling once the list is read" {
  name = each("DB", "db.Example.", "10.0.0.5", "FD00:0::5", "[fd00::5]", "::ffff:10.0.0.5")
  expect parse(hosts).find_host(name) == HostId(1)
}

test "every spelling of localhost is left to be resolved later" {
  name = each("localhost", "LocalHost.", "127.0.0.1", "127.0.0.9", "[::1]", "0.0.0.0")
  expect forward("-R 1:{name}:2").rule is :remote(:own(_, 2))
}

test "a listener is on localhost unless it has an address" {
  expect forward(each("-D 1", "-L 1:db:2", "-R localhost:1:db:2")).interface == :localhost
  expect forward(each("-D *:1", "-L :1:db:2")).interface == :all
  expect forward("-R 0.0.0.0:1:db:2").interface == :wildcard(:v4(0))
  expect forward(each("-D [::1]:1", "-L 127.0.0.2:1:db:2")).interface is :loopback(_)
}

test "every spelling of a listener's address finds the host line that has it" {
  address = each("10.0.0.5", "10.0.0.5.", "[FD00:0::5]", "[::ffff:10.0.0.5]")
  expect forward("-D {address}:1").interface is :outside(_, owner) and owner == HostId(1)
  expect forward("-D {each("10.0.0.6", "[fd00::6]")}:1").interface is :outside(_, none)
}

test "mistakes in hosts" {
  expect complaint("host") == "3: expected `host NAME [OTHER NAMES AND ADDRESSES]`"
  expect complaint("host a:22") == "3: `a:22` isn't a host name or an IP address"
  expect complaint("host a 10.0.0.5") == "3: `10.0.0.5` already names the host db"
  expect complaint("host a ::1")
    == "3: `::1` can't name a host, since every machine has that address"
}

// Each place where a list can name a host, with % for the name.
const host_places: List<Text> = [
  "host %",
  "host gate % 10.0.0.1",
  "on %",
  "session s from % to db\nhost %",
  "session s from db to %:2200\nhost %",
  "session s from db to db -R 1:%:2\nhost %",
  "7 ssh ann@%",
  "7 ssh db -L 1:%:2",
  "7 ssh db -R *:1:%:2",
  "7 ssh db -J ann@%:2200,db",
  "7 ssh db -o ProxyJump=%",
]

test "wherever a host is named, it has only letters, digits, dots, hyphens and underscores" {
  for place in host_places {
    for code in 33..256 {
      character = "{Char(u8(code))}"

      // These end a name, or are dropped from it, in some of the places.
      if "#:@,'\"".contains(character) and not place.starts_with("host") or character == "#" {
        continue
      }

      name = "x{character}y"
      found = complaint(place.replace("%", name))
      if "abcdefghijklmnopqrstuvwxyz0123456789.-_".contains(character.lower_ascii()) {
        expect found == "accepted"
      } else {
        expect found.starts_with(if place.contains("\n") { "4: " } else { "3: " })
        expect found.ends_with("`{name}` isn't a host name or an IP address")
      }
    }
  }
}

test "a user's name isn't a host's" {
  user = each("$USER", "a+b", "corp\\ann", "ann%ops")
  expect parse("ssh -J {user}@edge {user}@gate -l {user} &").hosts == ["here", "edge", "gate"]
}

test "mistakes in sessions" {
  expect complaint(each("session", "session s to db", "session s from db to db via"))
    == "3: {session_form}"
  expect complaint("session s from laptop to bd") == "3: no `host` line has the name `bd`"
  expect complaint("session s from db to db via t") == "3: there's no session called t"
  expect complaint("session \u{7} from db to db") == "3: a session's name has to be printable"
  expect complaint("session s from db to db\nsession s from db to db")
    == "4: there's already a session called s"
  expect complaint("session s from laptop to db\nsession t from db to db via s")
    == "4: to go via s, t has to start where that does, on laptop"
}

test "mistakes in forwards" {
  session = "session s from laptop to db\n"
  expect complaint("-D 1") == "3: a forward has to come after its session"
  expect complaint(session + each("-L", "-L 1", "-L 1:db", "-L 1:[::1:2", "-L 1:2:3:4:5"))
    == "4: expected `-L [ADDRESS:]PORT:HOST:PORT`"
  expect complaint(session + "-D 1:db:2") == "4: expected `-D [ADDRESS:]PORT`"
  port = each("0", "65536", "-1", "ssh", "99999999999999999999")
  expect complaint("{session}-D {port}") == "4: `{port}` isn't a port from 1 to 65535"
  expect complaint(session + "-D db:1")
    == "4: a listener's address has to be *, localhost or an IP address, and not `db`"
  expect complaint(session + "-D1")
    == "4: expected a host, a session, or -L, -R or -D and a space, but found `-D1`"
}

test "a damaged file is read or refused, with no panic" (position: u16, replacement: Text) {
  text = "{hosts}session s from laptop to db:22 via s\n -L [::1]:1:db:2 -R 1:db:2 -D 3 # end"
  at = Int(position) % text.size
  _ = parse("{text[..at]}{replacement}{text[at + 1..]}") catch _ { return }
}

fn session_names(text: Str) -> List<Text> { parse(text).sessions.map(session => session.name) }

test "a command is named for its process or its line, and can be gone via" {
  list = """
    ssh db
      4121 /usr/bin/ssh db
    #/usr/bin/ssh db
    host here
    session s from here to here via 4121
    "./ssh" db
    """
  expect session_names(list) == ["line1", "4121", "s", "line6"]
  expect parse(list).sessions[2].via == SessionId(1)
  word = each("sshd", "autossh", "12", "1x")
  expect complaint("{word} {if word == "12" { "12 ssh" } else { "ssh" }} db")
    == "3: expected a host, a session, or -L, -R or -D and a space, but found `{word}`"
}

test "commands run on the host of the `on` above them, or else on here" {
  listed = parse("ssh a\non pi # the Pi\nssh a\nssh b\non A.\nssh b")
  expect listed.sessions.map(session => listed.host_name(session.client))
    == ["here", "pi", "pi", "a"]
  expect parse("host laptop here\nssh a").hosts == ["laptop", "a"]
}

test "hosts without a line come after the real ones, in order of first appearance" {
  expect parse("ssh -L 1:Db:1 gate -R 2:wiki:2 -L 3:db.:3\non pi\nssh [fd00::5]\nhost wiki").hosts
    == ["wiki", "here", "Db", "gate", "pi", "fd00::5"]
  expect parse("on pi").hosts == ["pi"]
}

test "loopback and a listener's address never make a host" {
  own = each("localhost", "LocalHost.", "127.0.0.9", "[::1]", "0.0.0.0")
  expect parse("ssh {own} -L 10.0.0.1:1:{own}:2 -D 10.0.0.2:2").hosts == ["here"]
  expect complaint("on localhost")
    == "3: `localhost` can't name a host, since every machine has that address"
}

test "a session line needs real host lines, but knows whose an address is" {
  line = each("from gate to db", "from db to gate", "from db to db -L 1:gate:1")
  expect complaint("ssh gate\nsession s {line}") == "4: no `host` line has the name `gate`"
  expect forward("-D 10.0.0.6:1\non 10.0.0.6").interface is :outside(_, owner)
    and owner == HostId(2)
}

test "-g shares the -L and -D ports that have no address" {
  listed = parse("ssh -L 1:a:1 -D 2 -R 3:a:3 -L localhost:4:a:4 -D localhost:5 a -g\nssh a -D 6")
  expect listed.forwards.map(rule => rule.interface)
    == [:all, :all, :localhost, :localhost, :localhost, :localhost]
}

test "a command's comment begins at the start of a word" {
  listed = parse("ssh -i key#2 ann#ops@gate -e '#' -D 1 # ssh -D 2")
  expect listed.hosts == ["here", "gate"]
  expect listed.forwards.map(rule => rule.text) == ["-D 1"]
  expect complaint("ssh gate -e # -D 1") == "3: `-e` needs a value"
}

test "mistakes in commands" {
  expect complaint(each("on", "on a b")) == "3: expected `on HOST`"
  expect complaint("ssh -p 0 db") == "3: `0` isn't a port from 1 to 65535"
  expect complaint("ssh db:22") == "3: in `db:22`: `db:22` isn't a host name or an IP address"
  expect complaint("ssh db -L1:a/b:2")
    == "3: in `-L 1:a/b:2`: `a/b` isn't a host name or an IP address"
  expect complaint("ssh db -R 1080") == "3: in `-R 1080`: expected `-R [ADDRESS:]PORT:HOST:PORT`"
  expect complaint("ssh db -D x") == "3: in `-D x`: `x` isn't a port from 1 to 65535"
}

test "a forward below a command is refused, until the next session line" {
  session = "session s from db to db\n"
  expect complaint("{session}ssh db\n{each("", "on db", "host a")}\n-D 1")
    == "6: `-D 1` has to be on its command's own line"
  expect parse("{hosts}ssh db\n{session}on db\n-D 1").forwards[0].session == SessionId(1)
}

test "no two sessions have one name" {
  expect complaint(each("7 ssh a\n7 ssh b", "7 ssh a\nsession 7 from db to db"))
    == "4: there's already a session called 7"
  expect complaint("session line4 from db to db\nssh db")
    == "4: there's already a session called line4"
}

test "each jump is a session via the one before, and -p is only for the destination" {
  listed = parse("ssh a\n70 ssh -p 1 -L 1:db:1 app -J ann@edge:2200,[fd00::5],localhost")
  expect listed.hosts == ["here", "a", "db", "app", "edge", "fd00::5"]
  expect listed.sessions.map(session => session.name) == ["line1", "70/1", "70/2", "70/3", "70"]
  expect listed.sessions.map(session => session.via)
    == [none, none, SessionId(1), SessionId(2), SessionId(3)]
  expect listed.sessions.map(session => session.target.seen_from(HostId(0)).port)
    == [22, 2200, 22, 22, 1]
  expect listed.forwards[0].session == SessionId(4)
}

test "mistakes with jumps" {
  expect complaint("ssh -J a:1:2 db") == "3: in `a:1:2`: expected `[USER@]HOST[:PORT]`"
  expect complaint("ssh -J a:x db") == "3: in `a:x`: `x` isn't a port from 1 to 65535"
  expect complaint("7 ssh -J a db\nsession 7/1 from db to db")
    == "4: there's already a session called 7/1"
  expect complaint("on db\n7 ssh -J a db\nsession s from db to db via 7/1")
    == "5: `via` can't name 7/1, since a jump carries only its own command"
}

test "a session line with a name like a jump's can still be gone via" {
  expect complaint("session 7/1 from db to db\nsession 7 from db to db via 7/1") == "accepted"
}

test "a helper leaves no session, name or host, but can't have forwards below it" {
  helper = "7 ssh -L 1:a:1 -J b -W [c]:22 d\n"
  expect parse(helper) == Inventory {}
  expect session_names("{helper}7 ssh a") == ["7"]
  expect complaint("session s from db to db\n{helper}-D 1")
    == "5: `-D 1` has to be on its command's own line"
}

test "a damaged command is read or refused, with no panic" (position: u16, replacement: Text) {
  text = "on a\n7 ssh -gL[::1]:1:b:2 -o 'Port 2' -J u@c:3,[fd00::5] u@d -D 3 -- top\nssh -W d:22 c"
  at = Int(position) % text.size
  _ = parse("{text[..at]}{replacement}{text[at + 1..]}") catch _ { return }
}

test "quotation marks only keep a value whole on a line with no process number" {
  command = `ssh -l "ann gate -D 1 -i key" app`
  expect parse(command).hosts == ["here", "app"] and parse(command).forwards.is_empty()
  expect parse("7 {command}").hosts == ["here", "gate"] and parse("7 {command}").forwards.size == 1
}

test "a quoted value that isn't one forward, jump or port is refused" {
  expect complaint(`ssh db -D "1 -D 2"`)
    == "3: in `-D 1 -D 2`: `1 -D 2` isn't a port from 1 to 65535"
  expect complaint(`ssh db -J "a -D2"`)
    == "3: in `a -D2`: `a -D2` isn't a host name or an IP address"
  expect complaint(`ssh db -o "Port 1 -D2"`) == "3: `1 -D2` isn't a port from 1 to 65535"
  expect complaint(`ssh db -p ""`) == "3: `` isn't a port from 1 to 65535"
}

test "pgrep's line for a shared connection is refused" {
  expect complaint("4400 ssh: /tmp/socket [mux]")
    == "3: expected a host, a session, or -L, -R or -D and a space, but found `4400`"
}
