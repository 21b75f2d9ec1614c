# Tunnels Inside Tunnels

Which local port leads to which database? Paste your ssh commands, or list your hosts, SSH sessions
and forwarding rules, and `tunnels` draws them as pipes within pipes, with where each port finally
comes out. It also shows what would drop if a session closed, and flags duplicate listeners, listeners
on the wrong address and tunnels that depend on themselves. It only reads your list, and never
connects to anything.

![Five sessions and eight ports, drawn as nested pipes](examples/office.svg)

## Running it

    stet release -o out/tunnels

    out/tunnels draw examples/office.tunnels -o out/office.svg
    out/tunnels draw examples/office.tunnels --close call-home -o out/closing.svg
    out/tunnels draw examples/office.tunnels --to orders-db -o out/orders.svg
    out/tunnels list examples/tangle.tunnels
    pgrep -ax ssh | out/tunnels list -

`draw` makes an SVG, and `list` gives just its tables, as text. Both print unless you give `-o`, both
take `--close SESSION` and `--to HOST`, and both read standard input if the file is `-`. A second
`--close` is refused, even if it names the same session.

The exit code is 0 if all is well, and 1 if something was flagged, as in tangle.tunnels. The output
is still made then, and the reasons go to standard error. It's 2 for a bad list or command line, and
3 if the output couldn't be written.

## The list

    host laptop
    host bastion bastion.example.com     # a name, and then any other names and addresses
    host app
    host orders-db 10.0.2.15

    session edge from laptop to bastion  # port 22, unless you write bastion:2200
      -L 2201:app:22
      -D 1080

    session prod from laptop to app via edge    # a jump, as with ssh -J
      -L 5432:10.0.2.15:5432
      -R 9000:localhost:3000

    session shell from laptop to localhost:2201 # found to travel through edge, and to end on app

- Wherever the list names a host, it has to be an IP address, or have only letters, digits, `.`, `-`
  and `_`. So `bastion&`, `$HOST` and `10.0.2.15,` are refused, though `bastion &` and `$USER@bastion`
  are fine.
- Forwards are spelled as for ssh: `-L` or `-R [ADDRESS:]PORT:HOST:PORT`, and `-D [ADDRESS:]PORT`.
  They go on their session's line or below it. An IPv6 address goes in brackets there.
- A listener is only on loopback unless it has an address, such as `*`. Dialing it by its machine's
  name misses it, and that's flagged too. `0.0.0.0` is only for IPv4, and `[::]` only for IPv6.
- Dialing a machine by name reaches a listener on one outside address only if that address is on the
  machine's `host` line. Otherwise it misses, and is flagged. The limit is that nothing is looked up:
  each of a machine's names is taken to mean all the addresses on its line, and no others. If a name
  really resolves to an address that's left off, add it. If it doesn't resolve to one that's there,
  it's still shown reaching that address's listener, with no warning.
- A listener whose address is on another machine's `host` line is flagged as `wrong address`. For
  `-R`, its own machine is the one where its session really ends. It's shown with where it would
  lead, but it holds no port, so nothing goes into it and it's nobody's duplicate. Its session still
  opens. An address that's on no `host` line is taken to be bound as asked. An address belongs to one
  machine only, even Docker's 172.17.0.1.
- A name such as `localhost` stands for several addresses. If different forwards listen on them, what
  dials it is shown going into the first, and is flagged.
- `localhost` is the machine where the tunnel comes out: the server for `-L`, the client for `-R`,
  and the jump host for a session with `via`. Any other host of a `session` or its forwards needs a
  `host` line, so that a typo is an error and not a new machine.
- Hosts and sessions may come in any order. Of two listeners on one port, the one whose session is
  listed first is taken to have it, unless that session has to wait for one that's listed later.
  If sessions dial ports that each other's `-R` could open, list them in the order you opened them,
  or the answer may be wrong with no warning.

## Pasting ssh commands

    $ pgrep -ax ssh
    4121 ssh -o ServerAliveInterval 30 -fNL 5432:orders.internal:5432 -J ops@bastion ops@app
    4122 ssh -l ops -W [app]:22 bastion
    4300 /usr/bin/ssh -N -i key.pem -L2201:vault:22 -D 1080 bastion
    4377 ssh -p2201 root@localhost -L 8200:localhost:8200

    $ pgrep -ax ssh | tunnels list -
    LISTENS ON  COMES OUT AT           THROUGH        RULE
    here:1080   anywhere from bastion  4300           -D 1080
    here:2201   vault:22               4300           -L 2201:vault:22
    here:5432   orders.internal:5432   4121/1 > 4121  -L 5432:orders.internal:5432
    here:8200   vault:8200             4300 > 4377    -L 8200:localhost:8200

    SESSION  ENDS AT     THROUGH  FROM
    4121/1   bastion:22  -        here
    4121     app:22      4121/1   here
    4300     bastion:22  -        here
    4377     vault:22    4300     here

- A line whose first word is `ssh`, or ends in `/ssh`, is a session. It's named for the process number
  before that word, or else for its line, as in `line7`. Commands mix with the lines above.
- `on HOST` says where the commands below it run. Before the first, they run on a host called `here`.
- A host that a command or `on` uses needs no `host` line, and is treated as having one of its own.
  Loopback, `localhost` and a listener's address never make a host.
- Options may be bundled, attached, and before or after the destination, which is `[USER@]HOST`. They
  stop at `--` or at the remote command, which is ignored.
- A line with no process number is taken to be typed. An option's value or the destination ends where
  a shell would end that word, as in `-i my\ key`, `-o "Port 2201"` or `"John Doe@bastion"`. An
  unquoted `-o KEY VALUE` is understood too. An unquoted `#` begins a comment.
- `-L`, `-R` and `-D` are forwards. The first `-p` or `-o Port` gives the port. `-g` puts the `-L` and
  `-D` listeners on `*`, unless they have an address.
- `-J` or `-o ProxyJump` takes `none` or `[USER@]HOST[:PORT],…`. The jumps are sessions, named `4121/1`,
  `4121/2` and so on. `--close` can name one, but `via` can't. If any of a command's sessions closes
  or drops, the others that are up drop.
- A command with `-W` is the helper that ssh starts for a jump, and is left out.
- `-B -b -c -E -e -F -I -i -l -m -S -w` and other `-o` keys are passed over with their values, and so
  are the flags `-46AaCfKkMNnqsTtvXxYy`.

The list is refused, with the line and the word, for:
- any other option, a missing value or destination, a second list of jumps, or a forward that a
  `session` couldn't have
- the keys HostName, ProxyCommand, GatewayPorts, ClearAllForwardings, LocalForward, RemoteForward and
  DynamicForward
- a remote command, also one given by `-o RemoteCommand`, with a word that's `ssh` or ends in `/ssh`.
  List that one by itself, under `on`. Each of `; & | ( )` and the backtick parts words there as a
  space does. A `#` hides no such word, unless it begins a comment on a typed line.
- a typed command that a shell would continue on the next line, after a backslash or in an open
  quotation, as in `-l o'brien`. Put the command on one line.
- a forward on a line of its own below a command, or two sessions with one name.

It's also refused for a line such as `4400 ssh: /tmp/socket [mux]`, which pgrep prints with
ControlPersist, since that may hide forwards. Put the command that opened it in its place.

The limits:
- ssh's configuration isn't read, even with `-F`. Any aliases, ports, jumps and forwards that it adds
  are missing, with no warning.
- A script or another program that runs ssh isn't noticed. A port that leads into one of its forwards
  is said to come out there, with no warning.
- Two names are two machines until a `host` line joins them, as `host gate gate.example.com 10.0.0.1`
  does. So a typo in a command is a new machine.
- pgrep doesn't show quotation marks, so on a line with a process number they count for nothing.
  `-o KEY VALUE` is understood, but any other space in a value splits it. Its second word is then taken
  for an option, the destination or the start of the remote command, and the answer may be wrong with
  no warning. The same goes for a space in a user's name there.
- Variables aren't expanded. One in a host's place is refused, but any options that one holds after the
  destination are missing, with no warning.

## Only the ports that lead to one host

    $ tunnels list examples/office.tunnels --to orders-db
    LISTENS ON   COMES OUT AT                THROUGH      RULE
    laptop:5432  orders-db:5432 (10.0.2.15)  edge > prod  -L 5432:10.0.2.15:5432

    SESSION  ENDS AT     THROUGH  FROM
    edge     bastion:22  -        laptop
    prod     app:22      edge     laptop

![The one port that leads to orders-db, inside its two sessions](examples/office-to-orders.svg)

- `--to` shows each forward that finally comes out on that machine, at any port, with all the sessions
  and forwards that it travels through. A session isn't shown just for ending there, nor a forward
  just for listening there or naming it. A `-D` leads to no one machine.
- HOST is any name or address of a machine in the list, in any case, even one that only a command
  names. An unknown host, `localhost`, a loopback address or a second `--to` is refused.
- With `--close`, it also shows every row that `--close` alone marks, with all that those travel
  through. The line under the picture's title says so.
- It's no error if no port leads there. Without `--close`, there are then no tables and no pipes.
- Problems are still flagged for the whole list, and so the exit code is the same as without `--to`.

## Reading the picture

Each column is a host. A gray pipe is a session. A colored pipe is a forward, which runs from its
listening port to a signpost with its true destination, and has that host's color. Arrows show the
way that connections are made. A pipe only touches a host where it starts, ends, turns, or enters or
leaves another pipe, and it passes over the rest. A dashed pipe doesn't work.

With `--close`, what would drop is red. A port that would go on listening but lead nowhere is orange.
What never opens, or didn't get its port, has nothing to lose and isn't marked.

## What's proved, and what's tested

The proofs start from the list once it's been read, and stop before it's turned into text or SVG. So
they don't help if a line is misread, or if your machines don't match the list. Below, a tunnel is a
session or a forward, and it carries the tunnels that travel inside it.

Proved, for every list:
- A connection to a working port comes out where it's said to lead, however many forwards it passes.
  A port is said to loop only if a connection to it never comes out. Following one always ends.
- An open session ends where its own connection comes out, with all the other open sessions in place.
- `localhost` is the session's server for `-L`, and its client for `-R`. For a session that dials it,
  it's the client, or with `via`, the machine where the jump ends.
- Each forward of an open session has its port on the right machine, unless it's marked
  `wrong address`, or `port taken` because another forward has it. No other port is held.
- Two forwards whose addresses overlap on one machine's port are never both working.
- A forward of an open session is marked `wrong address` if its address is another machine's, and
  never otherwise. Its line is then flagged, no connection goes into it, and it carries nothing.
- A connection to a machine's name goes into a listener on that port if there's one on `*`, `0.0.0.0`,
  `[::]` or an address on the machine's `host` line. It never goes into one on any other address.
- Every tunnel has a route. A forward is carried by its session, and an open session by the one that
  it goes `via`. Each is also carried by the forward whose port it dials, except that a forward's
  route stops there if it was found to be in a loop.
- `--close` marks the session that it names. It then marks each tunnel that's up and is carried by a
  marked one, and each open session of the same command as a marked one. It marks nothing else.
- A marked port drops if its own session closes or drops. Otherwise it listens but leads nowhere.
- `--to` keeps every forward that's said to come out on its machine, all that `--close` marks, all that
  carries those at any depth, and nothing else. Each keeps its destination and its route. So no
  working port is left out if a connection to it comes out there.
- A pipe is thick enough to hold its contents side by side. Finding those contents, and placing them
  inside it, are only tested.

Those proofs rely on these answers, which are only tested:
- Which machine a name or an address means, in the list or after `--to`, and which command a jump
  belongs to.
- Which addresses overlap `localhost`. It's proved that no connection from outside reaches it, and
  that `*` overlaps it. Whether two IP addresses overlap is proved too.
- Which forward a connection enters if its name fits several. The proofs follow the first.
- Which sessions open, in what order, and which of two duplicates has the port. The proofs would still
  hold for the wrong order, or if too many sessions were said never to open. It isn't proved that the
  search for an order ends.
- Which forwards are in a loop. If one were wrongly taken to be, its route would stop short, and
  `--close` and `--to` would miss the rest of that route.

Checked on every run: no tunnel is inside itself. The program stops if it finds one that is. Each
machine's name is checked for punctuation too, since the list of machines can't hold one that has any.

Only tested:
- Reading the list, and the tables. They're compared with a separate model that opens random
  sessions and commands one by one, with IP addresses, second names and sessions that never open, and
  with each session closed in turn. So are the rows that `--to` shows, with their notes and order.
- That a command gives the same answers as `host` and `session` lines, and that its forwards and jumps
  are all shown, with none read from a value or the remote command. Random commands, in many
  spellings and with quoted values, are compared with the same connections written out.
- Where a typed word ends, and that a remote ssh or a continued line is refused. Random words and
  remote commands are tried in each kind of quoting.
- That duplicates, tunnels that depend on themselves, missed listeners and names that fit several
  forwards are flagged. What any message says, and the exit code. That a `wrong address` forward isn't
  called a duplicate.
- Where a route starts, which way it runs, and the stretch that it travels alone.
- The picture. The tests read the SVG of random tangles back, and measure that a pipe is inside
  another only where it's carried, that it fits, and that it's painted on top. They also check where
  the labels and arrows are, and what the signs, dashes and colors say. They take the width of text
  from a monospace font, and don't run a viewer.
- The order of the hosts.

It draws 10,000 ports on 50 hosts, or 1,000 jumps inside one another, in under a second. The picture
grows with the pipes times the hosts, to about 100 MB for 2,000 sessions to 2,000 hosts. Reverse
tunnels are slower if they're listed after the sessions that use them: 500 of those take 3 seconds,
and each doubling takes eight times as long.
