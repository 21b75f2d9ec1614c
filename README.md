# Tunnels Inside Tunnels

Which local port leads to which database? Give `tunnels` your ssh commands, and it works out where
each forwarded port finally comes out, even through other tunnels. It prints that as a table, or draws
it as pipes within pipes. It can show what would drop if a session closed, and it flags mistakes such
as two listeners on one port, or a tunnel that depends on itself. It only reads your list, and never
connects to anything.

![Five sessions and eight ports, drawn as nested pipes](examples/office.svg)

## Running it

Build the program, and give it some commands:

    stet release -o out/tunnels

    out/tunnels list - <<'END'
    ssh -N -L 5432:orders:5432 -J bastion app
    ssh -N -L 2201:vault:22 bastion
    ssh -N -L 8200:localhost:8200 -p 2201 localhost
    END

It prints where each port leads, and where each session ends:

    LISTENS ON  COMES OUT AT  THROUGH          RULE
    here:2201   vault:22      line2            -L 2201:vault:22
    here:5432   orders:5432   line1/1 > line1  -L 5432:orders:5432
    here:8200   vault:8200    line2 > line3    -L 8200:localhost:8200

    SESSION  ENDS AT     THROUGH  FROM
    line1/1  bastion:22  -        here
    line1    app:22      line1/1  here
    line2    bastion:22  -        here
    line3    vault:22    line2    here

Your own machine is called `here`, each session is named for its line, and `line1/1` is the first
command's jump. The third command dials a port that the second one forwards, so its `localhost:8200`
is really on vault.

To trace the sessions that are open now, run `pgrep -ax ssh | out/tunnels list -`. You can also keep a
list in a file, and draw it. These make the picture above, then mark what would drop with one session,
and then show only the ports that lead to one host:

    out/tunnels draw examples/office.tunnels -o out/office.svg
    out/tunnels draw examples/office.tunnels --close call-home -o out/closing.svg
    out/tunnels draw examples/office.tunnels --to orders-db -o out/orders.svg

`list` takes the same options as `draw`, and both print unless you give `-o`. The exit code is 0 if all
is well. It's 1 if something was flagged, as in examples/tangle.tunnels, and then the output is still
made and the reasons go to standard error. It's 2 for a bad list or command line, and 3 if the output
couldn't be written.

## Reading the picture

Each column is a host, and a gray pipe is a session. A colored pipe is a forward, which runs from its
listening port to a signpost with its true destination, and has that host's color. Arrows show the way
that connections are made, and a dashed pipe doesn't work. A pipe only touches a host where it starts,
ends, turns, or enters or leaves another pipe.

With `--close`, what would drop is red, and a port that would go on listening but lead nowhere is
orange. What never opens, or didn't get its port, has nothing to lose and isn't marked.

## What's proved, and what's only tested

The proofs start from the list once it's been read, and stop before it's turned into text or SVG. So
they don't help if a line is misread, or if your machines don't match the list. Here a tunnel is a
session or a forward, and it carries the tunnels that travel inside it.

These are proved for every list:
- A connection to a working port comes out where it's said to lead, and an open session ends where
  its own connection comes out. A port is said to loop only if a connection to it never comes out,
  and following one always ends.
- `localhost` is the machine where the tunnel comes out.
- Each forward of an open session has its port on the right machine, unless it's marked `port taken`
  or `wrong address`. No other port is held, and two forwards that overlap on one port are never both
  working. Whether two IP addresses overlap is proved too.
- A forward of an open session is marked `wrong address` just if its address is another machine's.
  Its line is then flagged, and nothing goes into it.
- A connection to a machine's name goes into a listener on `*`, `0.0.0.0`, `[::]` or an address on its
  `host` line, if that port has one, and never into any other.
- A forward is carried by its session, and an open session by its jump. Each is also carried by the
  forward whose port it dials, unless it's a forward that was found to be in a loop.
- `--close` marks the session that it names, all that's up and is carried by something marked, and the
  open sessions of a marked one's command. It marks nothing else. A marked port is said to drop just
  if its own session goes down.
- `--to` keeps the forwards that come out on its machine, all that `--close` marks, all that carries
  those, and nothing else. Each keeps its destination and its route.
- A pipe is thick enough to hold its contents side by side. Finding and placing them is only tested.

Those proofs rely on some answers that are only tested. These are which machine a name means, which
addresses `localhost` covers, which listener is entered if a name fits several, and which command a
jump belongs to. So are which forwards are in a loop, which sessions open and in what order, and so
which of two duplicates has the port. It isn't proved that the search for that order ends.

Every run checks that no tunnel is inside itself, and that no machine's name has punctuation in it.

Everything else is only tested, including the messages, the exit code and every other flag. The tables
are compared with a separate model that opens random sessions one by one. Random commands, in many
spellings and kinds of quoting, are compared with the same connections written as `session` lines.
Random pictures are read back from their SVG and measured, without a viewer.

## Writing a list

Besides commands, a list can have `host` and `session` lines, in any order:

    host laptop
    host bastion bastion.example.com     # a name, and then any other names and addresses
    host app
    host orders-db 10.0.2.15

    session edge from laptop to bastion  # port 22, unless you write bastion:2200
      -L 2201:app:22
      -D 1080

    session prod from laptop to app via edge    # a jump, as with ssh -J
      -L 5432:10.0.2.15:5432
      -R 9000:localhost:3000

    session shell from laptop to localhost:2201 # found to travel through edge, and to end on app

Forwards are spelled as for ssh, as `-L` or `-R [ADDRESS:]PORT:HOST:PORT`, or `-D [ADDRESS:]PORT`, with
any IPv6 address in brackets. They go on their session's line or below it. `localhost` is the server
for `-L` and the client for `-R`. For a session, it's the client, or with `via`, the jump host. Any
other host needs a `host` line, so that a typo is an error and not a new machine.

A listener is only on loopback unless it has an address, such as `*`. `0.0.0.0` is only for IPv4, and
`[::]` only for IPv6. Dialing a machine by name misses a listener on loopback, or on a single address
that isn't on the machine's `host` line, and that's flagged. So is a name that fits the listeners of
different forwards, which is shown going into the first.

A listener on another machine's address is flagged as `wrong address`. It's shown with where it would
lead, but it holds no port, so it's nobody's duplicate. Its session still opens.

## Pasting ssh commands

A line whose first word is `ssh`, or ends in `/ssh`, is a session. If a process number comes before
that word, the line is taken to be pgrep's, and the session is named for the number. Any other is taken
to be typed, and is split into words as a shell would split it. A line `on HOST` says where the
commands below it run. The hosts that commands and `on` name need no `host` lines.

The options that count are `-L`, `-R`, `-D`, `-g`, `-p` or `-o Port`, and `-J` or `-o ProxyJump`. Most
others are passed over, and so is the remote command. A command with `-W` is the helper that ssh starts
for a jump, and is left out. If one of a command's sessions goes down, its others drop too.

A command that can't be traced has the whole list refused, with its line and the reason. That happens
for an unknown option, and for a key that changes where connections go, such as ProxyCommand. It also
happens if a typed command goes on to the next line, or if the remote command runs `ssh`. List such a
remote ssh by itself, under `on`. [NOTES.md](NOTES.md) has the exact rules.

## Showing only the ports that lead to one host

![The one port that leads to orders-db, inside its two sessions](examples/office-to-orders.svg)

`--to HOST` takes any name or address of a machine in the list. It shows each forward that finally
comes out there, at any port, with all that it travels through. A `-D` leads to no one machine, and
it's no error if no port leads there. With `--close`, it also shows every marked row and what that
travels through. Problems are still flagged for the whole list, so the exit code doesn't change.

## Limits

Most of these can give a wrong answer with no warning.

**It only knows what's in the list.**
- ssh's configuration isn't read, even with `-F`, so its aliases, ports, jumps and forwards are missing.
- A script or another program that runs ssh isn't noticed, so a port that leads into one of its
  forwards is said to come out there.
- A port that no listed forward holds is taken for that machine's SSH server, so
  `ssh -p 2222 localhost` into Vagrant or Docker ends on `here`.
- sshd's own port isn't known, so `-R 22:localhost:22` is shown as working, and flagged as missed.
- A shared connection (`-M`, `-S`) isn't followed. `-4`, `-6` and ExitOnForwardFailure change nothing.
- Sessions are taken to open in the order of the list, except that each waits for any that it travels
  through, and the first to open has a contested port. If sessions dial ports that each other's `-R`
  could open, list them in the order that you opened them.

**No name is looked up.**
- Two names are two machines until a `host` line joins them, so a typo in a command is a new machine.
- A name or an address means one machine from everywhere, even Docker's 172.17.0.1. If two networks
  reuse one, list two hosts under different names.
- A machine's name is taken to mean all the addresses on its `host` line, and no others. But it reaches
  a listener on `[::]` even if that line has only IPv4 addresses.
- A listener's address that's on no `host` line is taken to be bound as asked, as if every server had
  `GatewayPorts clientspecified`.

**A pasted line doesn't say everything.**
- Variables aren't expanded. One in a host's place is refused, but any options that one holds after
  the destination are lost.
- Options after a redirection, as in `gate >/dev/null -L …`, are lost.
- pgrep doesn't show quotation marks, so on its lines they count for nothing. `-o KEY VALUE` is
  understood, but any other space in a value or a user's name splits it in two.
- On pgrep's line, an option inside `-o RemoteCommand`'s value is read as ssh's own, unless an `ssh`
  word has the line refused.
- pgrep's `[ssh] <defunct>` line has the list refused. So does the `ssh: /tmp/socket [mux]` line of
  ControlPersist, which may hide forwards. Put the command that opened that one in its place.

**`-o` can't see through a pipe.** It otherwise refuses to overwrite the list, but
`cat LIST | tunnels list - -o LIST` does overwrite it.

**Very large lists take room or time.** It draws 10,000 ports on 50 hosts, or 1,000 jumps inside one
another, in under a second. But the picture grows to about 100 MB for 2,000 sessions to 2,000 hosts,
and `draw` refuses a pipe that's over 2^24 pixels thick. Reverse tunnels are slow if they're listed
after the sessions that use them: 500 take 3 seconds, and each doubling takes eight times as long.
