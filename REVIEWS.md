# Reviews

## 2027-01-09, at eac9fa0

Three bugs, all in reading pasted commands. I found none in tracing, `--to`, `--close` or the picture.

### What I tried
- About 100 commands and lists by hand: quotation marks, shell punctuation, comments, pgrep's lines,
  odd names and addresses. I checked some against `ssh -G`.
- 120,000 random networks against a model of my own, for destinations, routes, `--close` and `--to`.
  All that were listed in the order of opening matched. Of the shuffled ones, 16 didn't, each with
  sessions that dial ports that each other's `-R` could open, as README.md warns.
- 65,000 random tangles through `draw`, with no panic, hang or broken XML. I looked at two pictures.
- `-o` onto the list by links and by standard input, a full disk, CRLF, a list cut short, a list
  twice over, and the program's own output as its input.
- Nine large lists, up to 65,535 ports and 500 tunnels deep. Each took under 2 seconds.

### Bugs, worst first
Each input is given to `tunnels list -`, and each exits with 0 and no message.

**1. A `&` or `;` just after the destination becomes part of the host's name.**

    ssh -N -L 5432:localhost:6000 bastion&
    on bastion
    ssh -N -L 6000:orders:5432 app&

- Right: here:5432 comes out at orders:5432, as the program says if there's a space before each `&`.
  Or else the list is refused. A shell reads both spellings alike, and ssh itself refuses `bastion&`
  as a host name. Rules 1 and 12 in NOTES.md apply.
- Seen: here:5432 comes out at `bastion&:6000`, a machine that doesn't exist. `--to orders` leaves the
  port out, and `--close line3` doesn't mark it.
- Likewise, `ssh -fN -L 5432:localhost:5432 prod;ssh -fN -L 5433:localhost:5432 stage` is shown as one
  session, with both ports leading to `prod;ssh:5432`. With a space after the `;` it's refused.

**2. A remote command that runs ssh isn't refused if punctuation comes just before `ssh`.**

    ssh -t -L 5432:localhost:6000 bastion "cd /tmp;ssh -N -L 6000:db:5432 app"

- Right: refused with exit 2, as it is with a space after the `;`. README.md says so of "a remote
  command that runs `ssh`". The port really leads to db:5432. (The ticket spoke only of a word that's
  `ssh` or ends in `/ssh`, so README.md promises more than was asked for.)
- Seen: here:5432 comes out at bastion:6000. So it does with `'(ssh …)'`, and with
  `hostname&&ssh …` on a line from pgrep.

**3. A quoted `-o` value that ends in `""` swallows the next option.** This one is rare.

    ssh bastion -o 'RemoteCommand ""' -L 5432:db:5432

- Right: here:5432 leads to db:5432, or the list is refused. `ssh -G` shows that forward. A quoted
  value stays whole, and by rule 10 no forward may be lost.
- Seen: the session, and no port. `LocalCommand ""` does the same. And
  `ssh -o 'RemoteCommand ""' -p2201 -L5432:localhost:5432 bastion` is said to end at bastion:22, and
  not at bastion:2201.

### For the owner to decide
These are documented or may be deliberate, but each could hurt. There's no warning unless I say so.

- **A second `--close` replaces the first,** though a second `--to` is refused. With
  `--close line1 --close line2`, line1 and its ports look safe. README.md doesn't mention it.
- **`cat LIST | tunnels list - -o LIST` overwrites the list.**
- **An unquoted space in a value,** which is all that pgrep can show.
  `4121 ssh -i my key -L 5432:localhost:5432 bastion` leads to `key:5432`, and
  `4121 ssh bastion -i my key -L 5432:localhost:5432` loses its port. On typed lines, `-i my\ key`,
  `-i $(ls -t keys)` and `"John Doe@bastion"` go wrong in the same way.
- **Other typed lines that lose a port:** `ssh -N bastion >/dev/null -L 5432:db:5432`, and
  `ssh bastion -l o'brien -L 5432:db:5432 # Bob's box`, where the apostrophes pair up.
- **ssh's configuration isn't read,** even with `-F`. An alias `db` for stage is shown as a machine
  called db, and its LocalForward is missing.
- **Two names are two machines.** `--to orders` leaves out a port to `orders.internal`. And
  `localhost.localdomain` and `ip6-localhost` are machines of their own, not the tunnel's far end.
- **One address is one machine.** Ports to 10.0.0.5 behind two different gateways are shown as
  leading to the same database.
- **A name reaches more listeners than it may in life.** With `host gate 10.0.0.1`, dialing gate goes
  into a listener on `[::]`, though README.md says that this is only for IPv6 and that a name means
  just the addresses on its line. It also goes into one on 172.17.0.1, once that's on the line.
- **Order matters for sessions that dial each other's `-R` ports.** `ssh -p 2222 gate -R *:2223:b:22`
  and `ssh -p 2223 gate -R *:2222:c:22` end on different machines if the lines are swapped.
- **A duplicate's loser may do more or less than is shown.** With `-o ExitOnForwardFailure=yes`, ssh
  exits, but its other ports are shown as working. If the winner has only 127.0.0.1, the loser still
  gets ::1, but is shown as `port taken`. The duplicate itself is flagged.
- **`list --to HOST --close SESSION` can look as if nothing drops,** when all that does is hidden.
  NOTES.md has this as an open question.

## 2027-01-09, a second review, at 1ea741d

The code is as it was above, and nothing above is repeated here. Two more bugs, both of which let a
remote command that runs ssh go unrefused. I found none in the picture or in the handling of files.

### What I tried
- About 75 lists by hand: commands over several lines, shell variables, URIs, odd `host` and `on`
  lines, and sessions that dial a port that nothing listed holds.
- 20,000 random quoted commands, given both to the program and by bash to `ssh -G`. Of the 19,023 that
  ssh took, 17,730 had the same destination, listening ports and number of jumps. 1,278 were refused
  for a `\"` around a port. The other 15 have `--` as a value before the destination, as in NOTES.md.
- The real pgrep on real ssh processes, with jumps, a remote script and one that had exited.
- 2,000 random pictures in Chromium, some with `--close` or `--to`. Of their 172,832 labels, none
  overlapped another, was painted over or left the page. I looked at two pictures.
- About 30 odd command lines: named pipes, `/dev/stdin`, closed streams, a private file as `-o`.
- 19 stress lists, with shapes such as 10,000 listeners on one port and 5,000 relayed ports. All took
  under a second but the reverse tunnels below.

### Bugs, worst first
Each input is given to `tunnels list -`, and each exits with 0 and no message.

**1. A remote ssh on a continued line is taken for a command on this machine.**

    ssh -t -L 5432:localhost:6000 bastion \
      ssh -N -L 6000:db:5432 app

- Right: refused with exit 2, as the same command is on one line. README.md says so of "a remote
  command that runs `ssh`", and by rule 10 no forward is read from the remote command. A shell takes
  this for one command, with one port on here, 5432, which leads to db:5432.
- Seen: here:5432 comes out at bastion:6000, and here:6000, where nothing listens, leads to db:5432.
  `--to db` shows only that false port, and leaves out the real one. `--close line1` leaves it unmarked.
- The same happens if the first line ends in an opening `"` and the second closes it.

**2. A `#` in a remote command hides an ssh that comes after it.** This one is rarer.

    4121 ssh -L 5432:localhost:6000 bastion  # second hop ssh -N -L 6000:db:5432 app
    ssh -t -L 5432:localhost:6000 bastion "echo hop #2; ssh -N -L 6000:db:5432 app"

- These are two inputs. The first is how pgrep prints a remote script with a comment on a line of its
  own, since it turns newlines into spaces.
- Right: refused with exit 2, as the second is without its `#`. Each remote command has the whole word
  `ssh`, and runs it. NOTES.md's line on `#` allows what happens, but README.md and rule 1 don't.
- Seen: here:5432 comes out at bastion:6000. It really leads to db:5432.

### For the owner to decide
These are documented or may be deliberate, but each could hurt. There's no warning unless I say so.

- **A port that nothing listed holds is taken for that machine's own SSH server.** With just
  `ssh -p 2222 localhost -L 15432:localhost:5432`, the port is said to lead to here:5432. That's wrong
  if 2222 belongs to Vagrant, Docker, kubectl or a tunnel that was left off the list. Likewise, two
  containers behind gate:2201 and gate:2202 are both gate. Only NOTES.md says so.
- **Reverse tunnels that are listed after the sessions that use them are slow,** as README.md says.
  1,000 took 29 seconds, and 2,000 took 3 minutes 41 seconds. Listed first, the 2,000 took 0.02 seconds.
- **A shared connection isn't followed.** After `ssh -fNM -S /tmp/s prod`, the port of
  `ssh -S /tmp/s -L 5432:localhost:5432 x` is said to lead to x:5432, and to outlive the first
  session. ssh would send it through that one, to prod.
- **A comma on a `host` line becomes part of a name.** With `host db 10.0.2.15, 10.0.2.16`, a command's
  port to 10.0.2.15 leads to another machine, and `--to db` prints nothing.
- **Shell variables are taken as they're written.** `ssh $OPTS -L 5432:localhost:5432 gate` leads to
  `$OPTS:5432`, and `ssh gate $FORWARDS` has no ports.
- **An unrelated process can have all of pgrep's list refused,** with exit 2. One is an ssh that has
  exited, `9434 [ssh] <defunct>`, which README.md doesn't mention and the message doesn't explain.
  Another is a copy in progress whose ssh has `-oClearAllForwardings=yes`, or a path such as `/etc/ssh`.
- **`-4` and `-6` don't narrow a listener.** After `ssh -4 -L 5432:a:5432 gate`, a forward to
  `[::1]:5432` on that machine is shown going into it, and `ssh -6` on that port is flagged `port taken`.
- **A list whose lines end in a bare CR is one line.** `host a`, `host b` and `session s from a to b`
  then become the names of one host, and nothing is printed.
