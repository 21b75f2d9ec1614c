# Notes

## Rules that must always hold
1. A port is never said to lead anywhere but where a connection to it finally comes out.
2. `localhost` means the machine where that tunnel comes out.
3. A pipe is drawn inside another only along the stretch that really carries it, and it always fits.
4. Closing a session marks everything that would drop, and nothing else, with or without `--to`. It
   never shows one of a command's sessions going down while another stays up.
5. Two listeners on the same port are flagged if both could be bound, and are never both shown as
   working.
6. A tunnel that depends on itself is flagged, and is never shown as working.
7. A listener on another machine's address is always flagged, is never shown as working, and carries
   nothing.
8. A connection made to a machine's name never goes into a listener on a single address that the
   machine's `host` line doesn't have.
9. A command gives the same ports, destinations, flags and nesting as the same connections written as
   `host` and `session` lines.
10. Helpers and `--to` aside, every forward and jump in a command is shown, or the list is refused.
    None is read from another option's value, or from the remote command, however that's quoted or
    laid out. README.md's limits say where a pasted line hides which is which.
11. With `--to HOST`, every port that leads to HOST is shown, with the same destination and route as
    without it.
12. A word with a shell's punctuation in it is never shown as a machine.

## Other rules

### Names
- Wherever the list names a host, it has to be an IP address, or have only letters, digits, `.`, `-`
  and `_`. So `bastion&`, `$HOST` and `10.0.2.15,` are refused, but `bastion &` and `$USER@bastion`
  aren't.
- Host names match whatever their case. Session names match exactly, and no two may be the same.
- Loopback, `localhost` and a listener's address never make a host, and `on localhost` is refused.
- A command's hosts appear in the order of its words, after the one that it runs on. Each is shown as
  it was first spelled. `here` is a host only if a command runs on it or names it.
- A host that only a command or `on` names is treated as having a `host` line of its own, so a listener
  elsewhere on its address is `wrong address`. But a `session` line can't start there, and neither it
  nor its forwards can dial it.
- A destination or `--to` takes an IPv6 address with or without brackets. A jump needs them.

### Tracing
- Dialing `0.0.0.0` reaches 127.0.0.1, and dialing `[::]` reaches ::1.
- Dialing an outside address reaches a listener on it only if it's on that machine's `host` line.
- A duplicate's loser is still shown with where it would lead. It gets no part of its port, though ssh
  would still bind any address that's free, such as ::1 if the winner has only 127.0.0.1.
- Two forwards of one session with one destination count as one when a name could reach either.
- A `-R` listener's own machine is the one where its session really ends.
- What dials the port of a `wrong address` forward isn't flagged for missing it, since nothing listens.
- A session that never opens holds no ports, so a port that leads to one of its forwards comes out at
  that forward's port, and isn't flagged. Its `-R` forwards are on no known machine, shown as `?`. A
  listener of its own on another machine's address has only the note `never opens`, has no message,
  and is nobody's duplicate.
- A connection is followed only as far as the first forward of a loop, so the loop's other sessions
  aren't listed as carrying it.
- A session and the one that it goes `via` have to start on the same machine, or the list is refused.

### A command's options
- Options may be bundled, attached, and before or after the destination, which is `[USER@]HOST`. They
  stop at the remote command, or at a `--` that isn't an option's value.
- `-B -b -c -E -e -F -I -i -l -m -S -w` and other `-o` keys are passed over with their values, and so
  are the flags `-46AaCfKkMNnqsTtvXxYy`. Any other option that README.md doesn't name is refused.
- The keys HostName, ProxyCommand, GatewayPorts, ClearAllForwardings, LocalForward, RemoteForward and
  DynamicForward are refused. So are a missing value or destination, a forward that a `session`
  couldn't have, and a forward on a line of its own below a command.
- `-o KEY VALUE` and `-o KEY = VALUE` are read even if they're unquoted. `-o KEY=` or `-o "KEY "` is
  refused as a missing value.
- The first port counts, and a later one is passed over even if it isn't a number.
- `-g` puts the `-L` and `-D` listeners on `*`, unless they have an address.
- Jumps are `none` or `[USER@]HOST[:PORT],…`, and a second list is refused, even after `none`. They're
  named `4121/1`, `4121/2` and so on. `--close` can name one, but `via` can't.
- A command is a helper from its `-W` on, and nothing else in it is checked. But an unknown option or
  a ProxyCommand before the `-W` is refused, since the `-W` could be part of its value. So is a typed
  helper that goes on to the next line, and pgrep's if `-o RemoteCommand` comes before the `-W` and
  has an `ssh` after it.

### A command's words
- `#` begins a comment only at the start of a word, and on a typed line only if it's unquoted.
- On a typed line, quotations, `$(…)`, `${…}`, `$'…'`, `<(…)`, `>(…)` and backticks keep a word whole,
  and `""` is a word. If one is left open, as in `-l o'brien`, or the line ends in a backslash, the
  command counts as going on to the next line.
- An unquoted `;`, `&` or `|` stays in its word, so `-L 1:db:2&` is refused as `bastion&` is. After the
  destination, one in a value also ends the options, and the rest is treated as a remote command.
- A remote command, also one given by `-o RemoteCommand`, counts as running ssh if a word is `ssh` or
  ends in `/ssh`. Each of `; & | ( )` and the backtick parts words there as a space does. Quotation
  marks, backslashes and `#` hide no such word, apart from a typed line's own comment.
- On pgrep's line, a comment and every word after `-o RemoteCommand` are searched for `ssh` too.

### Options and output
- A session outlives the shell that it was typed in. It doesn't drop with that shell's session
  unless its traffic travels through it.
- The session that `--close` names says `closes` even if it never opens. Such a command's jumps are
  still shown open, and drop with it.
- A second `--close` or `--to` is refused, even with the same value. A second `--out` replaces the
  first.
- `--to` refuses an unknown host, `localhost` and a loopback address.
- `--to` shows a `port taken` or `wrong address` forward if it would lead to HOST, with its note. It
  doesn't show a session just for ending there, nor a forward just for listening there or naming it.
  If it shows nothing, there are no tables and no pipes.
- With `--to`, the line under the picture's title says what's shown, and the counts below that begin
  `In the whole list:`.
- A host that no tunnel touches isn't drawn.
