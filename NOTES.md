# Notes

## Rules that must always hold
1. A port is never said to lead anywhere but where a connection to it finally comes out.
2. `localhost` means the machine where that tunnel comes out.
3. A pipe is drawn inside another only along the stretch that really carries it, and it always fits.
4. Closing a session marks everything that would drop, and nothing else, with or without `--to`.
5. Two listeners on the same port are flagged if both could be bound, and are never both shown as
   working.
6. A tunnel that depends on itself is flagged, and is never shown as working.
7. A listener on another machine's address is always flagged, is never shown as working, and carries
   nothing.
8. A connection made to a machine's name never goes into a listener on a single address that the
   machine's `host` line doesn't have.
9. A command gives the same ports, destinations, flags and nesting as the same connections written as
   `host` and `session` lines.
10. Helpers and `--to` aside, every forward and jump in a command is shown, or the list is refused.
    None is read from another option's value, or from the remote command, however that's quoted or
    laid out. The exception is pgrep's line, which doesn't show where a value ends. There an option
    inside `-o RemoteCommand`'s value is read as ssh's own, unless an `ssh` word has the line refused.
11. `--close` never shows one of a command's sessions going down while another stays up.
12. With `--to HOST`, every port that leads to HOST is shown, with the same destination and route as
    without it.
13. A word with a shell's punctuation in it is never shown as a machine.

## Other rules
- Sessions open in the order of the list, except that each waits for any that it travels through. No
  other order is tried, even for sessions that dial ports that each other's `-R` could open.
- Of two duplicate listeners, the one that opens first has the port. The other is still shown with
  where it would lead.
- A port that leads to a forward whose session never opens comes out at that forward's port. Only
  the session is flagged.
- A session outlives the shell that it was typed in. It drops only if its traffic travels through
  the one that closes, or another session of its command closes or drops.
- What isn't up can't drop, though the session that `--close` names always says `closes`.
- A connection is followed only as far as the first forward of a loop, so the loop's other sessions
  aren't listed as carrying it.
- A session that never opens holds no ports. Its `-R` forwards are on no known machine, shown as `?`.
- A session that dials a port that no listed forward holds has reached an SSH server on that port.
- A listener's address is taken to be bound as asked, unless it's another machine's, as if servers
  had `GatewayPorts clientspecified`.
- If its session never opens, a listener on another machine's address has only the note `never
  opens`, and only the session gets a message. It's still nobody's duplicate.
- What dials the port of a `wrong address` forward isn't flagged for missing it, since nothing listens.
- A name or an address means one machine from everywhere. If two networks reuse one, list two hosts
  under different names. An address belongs to one machine only, even Docker's 172.17.0.1.
- A listener on an outside address is reached by dialing that address only if it's on the machine's
  `host` line. Any other is an unknown host to a `session`, and a new machine to a command.
- Dialing `0.0.0.0` reaches 127.0.0.1, and dialing `[::]` reaches ::1.
- A duplicate's loser gets no part of its port, though ssh would still bind any address that's free,
  such as ::1 if the winner has only 127.0.0.1.
- Two forwards of one session with one destination count as one when a name could reach either.
- A session and the one that it goes `via` have to start on the same machine, or the list is refused.
- Host names match whatever their case, and session names match exactly.
- A host that no tunnel touches isn't drawn.
- `draw` refuses a pipe over 2^24 pixels thick, which viewers can't place exactly, and exits with 2.
- `--out` never overwrites the list, even one that's read by `- < FILE`. It can't see through a pipe.
- In a command, `#` begins a comment only at the start of a word, and on a typed line only if it's
  unquoted. On pgrep's line, a comment is searched for `ssh` as a remote command is.
- On a typed line, `$(…)`, `${…}`, `$'…'`, `<(…)`, `>(…)` and backticks keep a word whole too, and one
  that's left open is refused as an open quotation is. `""` is a word.
- An unquoted `;`, `&` or `|` stays in its word, so `-L 1:db:2&` is refused as `bastion&` is. After the
  destination, one in a value also ends the options, and the rest is treated as a remote command.
- A command is a helper from its `-W` on, and nothing else in it is checked. But an unknown option or
  a ProxyCommand before the `-W` is refused, since the `-W` could be part of its value. So is a typed
  helper that goes on to the next line, and pgrep's if `-o RemoteCommand` comes before the `-W` and
  has an `ssh` after it.
- `-J none` counts as a list of jumps, so another `-J` or ProxyJump is refused.
- A `--` that's an option's value never ends the options, though ssh lets it just before the
  destination.
- A port after the first is passed over, even if it isn't a number.
- `-o KEY = VALUE` is read as ssh reads it, and `-o KEY=` or `-o "KEY "` is refused as a missing
  value.
- Quotation marks and backslashes inside a remote command don't hide its `ssh`, as in `sh -c "ssh db"`.
- On pgrep's line, every word after `-o RemoteCommand` is searched for `ssh`, since any of them may be
  more of that value. They're otherwise read as options and the destination.
- A destination may be an IPv6 address with or without brackets. A jump needs them.
- A command's hosts appear in the order of its words, after the one that it runs on. Each is shown as
  it was first spelled. `here` is a host only if a command runs on it or names it.
- A `session` line's forwards need real `host` lines too. But a listener there is `wrong address` if a
  command has made a host of its address.
- `on localhost` is refused, since it names no one machine.
- A jump whose command never opens is still shown open, and drops if `--close` names that command.
- `--to` shows a `port taken` or `wrong address` forward if it would lead to HOST, with its note.
- `--to` takes an IPv6 address with or without brackets. A second `--to` is refused even if it names
  the same machine.
- A second `--out` replaces the first.
- With `--to`, the picture's counts move down a line, and begin `In the whole list:`.
