# Notes

## Open questions
- **Which of two duplicate listeners really has the port?** A list can't say. The program gives it
  to the session that opens first, flags the clash, and shows where each would lead.
- **In what order were the sessions opened?** The program assumes the order of the list, except that
  a session waits for any that it travels through. That can matter if anything is flagged, and for
  sessions that each dial a port that another's `-R` could open. No other order is tried for those.
  They may be called a loop or duplicates, or **get another order's destinations with no warning**.
  These two end on gate and laptop as listed, and on pi and gate if the lines are swapped:

      session visit from laptop to gate:2223 -R *:2222:localhost:22
      session home from pi to gate:2222 -R *:2223:localhost:22

  Listing them in the order that they were opened avoids it. Letting a `host` line give its SSH port
  would settle it for any order.
- **Should a listener's address be checked against its machine's?** It isn't, since a `host` line
  needn't have them all. So `-L 172.17.0.1:5432:…` on gate is taken to get what dials `gate:5432`,
  though that name may mean only another address. And a listener on another host's address is shown
  as working, though ssh couldn't bind it. Neither is flagged.
- **Is a port broken if it leads to a forward whose session never opens?** The program says no. It's
  shown as coming out at that forward's port, where something else may listen, and only the session
  is flagged. It could be shown as leading nowhere.
- **Does a session die with the shell that it was typed in?** The program assumes not. A session
  drops only if its traffic travels through the one that closes.
- **Can something that isn't up drop?** The program says no. `--close` never marks a session that
  never opens, its forwards, or a forward whose port is taken, though the chosen session always says
  `closes`. So if a duplicate's loser is the one that really has the port, list its session first.

## Rules that must always hold
1. A port is never said to lead anywhere but where a connection to it finally comes out.
2. `localhost` means the machine where that tunnel comes out.
3. A pipe is drawn inside another only along the stretch that really carries it, and it always fits.
4. Closing a session marks everything that would drop, and nothing else.
5. Two listeners on the same port are flagged, and are never both shown as working.
6. A tunnel that depends on itself is flagged, and is never shown as working.

## Other rules
- A connection is followed only as far as the first forward of a loop, so the loop's other sessions
  aren't listed as carrying it.
- A session that never opens holds no ports. Its `-R` forwards are on no known machine, shown as `?`.
- A session that dials a port that no listed forward holds has reached an SSH server on that port.
- Every listed address is taken to be bound as asked, as if servers had `GatewayPorts clientspecified`.
- A name or an address means one machine from everywhere. If two networks reuse one, list two hosts
  under different names.
- A listener on an outside address is reached by dialing the machine's name, or that address if it's
  on the machine's `host` line.
- Dialing `0.0.0.0` reaches 127.0.0.1, and dialing `[::]` reaches ::1.
- A duplicate's loser gets no part of its port, though ssh would still bind any address that's free,
  such as ::1 if the winner has only 127.0.0.1.
- Two forwards of one session with one destination count as one when a name could reach either.
- A session and the one that it goes `via` have to start on the same machine, or the list is refused.
- Host names match whatever their case, and session names match exactly.
- A host that no tunnel touches isn't drawn.
- `draw` refuses a pipe over 2^24 pixels thick, which viewers can't place exactly, and exits with 2.
- `--out` never overwrites the list, even one that's read by `- < FILE`. It can't see through a pipe.
