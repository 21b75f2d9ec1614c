#!/bin/sh
# Runs the built program, $PROGRAM, on far more tunnels than anyone has open.
set -eu

# 10,000 ports on 2,000 sessions, all through one jump host.
awk 'BEGIN {
  print "host me\nhost gate\nsession edge from me to gate"
  for (h = 0; h < 50; h++) print "host h" h
  for (s = 0; s < 2000; s++) {
    print "session s" s " from me to h" s % 50 " via edge"
    for (p = 0; p < 5; p++) print "-L " 1000 + s * 5 + p ":localhost:5432"
  }
}' > wide
"$PROGRAM" list wide --close edge > out
[ "$(grep -c 'drops$' out)" = 12000 ]
"$PROGRAM" draw wide > out
[ "$(grep -c '^<g><title>' out)" = 12001 ]

# The same ports, all on an address of the jump host.
sed 's/^host gate/& 10.0.0.1/; s/^-L /&10.0.0.1:/' wide > wrong
code=0
"$PROGRAM" list wrong --close edge > out 2> err || code=$?
[ "$code" = 1 ]
[ "$(grep -c 'wrong address$' out)" = 10000 ]
[ "$(grep -c 'belongs to gate$' err)" = 10000 ]

# 1,000 jumps inside one another, with the innermost listed first.
awk 'BEGIN {
  for (s = 999; s > 0; s--) print "host h" s "\nsession s" s " from me to h" s " via s" s - 1
  print "host me\nhost h0\nsession s0 from me to h0"
}' > deep
"$PROGRAM" list deep --close s500 > out
[ "$(grep -c 'drops$' out)" = 499 ]
"$PROGRAM" draw deep > out
[ "$(grep -c '^<g><title>' out)" = 1000 ]

# 200 reverse tunnels, each listed after the session that uses it.
awk 'BEGIN {
  print "host me\nhost gate\nsession edge from me to gate"
  for (s = 0; s < 200; s++) print "session visit" s " from me to localhost:" 1000 + s " via edge"
  for (s = 0; s < 200; s++) {
    print "host h" s "\nsession home" s " from h" s " to gate -R " 1000 + s ":localhost:22"
  }
}' > reverse
"$PROGRAM" list reverse > out
[ "$(grep -cE '^visit([0-9]+) +h\1:22 ' out)" = 200 ]

# 10,000 ports on 2,000 commands, each with a jump and its helper, and no host lines.
awk 'BEGIN {
  for (s = 0; s < 2000; s++) {
    printf "%d ssh -fN -J ops@gate h%d", 2 * s, s % 50
    for (p = 0; p < 5; p++) printf " -L %d:localhost:5432", 1000 + s * 5 + p
    print "\n" 2 * s + 1 " ssh -l ops -W [h" s % 50 "]:22 gate"
  }
}' > commands
"$PROGRAM" list commands --close 0 > out
[ "$(grep -c 'drops$' out)" = 6 ]
"$PROGRAM" draw commands > out
[ "$(grep -c '^<g><title>' out)" = 14000 ]

# One command with 1,000 jumps, which all go down with it.
awk 'BEGIN {
  printf "7 ssh app -J h0"
  for (s = 1; s < 1000; s++) printf ",h%d", s
}' > jumps
"$PROGRAM" list jumps --close 7 > out
[ "$(grep -c 'drops$' out)" = 1000 ]
"$PROGRAM" draw jumps > out
[ "$(grep -c '^<g><title>' out)" = 1001 ]

# --to keeps one host's share of the 10,000 ports, and a route that's 1,000 jumps deep.
"$PROGRAM" list wide --to h7 --close s0 > out
[ "$(grep -c '^me:' out)" = 205 ]
"$PROGRAM" list wide --to h7 --close edge > out
[ "$(grep -c 'drops$' out)" = 12000 ]
"$PROGRAM" draw wide --to h7 > out
[ "$(grep -c '^<g><title>' out)" = 241 ]
echo ' -L 1:db:1 -L 2:wiki:2' >> jumps
"$PROGRAM" draw jumps --to db > out
[ "$(grep -c '^<g><title>' out)" = 1002 ]

# The same 2,000 commands as they'd be typed, with a quoted value before each of their ports.
sed "s/^[0-9]* //; s/ -L / -i 'my -D 1 key'&/g" commands > typed
"$PROGRAM" list typed --to gate > out
[ ! -s out ]
"$PROGRAM" list typed --to h7 > out
[ "$(grep -c '^here:' out)" = 200 ]
