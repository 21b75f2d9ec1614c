# The same laptop, on a worse day.
host laptop
host bastion
host relay
host orders-db
host staging

session edge from laptop to bastion
  -L 5432:orders-db:5432
  -L 6000:localhost:6001      # relayed on by the next session
  -L 7000:localhost:7001      # these two lead into each other
  -R 7001:localhost:7000

session test from laptop to staging
  -L 5432:localhost:5432      # edge has this port already

session onward from bastion to relay
  -L 6001:orders-db:22

session admin from laptop to localhost:6000
  -L 6432:localhost:5432

# It dials the port that it's meant to forward.
session knot from laptop to localhost:2222
  -L 2222:relay:22
