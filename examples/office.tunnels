# Which local port leads to which database?
host laptop
host bastion bastion.example.com 203.0.113.7
host app
host orders-db 10.0.2.15
host vault
host lab-pi

session edge from laptop to bastion.example.com
  -L 2201:vault:22
  -D 1080

# A jump, as with ssh -J. Here localhost is app, and not the laptop or the bastion.
session prod from laptop to app via edge
  -L 5432:10.0.2.15:5432
  -L 5433:localhost:5432
  -R 9000:localhost:3000

# This one dials a port that edge forwards, so it ends on vault.
session secrets from laptop to localhost:2201
  -L 8200:localhost:8200

# The Pi calls in, and the laptop reaches it through that reverse tunnel.
session call-home from lab-pi to bastion
  -R 2222:localhost:22
session lab from laptop to localhost:2222 via edge
  -L 5434:localhost:5432
