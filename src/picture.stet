// Puts the whole picture together.
import ./closing { Closing }
import ./diagram
import ./looks
import ./plumbing
import ./svg
import ./tunnels { Network }

const title = "Tunnels inside tunnels"

pub fn draw(network: Network, chosen: Closing) -> Text {
  plan = plumbing.plan(network)
  styles = looks.of_all(network, plan.hosts, chosen)
  svg.document(title, [diagram.draw(network, plan, styles, chosen)])
}
