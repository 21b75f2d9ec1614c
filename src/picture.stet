// Puts the whole picture together.
import ./captions
import ./closing { Closing }
import ./diagram
import ./findings
import ./looks
import ./plumbing
import ./report
import ./svg { Panel }
import ./tunnels { Network }

const title = "Tunnels inside tunnels"

pub fn draw(network: Network, chosen: Closing) -> Text {
  plan = plumbing.plan(network)
  styles = looks.of_all(network, plan.hosts, chosen)
  flagged = findings.find(network)

  var panels: List<Panel> = [captions.heading(title, captions.summary(network, chosen, flagged))]
  if not flagged.is_empty() { panels.push(captions.warnings(flagged)) }
  if not network.tunnels.is_empty() {
    panels.push(diagram.draw(network, plan, styles, chosen))
    panels.push(captions.key(styles, chosen))
  }

  for table in report.tables(network, chosen) { panels.push(captions.ledger(table, styles)) }
  svg.document(title, panels)
}
