// Puts the whole picture together.
import ./captions
import ./diagram
import ./findings
import ./looks
import ./plumbing
import ./report
import ./svg { Panel }
import ./view { View }

const title = "Tunnels inside tunnels"

pub fn draw(shown: View) -> Text {
  plan = plumbing.plan(shown)
  styles = looks.of_all(shown, plan.hosts)
  flagged = findings.find(shown.network)

  var panels: List<Panel> = [captions.heading(title, shown, flagged)]
  if not flagged.is_empty() { panels.push(captions.warnings(flagged)) }
  if not shown.tunnels.is_empty() {
    panels.push(diagram.draw(shown, plan, styles))
    panels.push(captions.key(shown, styles))
  }

  for table in report.tables(shown) { panels.push(captions.ledger(table, styles)) }
  svg.document(title, panels)
}
