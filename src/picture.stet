// Puts the whole picture together.
import ./captions
import ./diagram
import ./findings { Finding }
import ./looks
import ./plumbing
import ./report
import ./svg { Panel }
import ./view { View }

const title = "Tunnels inside tunnels"

pub fn draw(shown: View, flagged: [Finding]) -> Text {
  plan = plumbing.plan(shown)
  styles = looks.of_all(shown, plan.hosts)

  var panels: List<Panel> = [captions.heading(title, shown, flagged)]
  if not flagged.is_empty() { panels.push(captions.warnings(flagged)) }
  if not shown.tunnels.is_empty() {
    panels.push(diagram.draw(shown, plan, styles))
    panels.push(captions.key(shown, styles))
  }

  for table in report.tables(shown) { panels.push(captions.ledger(table, styles)) }
  svg.document(title, panels)
}
