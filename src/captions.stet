// The words around the diagram: its heading, its key, what was flagged and the tables.
import markup
import ./closing { Closing, Effect }
import ./diagram
import ./findings { Finding }
import ./looks { Look }
import ./report { Table }
import ./svg { Paint, Panel }
import ./tunnels { Network }
import ./view { View }

const line_height = 22
const title_size = 20
const cell_gap = 28

pub fn heading(title: Str, shown: View, flagged: [Finding]) -> Panel {
  counts = summary(shown.network, shown.closing, flagged)
  lines: List<Text> = match shown.only_to {
    none => [counts]
    some(host) => [
      scope(shown.network.listed.host_name(host), shown.closing),
      "In the whole list: {counts}",
    ]
  }

  var width = svg.width(title, title_size)
  var parts: List<Html> = [
    "<text y='{title_size}' font-size='{title_size}' font-weight='bold' fill='{svg.ink}'>{title}</text>\n",
  ]
  for at, line in lines {
    width = max(width, svg.width(line))
    parts.push(svg.text(0, title_size + 18 + at * line_height, line, svg.faint_ink))
  }

  Panel { width, height: title_size + lines.size * line_height, body: Html.join(parts) }
}

fn scope(host: Str, chosen: Closing) -> Text {
  ports = "Only ports that lead to {host}"
  name = chosen.session else return "{ports}."
  "{ports}, and all that closing {name} affects."
}

fn summary(network: Network, chosen: Closing, flagged: [Finding]) -> Text {
  listed = network.listed
  trouble = if flagged.is_empty() {
    "nothing"
  } else {
    flagged.size.with_noun("problem", "problems")
  }

  totals = "{counted(listed.sessions.size, "session")}, {counted(listed.forwards.size, "port")}, {trouble} flagged."
  name = chosen.session else return totals

  var sessions = 0, ports = 0
  for at, tunnel in network.tunnels {
    if chosen.effects[at] != :drops { continue }
    if tunnel.source is :session(_) { sessions += 1 } else { ports += 1 }
  }

  dead_ends = chosen.effects.count(effect => effect == :dead_end)
  rest = if dead_ends == 0 {
    ""
  } else {
    ", and leaves {counted(dead_ends, "port")} leading nowhere"
  }

  "{totals} Closing {name} drops {counted(sessions, "other session")} and {counted(ports, "port")}{rest}."
}

fn counted(count: Int, noun: Str) -> Text { count.with_noun(noun, "{noun}s") }

data Sample { paint: Paint, is_session: Bool = false, is_broken: Bool = false, meaning: Text }

// Explains the kinds of pipe that this picture has.
pub fn key(shown: View, styles: [Look]) -> Panel {
  is_closing = shown.closing.session is not none
  var samples: List<Sample> = [
    Sample { paint: svg.session_grays[0], is_session: true, meaning: "SSH session" },
  ]
  if is_closing {
    samples.push(Sample { paint: svg.gray, meaning: "forward that's unaffected" })
    samples.push(Sample { paint: svg.red, meaning: Effect.drops.label })
  } else {
    samples.push(Sample {
      paint: svg.host_paints[1],
      meaning: "forward, in its destination's color",
    })
  }

  if shown.has_effect(:dead_end) {
    samples.push(Sample { paint: svg.orange, meaning: Effect.dead_end.label })
  }

  if styles.any(look => look.is_broken) {
    paint = if is_closing { svg.gray } else { svg.red }
    samples.push(Sample { paint, is_broken: true, meaning: "doesn't work" })
  }

  var parts = List<Html>(), x = 0
  for sample in samples {
    look = Look {
      paint: sample.paint,
      is_session: sample.is_session,
      is_broken: sample.is_broken,
      start: "",
      along: "",
      end: "",
    }

    parts.push(diagram.tube("M{x} 8 h28", 16, look))
    parts.push(svg.text(x + 36, 8, sample.meaning, svg.faint_ink))
    x += 36 + svg.width(sample.meaning) + cell_gap
  }

  Panel { width: x - cell_gap, height: 16, body: Html.join(parts) }
}

pub fn warnings(flagged: [Finding]) -> Panel {
  lines = flagged.map(finding => "Line {finding.line}: {finding.message}")
  width = (lines.map(line => svg.width(line)).max() else 0) + 32
  height = lines.size * line_height + 16
  var parts: List<Html> = [
    svg.box(0, 0, width, height, 0, svg.red.pale),
    svg.box(0, 0, 4, height, 0, svg.red.strong),
  ]
  for at, line in lines {
    parts.push(svg.text(18, 8 + at * line_height + line_height / 2, line, svg.red.strong))
  }

  Panel { width, height, body: Html.join(parts) }
}

// Each row begins with a swatch of its pipe's color.
pub fn ledger(table: Table, styles: [Look]) -> Panel {
  var starts = List<Int>(), width = 22
  for column, name in table.headings {
    starts.push(width)
    cells = [name] + table.rows.filter_map(row => row.cells.get(column))
    width += (cells.map(cell => svg.width(cell)).max() else 0) + cell_gap
  }

  var parts = List<Html>()
  for column, name in table.headings {
    parts.push(svg.text(starts[column], line_height / 2, name, svg.faint_ink))
  }

  for at, row in table.rows {
    top = (at + 1) * line_height
    look = styles[row.tunnel]
    parts.push(svg.box(0, top, width, 1, 0, svg.rule))
    parts.push(diagram.tube("M0 {top + line_height / 2} h14", 12, look))
    for column, cell in row.cells {
      color = if table.headings[column] == report.notes_heading { svg.red.strong } else { svg.ink }
      parts.push(svg.text(starts[column], top + line_height / 2, cell, color, is_bold: column < 2))
    }
  }

  Panel { width, height: (table.rows.size + 1) * line_height, body: Html.join(parts) }
}
