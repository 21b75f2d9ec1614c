// Draws the hosts and the pipes.
import markup
import ./lanes { clearance, strip }
import ./layout { Column, End, Jog, Layout, Pipe, Room }
import ./looks { Look }
import ./plumbing { Plumbing }
import ./svg { Panel }
import ./view { View }

const header = 30
const column_color = "#f3f5f9"
const tag_height = 20
const tag_padding = 8
const arrow_room = 20

fn tag_width(words: Str) -> Int {
  if words.is_empty() { 0 } else { svg.width(words) + 2 * tag_padding }
}

// `styles` has a Look for each tunnel.
pub fn draw(shown: View, plan: Plumbing, styles: [Look]) -> Panel {
  names = plan.hosts.map(host => if host is some(id) {
    shown.network.listed.host_name(id)
  } else {
    "(nowhere)"
  })

  rooms = styles.map(look => Room {
    start: tag_width(look.start),
    end: tag_width(look.end) + tag_height / 2,
    along: svg.width(look.along) + arrow_room,
  })

  placed = layout.place(shown.tunnels, plan, rooms, names.map(name => tag_width(name) + 16))

  var hosts = List<Html>()
  for at, column in placed.columns {
    paint = looks.host_paint(plan.hosts, column.host, shown.closing)
    hosts.push(svg.box(column.x, 0, column.width, header + placed.height, 8, column_color))
    hosts.push(svg.box(column.x, 0, column.width, header, 8, paint.strong))
    hosts.push(
      svg.text(column.x + column.width / 2, header / 2, names[at], svg.paper, :middle, true)
    )
  }

  // Carriers come first, so each pipe is painted over those that it's inside.
  var pipes = List<Html>()
  for at, pipe in placed.pipes { pipes.push(draw_pipe(pipe, styles[at], placed.columns)) }

  Panel {
    width: placed.width,
    height: header + placed.height,
    body: "{hosts}<g transform='translate(0 {header})'>\n{pipes}{bridges(placed, styles)}</g>\n",
  }
}

fn draw_pipe(pipe: Pipe, look: Look, columns: [Column]) -> Html {
  parts = [
    tube(center_line(pipe), pipe.thickness, look),
    flange(pipe.start, pipe.thickness, look),
    flange(pipe.end, pipe.thickness, look),
    lettering(pipe, look, columns),
    start_tag(pipe, look),
    end_tag(pipe, look),
  ]
  "<g><title>{look.along} → {look.end}</title>\n{Html.join(parts)}</g>\n"
}

fn center_line(pipe: Pipe) -> Text {
  var path = "M{pipe.start.x} {pipe.start.y}"
  for jog in pipe.jogs {
    (first, second) = (jog.first_radius, jog.second_radius)
    (top, bottom) = straight_part(jog)
    path += " H{jog.x - jog.enters.sign * first}"
    path += " {arc(first, jog.enters.sign == jog.down())} {jog.x} {top} V{bottom}"
    path += " {arc(second, jog.leaves.sign != jog.down())} {jog.x + jog.leaves.sign * second} {jog.to_y}"
  }

  "{path} H{pipe.end.x}"
}

fn arc(radius: Int, is_clockwise: Bool) -> Text {
  "A{radius} {radius} 0 0 {if is_clockwise { 1 } else { 0 }}"
}

// The heights at which a jog leaves its first corner and enters its second.
fn straight_part(jog: Jog) -> (Int, Int) {
  (jog.from_y + jog.down() * jog.first_radius, jog.to_y - jog.down() * jog.second_radius)
}

// A wide stroke makes the walls, and a narrower one over it the inside.
pub fn tube(path: Str, thickness: Int, look: Look) -> Html {
  dashes = if look.is_broken { "6 5" } else { "none" }
  bore = thickness - if look.is_session { 4 } else { 2 }
  """
    <path d="{path}" fill="none" stroke="{look.paint.strong}" stroke-width="{thickness}" stroke-dasharray="{dashes}"/>
    <path d="{path}" fill="none" stroke="{look.paint.pale}" stroke-width="{bore}"/>

    """
}

fn flange(end: End, thickness: Int, look: Look) -> Html {
  (wide, lip) = if look.is_session { (6, 2) } else { (2, 0) }
  svg.box(
    end.x - wide / 2,
    end.y - thickness / 2 - lip,
    wide,
    thickness + 2 * lip,
    lip,
    look.paint.strong,
  )
}

// The middle of a pipe's strip, where its center line is at `y`. A U-turn moves it to the other
// wall.
fn strip_y(pipe: Pipe, y: Int, heading: Int) -> Int {
  y - heading * pipe.start.side.sign * (pipe.thickness - strip) / 2
}

// The pipe's name where it sets out, and an arrow in every gap that it crosses.
fn lettering(pipe: Pipe, look: Look, columns: [Column]) -> Html {
  var arrows = "", name: Html = ""
  for index, run in pipe.runs() {
    sign = run.heading.sign
    y = strip_y(pipe, run.y, sign)
    for at, column in columns {
      var x = column.x + column.width + column.gap / 2
      if not min(run.from_x, run.to_x) < x < max(run.from_x, run.to_x) { continue }
      if index == 0 and at == pipe.label_column {
        name = svg.text(x - sign * arrow_room / 2, y, look.along, svg.ink, :middle, look.is_session)
        x += sign * (svg.width(look.along) / 2 + 2)
      }

      arrows += "M{x - 3 * sign} {y - 5}l{6 * sign} 5l{-6 * sign} 5"
    }
  }

  "{name}<path d='{arrows}' fill='none' stroke='{look.paint.strong}' stroke-width='2'/>\n"
}

fn start_tag(pipe: Pipe, look: Look) -> Html {
  if look.start.is_empty() { return "" }
  wide = tag_width(look.start)
  x = pipe.start.x - pipe.start.side.sign * (wide / 2 + 3)
  y = strip_y(pipe, pipe.start.y, pipe.start.side.sign)
  Html.join([
    svg.box(x - wide / 2, y - tag_height / 2, wide, tag_height, tag_height / 2, look.paint.strong),
    svg.text(x, y, look.start, svg.paper, :middle, true),
  ])
}

// A forward's destination is on a signpost that points the way it's going.
fn end_tag(pipe: Pipe, look: Look) -> Html {
  sign = -pipe.end.side.sign
  wide = tag_width(look.end)
  y = strip_y(pipe, pipe.end.y, sign)
  middle = pipe.end.x + sign * (wide / 2 + 3)
  if look.is_session { return svg.text(middle, y, look.end, svg.faint_ink, :middle) }

  half = tag_height / 2
  outline = "M{pipe.end.x + sign * 4} {y - half}h{sign * (wide - 4)}l{sign * half} {half}l{-sign * half} {half}h{-sign * (wide - 4)}z"
  words = svg.text(middle, y, look.end, look.paint.strong, :middle, true)
  "<path d='{outline}' fill='{svg.paper}' stroke='{look.paint.strong}' stroke-width='1.5'/>\n{words}"
}

// Where a turn crosses other pipes, it's painted again on top with a margin, so that it passes over
// them whole and can't be taken for something that they carry.
fn bridges(placed: Layout, styles: [Look]) -> List<Html> {
  var bundles = Map<Int, List<(Size, Jog)>>()
  for at, pipe in placed.pipes {
    for jog in pipe.jogs { bundles.get_or_insert(jog.bundle, []).push((at, jog)) }
  }

  runs = placed.pipes.flat_map(pipe => pipe.runs())
  var parts = List<Html>()
  for _, members in bundles {
    (outermost, turn) = members[0]
    (from, to) = straight_part(turn)
    (top, bottom) = (min(from, to), max(from, to))
    crosses = runs.any(
      run => top < run.y < bottom and min(run.from_x, run.to_x) < turn.x < max(run.from_x, run.to_x)
    )
    if not crosses { continue }

    wide = placed.pipes[outermost].thickness + clearance
    parts.push(svg.box(turn.x - wide / 2, top, wide, bottom - top, 0, column_color))
    for (at, jog) in members {
      parts.push(tube("M{jog.x} {top} V{bottom}", placed.pipes[at].thickness, styles[at]))
    }
  }

  parts
}
