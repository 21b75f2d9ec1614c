// Measures the SVG that `draw` prints, and compares it with the routes.
import ./canvas { Area, Canvas, Piece, Point, Shape, Stroke }
import ./closing { Effect }
import ./report
import ./routing { Tunnel }
import ./svg
import ./traced { Traced, times_inside }
import ./tunnels { Network }
import ./worlds { Style }

// A pipe is two strokes along one line: its walls, and its bore over them.
data Tube { line: List<Piece>, width: F64, bore: F64 }

// `routes`, `effects` and `tubes` have one for each tunnel that's shown.
data Scene {
  network: Network,
  routes: List<Tunnel>,
  is_closing: Bool,
  effects: List<Effect?>,
  tables: Text,
  canvas: Canvas,
  tubes: List<Tube>,
}

fn scene_of(list: Str, closed: Str? = none, to: Str? = none) -> Scene {
  resolved = Traced(list, closed, to)
  network = resolved.network
  shown = resolved.shown()
  read = canvas.read_back(resolved.drawn())
  expect read.titles.size == if to is none { network.tunnels.size } else { shown.tunnels.size }

  var tubes = List<Tube>()
  for at, tunnel in shown.tunnels {
    expect read.titles[at].starts_with("{network.name(tunnel)} ")
    [walls, bore, ..] = strokes_in(read, at) else panic("a pipe has two strokes")
    expect walls.pieces == bore.pieces and bore.width < walls.width and not bore.is_dashed
    tubes.push(Tube { line: walls.pieces, width: walls.width, bore: bore.width })
  }

  Scene {
    network: shown.network,
    routes: shown.tunnels,
    is_closing: closed is not none,
    effects: List.filled_by(tubes.size, at => shown.effect(at)),
    tables: report.text(shown),
    canvas: read,
    tubes,
  }
}

fn strokes_in(read: Canvas, group: Int) -> List<Stroke> {
  read.shapes.filter_map(shape => if shape.group == group and shape.form is :stroke(stroke) {
    stroke
  } else {
    none
  })
}

fn tangle(seed: u64, closed: Str? = none) -> Scene {
  to: Str? = if each(false, true) { "a" } else { none }
  scene_of(worlds.tangle(seed, each(Style.all)), closed, to)
}

// Whether two strokes run along together for any distance. Crossing doesn't count.
fn runs_along(one: Piece, one_width: F64, other: Piece, other_width: F64) -> Bool {
  if one.center is some(center) {
    return other.center == center and one.covers(one_width + other_width, other.middle())
  }

  other.center is none
    and one.is_level() == other.is_level()
    and one.area(one_width).meets(other.area(other_width))
}

// Whether a stroke stays within the bore for the whole length of the outer piece.
fn fits_through(inner: Piece, width: F64, outer: Piece, bore: F64) -> Bool {
  if outer.center is not none { return outer.covers(bore - width, inner.middle()) }
  (held, around) = (inner.area(width), outer.area(bore))
  if outer.is_level() {
    held.left <= around.left
      and around.right <= held.right
      and around.top < held.top
      and held.bottom < around.bottom
  } else {
    held.top <= around.top
      and around.bottom <= held.bottom
      and around.left < held.left
      and held.right < around.right
  }
}

fn Scene.expect_nesting(self) {
  for outer, carrier in @tubes {
    for inner, tube in @tubes {
      if inner != outer and times_inside(@routes, outer, inner) > 0 { continue }
      times = times_inside(@routes, inner, outer)
      for around in carrier.line {
        inside = tube.line.filter(piece => runs_along(around, carrier.width, piece, tube.width))
        expect inside.size == times
        expect inner == outer
          or inside.all(piece => fits_through(piece, tube.width, around, carrier.bore))
      }
    }
  }
}

// Each column's name and area. It's drawn as a box, with a heading that has the name in it.
fn Scene.columns(self) -> List<(Text, Area)> {
  shapes = @canvas.shapes
  var found = List<(Text, Area)>()
  for at in 2..shapes.size {
    if shapes[at].group is not none { break }
    if shapes[at - 2].form is :block(column)
        and shapes[at - 1].form is :block(heading)
        and shapes[at].form is :words(name, area)
        and area.corners().all(corner => heading.has(corner) and column.has(corner)) {
      found.push((name, column))
    }
  }

  found
}

fn Scene.host_at(self, point: Point) -> Text? {
  @columns().first_where(((_, area)) => area.has(point))?.0
}

fn Tube.start(self) -> Point { @line[0].from }
fn Tube.end(self) -> Point { @line[@line.size - 1].to }

fn Scene.expect_ends(self) {
  listed = @network.listed
  for at, tunnel in @routes {
    tube = @tubes[at]
    for index in 1..tube.line.size { expect tube.line[index - 1].to == tube.line[index].from }

    first = if tunnel.start is some(host) { listed.host_name(host) } else { "(nowhere)" }
    expect @host_at(tube.start()) == first
    match tunnel.outcome {
      some(:reaches(socket)) => expect @host_at(tube.end()) == listed.host_name(socket.host)
      some(:proxy(host)) => expect @host_at(tube.end()) == listed.host_name(host)
      some(:circles) | none => {}
    }
  }
}

test "a drawn pipe is inside another just where its route is, and fits in its bore" (seed: u64) {
  tangle(seed).expect_nesting()
}

test "a host has a column only if a pipe touches it" (seed: u64) {
  scene = tangle(seed)
  points = scene.tubes.flat_map(tube => [tube.start(), tube.end()])
  expect scene.columns().all(((_, area)) => points.any(point => area.has(point)))
}

test "a drawn pipe runs unbroken from its own host to the one where it comes out" (seed: u64) {
  tangle(seed).expect_ends()
}

// The tunnel that a shape belongs to. A turn that's painted again, over what it crosses, is in no
// group, and is known by its place and its width.
fn Scene.owner(self, shape: Shape) -> Int? {
  if shape.group is not none { return shape.group }
  :stroke(stroke) = shape.form else return none
  @tubes.find_where(
    tube => [tube.width, tube.bore].has(stroke.width)
      and tube.line.any(
        piece => piece.is_upright() and piece.covers(0.0, stroke.pieces[0].middle())
      )
  )
}

// The last shape that's painted at this point, apart from words and arrows.
fn Scene.surface_at(self, point: Point) -> Shape {
  @canvas.shapes.last_where(shape => match shape.form {
    :stroke(stroke) =>
      stroke.width > arrow_width and stroke.pieces.any(piece => piece.covers(stroke.width, point))
    :block(area) => area.has(point)
    :words(_, _) => false
  }) else panic("the paper is under everything")
}

const arrow_width = 2.0

// A turn has this much blank space on each side, where it passes over other pipes.
const turn_margin = 5.0

// The thinnest of the pipes that have such a piece is inside all the others.
fn Scene.innermost(self, has: fn(Tube, Piece) -> Bool) -> Int? {
  var found: Int? = none
  for at, tube in @tubes {
    if found is some(other) and @tubes[other].width <= tube.width { continue }
    if tube.line.any(piece => has(tube, piece)) { found = at }
  }

  found
}

fn Scene.expect_innermost_on_top(self, point: Point) {
  turning = @innermost((tube, piece) => piece.is_upright() and piece.covers(tube.width, point))
  beside = @innermost(
    (tube, piece) => piece.is_upright() and piece.covers(tube.width + 2.0 * turn_margin, point)
  )
  if turning is none and beside is not none { return }

  expected = turning else @innermost((tube, piece) => piece.covers(tube.width, point))
  surface = @surface_at(point)
  expect @owner(surface) == expected
  expect @canvas.shapes.any(shape => shape.group == expected and shape.color == surface.color)
}

// The center line, and just inside each wall.
fn Tube.offsets(self) -> [F64; 3] { [0.0, 1.5 - @bore / 2.0, @bore / 2.0 - 1.5] }

fn Scene.expect_painting(self) {
  for tube in @tubes {
    for piece in tube.line {
      Point { x, y } = piece.middle()
      for offset in tube.offsets() {
        @expect_innermost_on_top(
          if piece.is_level() { Point { x, y: y + offset } } else { Point { x: x + offset, y } }
        )
      }

      if piece.is_upright() { @expect_crossings(tube, piece) }
    }
  }
}

fn Scene.expect_crossings(self, turning: Tube, turn: Piece) {
  for tube in @tubes {
    for piece in tube.line {
      if not (piece.is_level() and piece.area(tube.width).meets(turn.area(turning.width))) {
        continue
      }

      for across in turning.offsets() {
        for down in tube.offsets() {
          point = Point { x: turn.from.x + across, y: piece.from.y + down }
          if turn.covers(turning.width, point) { @expect_innermost_on_top(point) }
        }
      }
    }
  }
}

test "a pipe is painted over its carriers, and a turn over all that it crosses" (seed: u64) {
  tangle(seed).expect_painting()
}

data Label { words: Text, area: Area }

fn labels_among(shapes: [Shape]) -> List<Label> {
  shapes.filter_map(shape => if shape.form is :words(words, area) {
    Label { words, area }
  } else {
    none
  })
}

// A pipe's name, its port if it's a forward, and where it comes out.
fn Scene.labels(self, at: Int) -> List<Label> {
  labels_among(@canvas.shapes.filter(shape => shape.group == at))
}

// Whether this part of a pipe, or of its signs, shows at the point.
fn Scene.shows(self, at: Int, point: Point) -> Bool { @surface_at(point).group == at }

fn Tube.meets(self, area: Area) -> Bool {
  @line.any(piece => if piece.center is none {
    piece.area(@width).meets(area)
  } else {
    area.corners().any(corner => piece.covers(@width, corner))
  })
}

// A sign is just beyond its pipe's mouth, in the same column, and on no pipe.
fn Scene.expect_sign(self, at: Int, sign: Label, mouth: Point) {
  area = sign.area
  expect min((area.left - mouth.x).abs(), (area.right - mouth.x).abs()) < 16.0
  expect max((area.top - mouth.y).abs(), (area.bottom - mouth.y).abs()) < @tubes[at].width / 2.0
  expect not @tubes.any(tube => tube.meets(area))
  is_forward = @routes[at].source is :forward(_)
  for corner in area.corners() {
    expect @host_at(corner) == @host_at(mouth)
    expect if is_forward { @shows(at, corner) } else { @surface_at(corner).group is none }
  }
}

fn Scene.expect_labels(self) {
  for at, tunnel in @routes {
    tube = @tubes[at]
    labels = @labels(at)
    expect labels.size == if tunnel.source is :session(_) { 2 } else { 3 }
    expect labels[0].words.starts_with(@network.name(tunnel))
    expect labels[0].area.corners()
      .all(corner => @shows(at, corner) and tube.line[0].covers(tube.bore, corner))
    if labels.size == 3 { @expect_sign(at, labels[1], tube.start()) }
    @expect_sign(at, labels[labels.size - 1], tube.end())
  }

  everything = labels_among(@canvas.shapes)
  for at, label in everything {
    expect label.area.corners().all(corner => @canvas.view.has(corner))
    expect not everything[..at].any(other => other.area.meets(label.area))
  }
}

fn Scene.expect_arrows(self) {
  for at, tube in @tubes {
    [_, _, arrows] = strokes_in(@canvas, at) else panic("a pipe has walls, a bore and arrows")
    expect not arrows.pieces.is_empty()
    for arrow in arrows.pieces.chunks(2) {
      (tail, tip) = (arrow[0].from, arrow[0].to)
      expect [tail, tip, arrow[1].to].all(point => @shows(at, point))
      expect not @labels(at).any(label => label.area.has(tail) or label.area.has(tip))
      under = tube.line.first_where(piece => piece.covers(tube.bore, tip))
      expect under is some(piece) and (piece.to.x - piece.from.x) * (tip.x - tail.x) > 0.0
    }
  }
}

// Which of the three meanings of color a pipe has.
fn Scene.color(self, at: Int) -> Str {
  walls = @canvas.shapes.first_where(shape => shape.group == at)?.color
  if walls == svg.red.strong or svg.session_reds.any(paint => walls == paint.strong) {
    return "red"
  }

  if walls == svg.orange.strong { "orange" } else { "calm" }
}

fn Scene.expect_meanings(self) {
  listed = @network.listed
  for at, tunnel in @routes {
    is_broken = @network.fault(tunnel) is not none
    expect strokes_in(@canvas, at)[0].is_dashed == is_broken
    expect @color(at) == match @effects[at] {
      some(:closes | :drops) => "red"
      some(:dead_end) => "orange"
      none => if is_broken and not @is_closing { "red" } else { "calm" }
    }

    labels = @labels(at).map(label => copy label.words)
    end = labels[labels.size - 1]
    expect match (tunnel.source, tunnel.outcome) {
      (:session(_), some(:reaches(socket))) => end == "sshd :{socket.port}"
      (_, some(:reaches(socket))) => end == "{listed.host_name(socket.host)}:{socket.port}"
      (_, some(:proxy(_))) => end == "SOCKS: anywhere"
      (_, some(:circles)) => end.starts_with("loop to ")
      (_, none) => end == "nowhere"
    }

    if tunnel.source is :forward(id) {
      forward = listed.forwards[id]
      expect labels[1] == match forward.interface {
        :all => "*:{forward.port}"
        :wildcard(:v4(_)) => "0.0.0.0:{forward.port}"
        :wildcard(:v6(_, _)) => "[::]:{forward.port}"
        :loopback(ip) | :outside(ip, _) if ip is :v4(_) => "{ip}:{forward.port}"
        :loopback(ip) | :outside(ip, _) => "[{ip}]:{forward.port}"
        else => ":{forward.port}"
      }
    }
  }
}

test "a name is on its own pipe, a sign is at its mouth, and no words are hidden" (
  seed: u64,
  is_closing: Bool,
) {
  tangle(seed, if is_closing { "s0" } else { none }).expect_labels()
}

test "an arrow is on its own pipe, and points the way that it runs" (seed: u64) {
  tangle(seed).expect_arrows()
}

test "signs, dashes and colors say what the tables do" (seed: u64, is_closing: Bool) {
  tangle(seed, if is_closing { "s0" } else { none }).expect_meanings()
}

test "the picture ends with the tables that `list` prints" (seed: u64) {
  scene = tangle(seed, "s0")
  printed = scene.tables.words().list()
  drawn = labels_among(scene.canvas.shapes).map(label => copy label.words).join(" ")
  expect drawn.ends_with(printed.join(" "))
}

const office: Str = embed "../examples/office.tunnels"
const worse_day: Str = embed "../examples/tangle.tunnels"

// Each session goes out through the one before and comes back through it, so turns nest deeply.
const doubling = """
  host a
  host b
  session edge from a to b -R 1:b:22
  session s1 from a to localhost:1 via edge -R 2:b:22
  session s2 from a to localhost:2 via s1 -R 3:b:22
  session s3 from a to localhost:3 via s2 -L 4:a:80 -R 5:localhost:4
  """

test "the examples, and a list that's deeper than chance makes, are drawn right" {
  (list, host) = each((office, "lab-pi"), (worse_day, "orders-db"), (doubling, "a"))
  closed: Str? = if each(false, true) { "edge" } else { none }
  scene = scene_of(list, closed, if each(false, true) { host } else { none })
  scene.expect_nesting()
  scene.expect_ends()
  scene.expect_painting()
  scene.expect_labels()
  scene.expect_arrows()
  scene.expect_meanings()
}
