// Reads a finished SVG back into shapes, for tests to measure. It uses none of the drawing code,
// and panics at anything that it doesn't understand.
pub data Point { x: F64, y: F64 }
pub data Area { left: F64, top: F64, right: F64, bottom: F64 }

pub fn Point.distance(self, other: Point) -> F64 {
  ((@x - other.x).powi(2) + (@y - other.y).powi(2)).sqrt()
}

pub fn Area.has(self, point: Point) -> Bool {
  @left <= point.x <= @right and @top <= point.y <= @bottom
}

pub fn Area.meets(self, other: Area) -> Bool {
  @left < other.right and other.left < @right and @top < other.bottom and other.top < @bottom
}

pub fn Area.corners(self) -> List<Point> {
  [@left, @right].flat_map(x => [@top, @bottom].map(y => Point { x, y }))
}

fn area_around(points: [Point]) -> Area {
  Point { x, y } = copy points[0]
  var area = Area { left: x, top: y, right: x, bottom: y }
  for point in points {
    area = Area {
      left: min(area.left, point.x),
      top: min(area.top, point.y),
      right: max(area.right, point.x),
      bottom: max(area.bottom, point.y),
    }
  }

  area
}

// A part of a path: straight, or else a quarter of a circle around `center`.
pub data Piece { from: Point, to: Point, center: Point? = none }

pub fn Piece.is_level(self) -> Bool { @center is none and @from.y == @to.y }
pub fn Piece.is_upright(self) -> Bool { @center is none and @from.x == @to.x }

pub fn Piece.middle(self) -> Point {
  center = @center else return Point { x: (@from.x + @to.x) / 2.0, y: (@from.y + @to.y) / 2.0 }
  Point {
    x: center.x + (@from.x + @to.x - 2.0 * center.x) * F64(0.5).sqrt(),
    y: center.y + (@from.y + @to.y - 2.0 * center.y) * F64(0.5).sqrt(),
  }
}

// What a stroke along a level or upright piece covers.
pub fn Piece.area(self, width: F64) -> Area {
  line = area_around([@from, @to])
  if @is_level() {
    Area { ..line, top: line.top - width / 2.0, bottom: line.bottom + width / 2.0 }
  } else {
    Area { ..line, left: line.left - width / 2.0, right: line.right + width / 2.0 }
  }
}

pub fn Piece.covers(self, width: F64, point: Point) -> Bool {
  center = @center else return @area(width).has(point)
  middle = @middle()
  (point.x - center.x) * (middle.x - center.x) >= 0.0
    and (point.y - center.y) * (middle.y - center.y) >= 0.0
    and (center.distance(point) - center.distance(@from)).abs() <= width / 2.0
}

pub data Stroke { pieces: List<Piece>, width: F64, is_dashed: Bool }

pub type Form =
  | stroke(Stroke)
  | block(Area)  // a rectangle, or the bounds of a filled path
  | words(Text, Area)

// `group` is the position of the titled group that the shape is in.
pub data Shape { form: Form, color: Text, group: Int? }

// The shapes are in the order that they're painted.
pub data Canvas { view: Area, titles: List<Text>, shapes: List<Shape> }

fn number(text: Str) -> F64 { text.to_float() else panic("`{text}` isn't a number") }

data Tag { text: Str, origin: Point }

fn Tag.get(self, name: Str) -> Str? {
  rest = try @text.cut_text(" {name}=").1
  rest[1..].cut(rest[0]).0
}

fn Tag.word(self, name: Str) -> Str { @get(name) else panic("{@text} has no {name}") }
fn Tag.number(self, name: Str) -> F64 { number(@word(name)) }

fn Tag.position(self) -> Point {
  Point { x: @origin.x + number(@get("x") else "0"), y: @origin.y + @number("y") }
}

fn Tag.pieces(self) -> List<Piece> {
  var spaced = ""
  for letter in @word("d").chars {
    spaced.add(if letter is 'A'..='Z' | 'a'..='z' { ";{letter} " } else { "{letter}" })
  }

  var pieces = List<Piece>(), from = @origin
  for command in spaced[1..].split(';') {
    values = command[1..].words().map(word => number(word))
    var center: Point? = none
    to = match (command[..1], values) {
      ("M", [x, y]) => Point { x: @origin.x + x, y: @origin.y + y }
      ("H", [x]) => Point { ..from, x: @origin.x + x }
      ("V", [y]) => Point { ..from, y: @origin.y + y }
      ("h", [x]) => Point { ..from, x: from.x + x }
      ("l", [x, y]) => Point { x: from.x + x, y: from.y + y }
      ("z", []) => pieces[0].from
      ("A", [wide, high, tilt, is_large, sweep, x, y]) => {
        end = Point { x: @origin.x + x, y: @origin.y + y }
        (across, down) = (end.x - from.x, end.y - from.y)
        if [high, across.abs(), down.abs()].any(size => size != wide) or tilt + is_large != 0.0 {
          panic("`{command}` isn't a quarter of a circle")
        }

        starts_level = (across * down > 0.0) == (sweep == 1.0)
        center = if starts_level {
          Point { x: from.x, y: end.y }
        } else {
          Point { x: end.x, y: from.y }
        }

        end
      }
      else => panic("can't read `{command}`")
    }

    if not command.starts_with("M") and to != from { pieces.push(Piece { from, to, center }) }
    from = to
  }

  pieces
}

// The widest of the picture's fonts, DejaVu Sans Mono, advances by 0.602 of its size.
fn Tag.words(self, markup: Str, default_size: F64) -> Form {
  words = unescaped(markup)
  size = @get("font-size").map(text => number(text)) else default_size
  width = F64(words.char_count()) * size * 0.603
  at = @position()
  left = match @get("text-anchor") else "start" {
    "start" => at.x
    "middle" => at.x - width / 2.0
    else => panic("can't place {@text}")
  }

  :words(words, Area {
    left,
    top: at.y - size * 0.8,
    right: left + width,
    bottom: at.y + size * 0.25,
  })
}

fn unescaped(markup: Str) -> Text {
  markup.replace("&gt;", ">").replace("&lt;", "<").replace("&#39;", "'").replace("&amp;", "&")
}

data Layer { origin: Point, group: Int? }

pub fn read_back(file: Str) -> Canvas {
  elements = file.split('<').list()[1..].map(element => element.cut('>'))
  root = Tag { text: elements[0].0, origin: Point { x: 0.0, y: 0.0 } }
  [left, top, width, height] =
    root.word("viewBox").words().map(word => number(word)) else panic("a viewBox has four numbers")
  var canvas = Canvas {
    view: Area { left, top, right: left + width, bottom: top + height },
    titles: [],
    shapes: [],
  }

  var layers: List<Layer> = [Layer { origin: root.origin, group: none }]
  for (text, content) in elements[1..] {
    Layer { origin, group } = copy layers[layers.size - 1]
    tag = Tag { text, origin }
    match text.cut(' ').0 {
      "g" => {
        shift =
          (tag.get("transform") else "translate(0 0)").trim_prefix("translate(").trim_suffix(")")
        [x, y] = shift.words().map(word => number(word)) else panic("can't read {text}")
        layers.push(Layer { origin: Point { x: origin.x + x, y: origin.y + y }, group })
      }
      "/g" => { _ = layers.pop() }
      "title" => if layers.size > 1 {
        layers[layers.size - 1].group = canvas.titles.size
        canvas.titles.push(unescaped(content else ""))
      }
      "rect" => {
        at = tag.position()
        area = Area {
          left: at.x,
          top: at.y,
          right: at.x + tag.number("width"),
          bottom: at.y + tag.number("height"),
        }

        canvas.shapes.push(Shape { form: :block(area), color: tag.word("fill"), group })
      }
      "text" => {
        form = tag.words(content else "", root.number("font-size"))
        canvas.shapes.push(Shape { form, color: tag.word("fill"), group })
      }
      "path" if tag.word("fill") == "none" => {
        is_dashed = (tag.get("stroke-dasharray") else "none") != "none"
        stroke = Stroke { pieces: tag.pieces(), width: tag.number("stroke-width"), is_dashed }
        canvas.shapes.push(Shape { form: :stroke(stroke), color: tag.word("stroke"), group })
      }
      "path" => {
        area = area_around(tag.pieces().map(piece => piece.to))
        canvas.shapes.push(Shape { form: :block(area), color: tag.word("fill"), group })
      }
      "/title" | "/text" | "/svg" => {}
      else => panic("can't read <{text}>")
    }
  }

  canvas
}

test "shapes are read where they'd be painted" {
  canvas = read_back("""
    <svg viewBox="0 0 100 50" font-size="10"><title>all</title><g transform='translate(5 7)'>
    <g><title>a &gt; b</title><path d="M0 0 H10 A4 4 0 0 1 14 4 V9" fill="none" stroke="red" stroke-width="2"/></g>
    <rect x='1' y='2' width='3' height='4' fill='blue'/></g></svg>
    """)
  expect canvas.titles == ["a > b"]
  expect canvas.shapes.map(shape => shape.group) == [0, none]
  expect canvas.shapes[1].form == :block(Area { left: 6.0, top: 9.0, right: 9.0, bottom: 13.0 })

  :stroke(stroke) = canvas.shapes[0].form else panic("it's a path")
  corner = stroke.pieces[1]
  expect corner.center == Point { x: 15.0, y: 11.0 }
  expect corner.covers(stroke.width, corner.middle())
  expect not corner.covers(stroke.width, Point { x: 11.0, y: 11.0 })
}
