import ./canvas
import ./traced { Traced }
import ./worlds

fn drawn(list: Str, closed: Str? = none, to: Str? = none) -> Text {
  Traced(list, closed, to).drawn()
}

// The lines of text, from the title on.
fn words_in(picture: Str) -> List<Text> {
  canvas.read_back(picture).shapes
    .filter_map(shape => if shape.form is :words(words, _) { words } else { none })
}

// The markup of the pipe whose tooltip begins with this.
fn pipe_in(picture: Str, tooltip: Str) -> Str {
  (_, some(rest)) = picture.cut_text("<g><title>{tooltip}") else panic("there's no such pipe")
  rest.cut_text("</g>").0
}

const jump = """
  host me
  host gate
  host app
  session edge from me to gate -D 1
  session inner from me to app via edge -L 2:localhost:5432 -R *:3:localhost:80
  """

test "a forward shows its port and its true destination" {
  picture = drawn(jump)
  local = pipe_in(picture, "-L 2:")
  expect local.contains(">:2<") and local.contains(">app:5432<")
  remote = pipe_in(picture, "-R *:3:")
  expect remote.contains(">*:3<") and remote.contains(">me:80<")
}

test "arrows point away from the listener" {
  picture = drawn(jump)
  expect pipe_in(picture, "-L 2:").count("l6 5l-6 5") == 2
  expect pipe_in(picture, "-R *:3:").count("l-6 5l6 5") == 2
}

test "only what would drop is red" {
  picture = drawn(jump, "inner")
  expect pipe_in(picture, "inner · closes").contains(svg.session_reds[1].pale)
  expect pipe_in(picture, "-L 2:localhost:5432 · drops").contains(svg.red.pale)
  expect pipe_in(picture, "edge →").contains(svg.session_grays[0].pale)
  expect pipe_in(picture, "-D 1 →").contains(svg.gray.pale)
}

test "a name can't add markup" {
  picture = drawn("host a\nsession <script>&'\"<a> from a to localhost")
  expect not picture.contains("<script") and not picture.contains("<a>")
}

test "any tangle is drawn, with a pipe for every session and forward" (seed: u64) {
  list = worlds.tangle(seed, each(worlds.Style.all))
  expect drawn(list, "s0").count("<g><title>") == list.lines().size - worlds.machines.size
}

test "the heading counts what's there, and what would drop" {
  expect drawn("").contains(">0 sessions, 0 ports, nothing flagged.<")
  expect drawn(jump, "edge").contains(
    ">2 sessions, 3 ports, nothing flagged. Closing edge drops 1 other session and 3 ports.<"
  )
  expect drawn("{jump}\nsession back from app to me -L 4:localhost:2", "inner")
    .contains("drops 0 other sessions and 2 ports, and leaves 1 port leading nowhere.<")
}

test "what's flagged is spelled out in the picture, and its pipe is dashed" {
  picture = drawn("{jump}\nsession again from me to app -D 2")
  expect picture.contains("1 problem flagged") and picture.contains(">Line 6: duplicate listener")
  expect picture.contains(">duplicate, port taken<")
  expect pipe_in(picture, "-D 2 · port taken").contains(`stroke-dasharray="6 5"`)
  expect pipe_in(picture, "-L 2:").contains(`stroke-dasharray="none"`)
}

test "a listener on another machine's address is dashed, and the picture says whose it is" {
  picture = drawn("{jump}\nhost db 10.0.2.15\nsession slip from me to app -D 10.0.2.15:4")
  expect picture.contains(">Line 7: wrong address") and picture.contains("belongs to db<")
  expect pipe_in(picture, "-D 10.0.2.15:4 · wrong address").contains(`stroke-dasharray="6 5"`)
}

const orders = """
  host me
  host gate
  host Orders 10.0.2.15
  session edge from me to gate -L 1:orders:5432
  """

test "with --to, the heading says what's shown, and counts the whole list" {
  expect words_in(drawn("{orders}\nssh gate -D 2 -L 3:me:3", "line5", to: "10.0.2.15"))[1..3] == [
    "Only ports that lead to Orders, and all that closing line5 affects.",
    "In the whole list: 2 sessions, 3 ports, nothing flagged. "
      + "Closing line5 drops 0 other sessions and 2 ports.",
  ]
}

test "what --to leaves out takes no room, and isn't in the key" {
  busy = """
    {orders} -D 2 -L 3:localhost:4
    on gate
    ssh -L 4:a-very-long-name.example.com:80 -R 5:wiki:80 orders
    """
  looping = "{busy} -R 6:localhost:7 -L 7:localhost:6"
  expect words_in(drawn(looping)).has("doesn't work")
  expect not words_in(drawn(looping, to: "orders")).has("doesn't work")
  expect drawn(busy, to: "orders").cut_text("</g>").1
    == drawn(orders, to: "orders").cut_text("</g>").1
}

test "with --to, a port that would lead nowhere is drawn, and is in the key" {
  list = "{orders} -L 3:localhost:4\non gate\nssh -L 4:wiki:80 orders"
  to: Str? = if each(false, true) { "orders" } else { none }
  picture = drawn(list, "line6", to)
  expect pipe_in(picture, "-L 3:localhost:4 · listens but leads nowhere").contains(svg.orange.pale)

  // and in its row
  expect words_in(picture).count(words => words == "listens but leads nowhere") == 2
}

test "if no port leads there, the picture has only its heading and what's flagged" {
  [_, only, _, warning] =
    words_in(drawn("{orders} -D 2 -D 2", to: "gate")) else panic("there's more")
  expect only == "Only ports that lead to gate." and warning.starts_with("Line 4: duplicate")
  expect not drawn(orders, to: "gate").contains("<path")
}

test "pipes that are too thick don't matter if --to leaves them out" {
  list = "{orders}\n{worlds.doubling("me", "gate", 30)}"
  expect drawn(list, to: "orders").count("<g><title>") == 2
}
