import ./traced { Traced }

fn fits(sessions: Str) -> List<Fit> { fit_all(Traced("host a\nhost b\n{sessions}").shown()) }

test "a pipe is as thick as its strip and its contents, at every depth" {
  found = fits("""
    session outer from a to b
    session inner from a to b via outer -D 1 -D 2
    """)
  expect found.map(fit => Int(fit.thickness)) == [126, 92, 24, 24]
  expect found.map(fit => fit.in_first) == [0, 7, -10, 24]
}

// Each session goes out through the one before, and comes back through it.
fn doubling(levels: Int) -> Text {
  var text = "session s0 from a to b -R 1000:b:22\n"
  for level in 1..=levels {
    text.add("session s{level} from a to localhost:{999 + level} via s{level - 1}")
    text.add(" -R {1000 + level}:b:22\n")
  }

  text
}

test "a pipe that's too thick for any viewer is refused" {
  expect fits(doubling(10))[0].thickness > 24 * 1024
  expect fits(doubling(70)) fails TooThick {}
}
