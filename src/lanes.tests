import ./traced { Traced }
import ./worlds

fn fits(sessions: Str) -> List<Fit> { fit_all(Traced("host a\nhost b\n{sessions}").shown()) }

test "a pipe is as thick as its strip and its contents, at every depth" {
  found = fits("""
    session outer from a to b
    session inner from a to b via outer -D 1 -D 2
    """)
  expect found.map(fit => Int(fit.thickness)) == [126, 92, 24, 24]
  expect found.map(fit => fit.in_first) == [0, 7, -10, 24]
}

test "a pipe that's too thick for any viewer is refused" {
  expect fits(worlds.doubling("a", "b", 10))[0].thickness > 24 * 1024
  expect fits(worlds.doubling("a", "b", 70)) fails TooThick {}
}
