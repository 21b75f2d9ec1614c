// Makes up words as they'd be typed to a shell, and checks that each is read as one word.
import random { Rng }
import ./parser
import ./report
import ./traced { Traced }
import ./tunnels

// Each of these is all or part of one word, and so is any run of them.
const pieces: List<Text> = [
  "key",
  "a#b",
  `\ `,
  `\ \#`,
  `\ -D9`,
  `\'`,
  `\"`,
  `\\`,
  `\;`,
  `""`,
  `''`,
  `' '`,
  `'""'`,
  `' -D9 \'`,
  `" it's #2; "`,
  `" \" -D9"`,
  `"\\"`,
  `'$('`,
  `$'it\'s -D9'`,
  `$(ls -t keys | head -1)`,
  `"$(echo "it's -D9")"`,
  `$((1 + (2) - 3))`,
  `$(echo ')' -D9)`,
  `${KEY:-my key}`,
  `<(cat -D9)`,
  `>(tee -a log)`,
  "`ls -t keys`",
]

fn some_word(edit rng: Rng) -> Text {
  List.filled_by(1 + rng.below(3), _ => copy pieces[rng.below(pieces.size)]).join("")
}

fn tables_of(command: Str) -> Text {
  listed = parser.parse(command) catch e { return e.message }
  report.text(Traced.of(tunnels.resolve(listed)).shown())
}

// Each place for a word that makes no difference to the answer, with % for the word.
const places: List<Text> = [
  "-i % -J edge gate",
  "-J edge gate -Ni %",
  "-J edge gate -ix%",
  "-J edge gate -o SetEnv=A=%",
  "-J edge gate -o RemoteCommand %",
  `-J edge gate -o 'RemoteCommand ""'%`,
  "-J edge ann%@gate",
  "gate -J ann%@edge",
]

test "a word that a shell keeps whole never changes where a port leads" (seed: u64) {
  var rng = random.new(seed)
  expected = tables_of("ssh -J edge gate -p2201 -L 1:localhost:2")
  expect expected.contains("gate:2 ") and expected.contains("gate:2201 ")
  for place in places {
    arguments = place.replace("%", some_word(edit rng))
    expect tables_of("ssh {arguments} -p2201 -L 1:localhost:2") == expected
  }
}

test "a quoted word that isn't an option begins the remote command" {
  word = each(`""`, `" -D9"`, `\ -D9`, `'top -D9'`)
  expect tables_of("ssh -D1 gate {word} -D9") == tables_of("ssh -D1 gate")
}

test "an unquoted ; & or | ends a value, and the command's options with it" {
  value = each("-i key", "-i/bin/ssh", "-o User=ann", "-o User 'ann'")
  end = each(";", "&", "&&", "|")
  expect tables_of("ssh -D1 gate {value}{end}tee -D9") == tables_of("ssh -D1 gate")
  expect tables_of("ssh -D1 gate {value}{end}# Bob's") == tables_of("ssh -D1 gate")
  expect tables_of("ssh gate {value}{each(">&2", "&>log")} -D1") == tables_of("ssh -D1 gate")
}

test "a substitution that's left open goes on to the next line too" {
  start = each("$(", "`", "\"$(echo \"", "$\{A:-")
  expect tables_of("ssh -D1 gate {start}\nssh -D9 app").ends_with("on one line")
}

test "a quotation mark or a space that a shell keeps is no part of a host" {
  (word, host) = each((`"ga'te"`, "ga'te"), (`ga\"te`, `ga"te`), (`ga\ te`, "ga te"))
  place = each("%", "app -L 1:%:2", "app -J %", "app -o ProxyJump=%")
  expect tables_of("ssh {place.replace("%", word)}")
    .ends_with("`{host}` isn't a host name or an IP address")
}

test "a typed line is split at the same spaces as pgrep's" {
  space = Char(u8(each(1..=32)))
  text = "{space}a{space}{space}b{space}"
  expect split(text).words.map(word => word.text) == text.words().map(word => "{word}")
}
