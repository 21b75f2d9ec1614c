// Splits a typed line into words as the local shell does, and drops that shell's quoting. Nothing
// is expanded. What's left for ssh and the remote shell is dropped by unquote.stet.
//
// shlex won't do, since it ends a word inside $(…), and doesn't say which punctuation was quoted.

// A ; & or | stays in its word, so that a host such as `bastion&` is refused by that name.
pub data Word {
  text: Text = "",
  command_end: Size? = none,  // where the first of those is, if it's unquoted
}

pub data Line {
  words: List<Word> = [],
  left_open: Text? = none,  // what would make a shell go on to the next line
}

// What a shell reads to its end, spaces and all.
table Span | start: Str | end: Char | is_quotation: Bool {
  single   | "'"        | '\''      | true
  double   | "\""       | '"'       | true
  escapes  | "$'"       | '\''      | true
  backtick | "`"        | '`'       | false
  variable | "$\{"      | '}'       | false
  command  | "$("       | ')'       | false
  input    | "<("       | ')'       | false
  output   | ">("       | ')'       | false
  group    | "("        | ')'       | false
}

table can_start(span: Span, inside: Span?) -> Bool {
  _                                  | some(:single | :escapes | :backtick) => false
  :backtick or :variable or :command | _                                    => true
  _                                  | some(:double)                        => false
  :group                             | none or some(:variable)              => false
  _                                  | _                                    => true
}

const spans = Span.all

// Their & or | doesn't end a command.
const redirections: List<Text> = [">&", "<&", "&>", ">|"]

type Scanner {
  rest: Str,
  open: List<Span> = [],  // the innermost is last
  word: Word = Word {},
}

pub fn split(text: Str) -> Line {
  var scanner = Scanner { rest: text }, line = Line {}
  loop {
    scanner.rest = scanner.rest.trim_start()
    if scanner.rest.is_empty() or scanner.rest.starts_with("#") { return line }
    line.left_open = scanner.read_word()
    line.words.push(replace(edit scanner.word, Word {}))
  }
}

// Returns what's left open, if the line ends before the word does.
fn Scanner.read_word(edit self) -> Text? {
  while @rest.chars.first() is some(char) {
    inside = @open.last()
    if inside is none and @rest[0].is_space() { break }
    if char == '\\' and inside != :single {
      escaped = @rest[1..].chars.first() else {
        @rest = ""
        return "\\"
      }

      @rest = @rest[1 + escaped.utf8_size()..]
      @word.text.add(unescaped(escaped, inside))
    } else if inside is some(span) and char == span.end {
      _ = @open.pop()
      @advance(1, keeps: not span.is_quotation)
    } else if spans.first_where(span => @rest.starts_with(span.start) and can_start(span, inside))
        is some(span) {
      @open.push(span)
      @advance(span.start.size, keeps: not span.is_quotation)
    } else if redirections.any(sign => @rest.starts_with(sign)) {
      @advance(2)
    } else if inside is none and char is ';' | '&' | '|' {
      if @word.command_end is none { @word.command_end = @word.text.size }
      @advance(1)
      if @rest.starts_with("#") { break }
    } else {
      @advance(char.utf8_size())
    }
  }

  (try @open.first()).start
}

fn Scanner.advance(edit self, size: Size, keeps: Bool = true) {
  if keeps { @word.text.add(@rest[..size]) }
  @rest = @rest[size..]
}

// What a backslash and this character stand for.
fn unescaped(char: Char, inside: Span?) -> Text {
  match (inside, char) {
    (some(:escapes), 'n' | 't') => " "
    (some(:escapes), _) => "\\{char}"
    (some(:double), _) if char is not '"' | '\\' | '$' | '`' => "\\{char}"
    else => "{char}"
  }
}
