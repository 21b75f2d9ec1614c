// Reads a command's line a word at a time. Quotation marks are dropped, since pgrep shows none, but
// on a typed line they still keep an option's value whole.

pub type Words {
  rest: [Str],     // the words that haven't been read yet, with their marks
  last: Str = "",  // the one just before those
  pub readonly is_typed: Bool,
  pub readonly comment: [Str] = [],    // on pgrep's line, where it may be part of a remote command
  pub readonly left_open: u8? = none,  // what would make a shell go on to the next line
}

// `written` is a line that has been split at its spaces.
pub fn Words.typed(written: [Str]) -> Words {
  var mark: u8? = none
  for at, word in written {
    if mark is none and is_comment(word) { return Words { rest: written[..at], is_typed: true } }
    mark = open_mark(word, mark)
  }

  Words { rest: written, is_typed: true, left_open: mark }
}

pub fn Words.printed(written: [Str]) -> Words {
  end = written.find_where(word => is_comment(word)) else written.size
  Words { rest: written[..end], is_typed: false, comment: written[end..] }
}

// As in a shell, a # inside a word is no comment, or all that follows a key's or a user's name with
// one would be lost.
fn is_comment(word: Str) -> Bool { word.starts_with("#") }

pub fn without_marks(word: Str) -> Text { word.replace("\"", "").replace("'", "") }

// The quotation mark or backslash that a shell would have open after this word.
fn open_mark(word: Str, before: u8?) -> u8? {
  var mark: u8? = if before == '\\' { none } else { before }, is_escaped = false
  for byte in word.bytes {
    if is_escaped {
      is_escaped = false
    } else if byte == '\\' and mark != '\'' {
      is_escaped = true
    } else if mark == byte {
      mark = none
    } else if mark is none and byte is '"' | '\'' {
      mark = byte
    }
  }

  if is_escaped and mark is none { '\\' } else { mark }
}

// The next word, which is empty if it's only marks.
fn Words.advance(edit self) -> Text? {
  [word, ..] = @rest else return none
  @last = word
  @rest = @rest[1..]
  without_marks(word)
}

pub fn Words.next(edit self) -> Text? {
  loop {
    word = try @advance()
    if not word.is_empty() { return word }
  }
}

// How many more words it takes to close a quotation that the last one opened.
fn Words.quoted_count(self) -> Size {
  opened = open_mark(@last, none) else return 0
  if opened == '\\' { return 0 }

  var mark: u8? = opened
  for at, word in @rest {
    mark = open_mark(word, mark)
    if mark is none { return at + 1 }
  }

  0
}

// Reads an option's value. `attached` is what's left of the last word, where the value may begin.
pub fn Words.value(edit self, attached: Str = "") -> Text? {
  if not @is_typed {
    return if attached.is_empty() { @next() } else { attached }
  }

  start = if attached.is_empty() and @quoted_count() == 0 { try @advance() } else { attached }
  count = @quoted_count()
  parts = [start] + @rest[..count].map(word => without_marks(word))
  @rest = @rest[count..]
  @last = ""
  parts.filter(part => not part.is_empty()).join(" ")
}
