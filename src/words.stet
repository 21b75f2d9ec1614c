// Reads a command's line a word at a time, whether it was typed to a shell or printed by pgrep.
import ./shell { Word }
import ./unquote

pub type Words {
  all: List<Word>,
  taken: Size = 0,
  pub readonly is_typed: Bool,
  // on pgrep's line, where it may be part of a remote command
  pub readonly comment: List<Text> = [],
  pub readonly left_open: Text? = none,  // what would make a shell go on to the next line
}

pub fn Words.typed(text: Str) -> Words {
  line = shell.split(text)
  Words { all: line.words, is_typed: true, left_open: line.left_open }
}

// pgrep shows no quoting, so every space ends a word, and quotation marks count for nothing.
pub fn Words.printed(text: Str) -> Words {
  written = text.words().list()

  // As in a shell, a # inside a word is no comment, or all that follows a key's or a user's name
  // with one would be lost.
  end = written.find_where(word => word.starts_with("#")) else written.size
  all = written[..end]
    .map(word => Word { text: unquote.pgrep_word(word) })
    .filter(word => not word.text.is_empty())
  Words { all, is_typed: false, comment: written[end..].map(word => "{word}") }
}

pub fn Words.next(edit self) -> Text? {
  word = try @all.get(@taken)
  @taken += 1
  word.text
}

pub fn Words.unread(self) -> Text { @all[@taken..].map(word => word.text).join(" ") }

// If a shell would end the command inside the word that was just read, this is the rest of that
// word.
pub fn Words.past_command(self) -> Str? {
  word = try @all.get(@taken - 1)
  word.text[try word.command_end..]
}
