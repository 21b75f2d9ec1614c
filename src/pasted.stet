// Reads a pasted ssh command. Only this module knows whether its line was typed to a shell or
// printed by pgrep.
import ./shell
import ./ssh { BadCommand, Command, Reader }
import ./unquote

pub data Pasted {
  process: Text?,     // its number, which only pgrep's line has
  command: Command?,  // none for the helper that ssh starts for a jump
}

// Returns none if the line isn't an ssh command.
pub fn read(line: Str) -> Pasted? {
  printed = split_printed(line)
  first = try printed.words.first()
  if first.bytes.all(byte => byte.is_digit()) {
    if not ssh.is_ssh(try printed.words.get(1)) { return none }
    return Pasted { process: first, command: read_printed(printed.words[2..], printed.comment) }
  }

  typed = shell.split(line)
  if not ssh.is_ssh((try typed.words.first()).text) { return none }
  if typed.left_open is some(mark) {
    fail BadCommand {
      message: "a shell would go on to the next line because of `{mark}`, so put the command on one line",
    }
  }

  Pasted { process: none, command: read_typed(typed.words[1..]) }
}

fn read_typed(arguments: [shell.Word]) -> Command? {
  var reader = Reader.new(arguments.map(word => word.text[..]))
  while reader.step() is some(step) {
    // What follows `-i key;` is no more this command's than what follows `-i key ;`.
    last = arguments[reader.taken - 1]
    if step != :no_option and reader.has_destination and last.command_end is some(end) {
      reader.end_options(last.text[end..])
    }
  }

  reader.finish()
}

data Printed { words: List<Text>, comment: Text }

// pgrep shows no quoting, so every space ends a word.
fn split_printed(line: Str) -> Printed {
  written = line.words().list()

  // As in a shell, a # inside a word is no comment, or all that follows a key's or a user's name
  // with one would be lost.
  end = written.find_where(word => word.starts_with("#")) else written.size
  words = written[..end].map(word => unquote.pgrep_word(word)).filter(word => not word.is_empty())
  Printed { words, comment: written[end..].join(" ") }
}

fn read_printed(arguments: [Text], comment: Str) -> Command? {
  var reader = Reader.new(arguments.map(word => word[..]))
  while reader.step() is some(step) {
    // pgrep doesn't show where a value ends, so any later word may be part of this one, even a -W.
    if step is :remote_setting(value) {
      ssh.check_remote("{value} {arguments[reader.taken..].join(" ")}")
    }
  }

  // What looks like a comment may be part of a remote script.
  reader.end_options(comment)
  reader.finish()
}
