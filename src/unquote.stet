// Drops the quoting that's left in a command once its line has been split into words.
//
// A command's text passes up to three readers, and each drops quoting of its own:
// 1. The local shell, from every word of a typed line. That's done by shell.stet, since it decides
//    where the words end. pgrep prints a command after that shell has read it.
// 2. ssh, from the key and the value of a `-o` setting.
// 3. The remote shell, from the remote command.

// This is no reader's quoting. pgrep can't show any, so the marks on its line count for nothing.
pub fn pgrep_word(word: Str) -> Text { without_marks(word) }

pub fn ssh_key(key: Str) -> Text { without_marks(key) }

// A mark with no partner is left in.
pub fn ssh_value(value: Str) -> Text {
  var text = copy value
  for mark in ["\"", "'"] {
    if text.count(mark) % 2 == 0 { text = text.replace(mark, "") }
  }

  text.trim()
}

// Every level goes at once, since the remote shell may start another, as in `sh -c "ssh db"`.
pub fn remote_command(text: Str) -> Text { without_marks(text).replace("\\", "") }

const marks = ascii_set("\"'")

fn without_marks(text: Str) -> Text {
  if text.find_in(marks) is none { text } else { text.replace("\"", "").replace("'", "") }
}

expect pgrep_word(`o'brien\"`) == `obrien\`
expect ssh_key(`"Port"`) == "Port"
expect ssh_value(`" o'brien@edge "`) == "o'brien@edge"
expect remote_command(`sh -c "\ssh 'db'"`) == "sh -c ssh db"
