// Reads an ssh command's arguments as OpenSSH does, from words that have already been split. Its
// hosts, ports and forwards are left as they were written.
import ./address
import ./unquote
import ./written

pub data Command {
  parts: List<Part> = [],  // in the order that they were written, with just one destination
  port: Text? = none,
  shares_ports: Bool = false,   // -g
  has_jump_list: Bool = false,  // even if it's `none`
}

// What may name a host.
pub type Part = forward(written.Forward) | jump(written.Server) | destination(host: Text)

pub fn Part.text(self) -> Str {
  match self {
    :forward(forward) => forward.text
    :jump(server) => server.text
    :destination(host) => host
  }
}

// This is none for a SOCKS proxy, and for a part that's too malformed to have a host.
pub fn Part.host(self) -> Str? {
  match self {
    :forward(forward) => (try forward.dials).host
    :jump(server) => try server.host
    :destination(host) => host
  }
}

pub fn Command.destination(self) -> Str {
  some(:destination(host)) = @parts.first_where(part => part is :destination(_))
    else panic("a command without a destination is refused")
  host
}

pub data BadCommand { message: Text }

// The letters of the options that are read or passed over. Any other is refused.
const plain_flags = "46AaCfgKkMNnqsTtvXxYy"
const flags_with_values = "BbcDEeFIiJLlmopRSWw"

// What an option or a word asks for. Those that are passed over have none.
type Argument =
  | share_ports
  | forward(written.Forward)
  | port(Text)
  | jumps(option: Text, list: Text)
  | untraceable(key: Text)
  | destination(Text)
  | remote(Text)  // some of the remote command

pub fn is_ssh(word: Str) -> Bool { word == "ssh" or word.ends_with("/ssh") }

fn Command.add(edit self, take argument: Argument) {
  match take argument {
    :share_ports => @shares_ports = true
    :forward(forward) => @parts.push(:forward(forward))
    :port(port) => if @port is none { @port = port }
    :jumps(option, list) => @add_jumps(option, list)
    :untraceable(key) => fail refused_key(key)
    :destination(word) => @parts.push(:destination(destination_host(word)))
    :remote(text) => check_remote(text)
  }
}

fn Command.add_jumps(edit self, option: Str, list: Str) {
  if @has_jump_list {
    fail BadCommand { message: "`{option} {list}` is a second list of jumps" }
  }

  @has_jump_list = true
  if list.lower_ascii() == "none" { return }
  for jump in list.split(',') {
    if jump.is_empty() { fail BadCommand { message: "`{list}` has an empty jump" } }
    @parts.push(:jump(written.Server.of(without_user(jump))))
  }
}

fn refused_key(key: Str) -> BadCommand {
  BadCommand { message: "`{key}` changes where connections go, and can't be traced" }
}

const word_breaks =
  ascii_set_where(byte => byte.is_space() or byte is ';' | '&' | '|' | '(' | ')' | '`')

pub fn check_remote(text: Str) {
  bare = unquote.remote_command(text)
  word = bare.split_in(word_breaks).first_where(word => is_ssh(word)) else return
  fail BadCommand {
    message: "the remote command runs `{word}`, so list that one by itself, under `on HOST`",
  }
}

fn destination_host(word: Str) -> Str {
  host = without_user(word)
  if host.starts_with("-") { fail bad_destination(word) }
  address.without_brackets(host)
}

fn bad_destination(word: Str) -> BadCommand {
  BadCommand { message: "expected `[USER@]HOST`, but found `{word}`" }
}

// A user's name may have an @ of its own.
fn without_user(word: Str) -> Str {
  (user, some(host)) = word.cut_last('@') else return word
  if user.is_empty() or host.is_empty() { fail bad_destination(word) }
  host
}

// Tells the options and their values from the destination and the remote command. It goes a step at
// a time, so that its caller can act on what it knows about the words that were just read.
pub type Reader {
  words: List<Str>,  // those after `ssh`
  pub readonly taken: Size = 0,
  pub readonly has_destination: Bool = false,
  reads_options: Bool = true,
  is_helper: Bool = false,
  found: List<Argument> = [],
}

// What one step has read.
pub type Step =
  | options                      // a word of options, and any value
  | remote_setting(value: Text)  // the same, if it ends in -o RemoteCommand
  | no_option                    // `--`, the destination or a word of the remote command

pub fn Reader.new(take words: List<Str>) -> Reader { Reader { words } }

// Returns none after the last word, and at a -W, so that nothing else about a helper is refused.
pub fn Reader.step(edit self) -> Step? {
  word = try @next_word()
  if @reads_options and word == "--" {
    @reads_options = false
  } else if @reads_options and word.starts_with("-") and word != "-" {
    return @read_options(word)
  } else if @has_destination {
    @end_options(word)
  } else {
    @has_destination = true
    @found.push(:destination(word))
  }

  :no_option
}

// Takes this text, and every word after it, for the remote command.
pub fn Reader.end_options(edit self, remote: Str) {
  @reads_options = false
  @found.push(:remote(remote))
}

// Returns none for the helper that ssh starts for a jump.
pub fn Reader.finish(take self) -> Command? {
  if @is_helper { return none }
  var command = Command {}
  for argument in take @found { command.add(argument) }
  if not @has_destination { fail BadCommand { message: "`ssh` needs a destination" } }
  command
}

fn Reader.next_word(edit self) -> Text? {
  word = try @words.get(@taken)
  @taken += 1
  word
}

// `attached` is what's left of the option's own word.
fn Reader.read_value(edit self, option: Str, attached: Str = "") -> Text {
  if not attached.is_empty() { return attached }
  @next_word() else fail missing_value(option)
}

fn missing_value(option: Str) -> BadCommand { BadCommand { message: "`{option}` needs a value" } }

// Reads a word such as -fNL. The first option that needs a value takes what's left of the word, or
// else the next one.
fn Reader.read_options(edit self, word: Str) -> Step? {
  var attached = word[1..]
  for letter in word[1..].chars {
    spelled = attached[..letter.utf8_size()]
    attached = attached[spelled.size..]
    if plain_flags.contains(spelled) {
      if letter == 'g' { @found.push(:share_ports) }
    } else if flags_with_values.contains(spelled) {
      value = @read_value(word, attached)
      match letter {
        'L' | 'R' | 'D' => @found.push(:forward(written.Forward.of("-{letter}", value.trim())))
        'p' => @found.push(:port(value.trim()))
        'J' => @found.push(:jumps("-J", value.trim()))
        'o' => return @read_setting(Setting.of(value.trim_start()))
        'W' => {
          @is_helper = true
          return none
        }
        else => {}
      }

      break
    } else {
      flag = "-{letter}"
      place = if word == flag { "" } else { " in `{word}`" }
      fail BadCommand { message: "`{flag}`{place} isn't an option that can be read" }
    }
  }

  :options
}

const key_ends = ascii_set(" \t=")

// What follows `-o`: KEY=VALUE, `KEY VALUE` or `KEY = VALUE`. If that wasn't quoted, `text` is only
// its first word.
type Setting { text: Str, key: Text, after_key: Str }

fn Setting.of(text: Str) -> Setting {
  key_size = text.find_in(key_ends) else text.size
  key = unquote.ssh_key(text[..key_size])
  if key.is_empty() {
    fail BadCommand { message: "expected `-o KEY=VALUE`, but found `{text}`" }
  }

  Setting { text, key, after_key: text[key_size..] }
}

fn Reader.read_setting_value(edit self, setting: Setting) -> Text {
  attached = setting.after_key
  if not attached.is_empty() and attached.trim() is "" | "=" { fail missing_value(setting.text) }
  rest = @read_value(setting.key, attached)
  if rest.trim() == "=" { @read_value(setting.key) } else { rest.trim_start().trim_prefix("=") }
}

// Every key is judged here.
fn Reader.read_setting(edit self, setting: Setting) -> Step {
  key = setting.key.lower_ascii()

  // This can't wait, since a -W in its value would make the whole command look like a helper.
  if key == "proxycommand" { fail refused_key(setting.key) }

  value = @read_setting_value(setting)
  match key {
    "port" => @found.push(:port(unquote.ssh_value(value)))
    "proxyjump" => @found.push(:jumps(setting.key, unquote.ssh_value(value)))
    "remotecommand" => {
      @found.push(:remote(value))
      return :remote_setting(value)
    }

    // These are only refused once it's known that the command isn't a helper.
    "hostname" | "gatewayports" | "clearallforwardings" | "localforward" | "remoteforward"
      | "dynamicforward" => @found.push(:untraceable(setting.key))
    else => {}
  }

  :options
}
