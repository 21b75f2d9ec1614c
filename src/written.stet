// Takes a server or a forward apart at its colons. Nothing is refused here, because the parser
// needs the host from each before it can check the rest.
import ./address

// HOST[:PORT]
pub data Server {
  text: Text,
  host: Text?,             // none if its brackets are wrong
  after_host: List<Text>,  // at most a port, if it's right
}

pub fn Server.of(text: Str) -> Server {
  fields = colon_fields(text) else return Server { text, host: none, after_host: [] }
  Server { text, host: fields[0], after_host: fields[1..].map(field => "{field}") }
}

// [ADDRESS:]PORT[:HOST:PORT], after -L, -R or -D
pub data Forward {
  flag: Text,
  text: Text,                // with its flag
  listens: Listens? = none,  // none if it doesn't have that form
  dials: Dials? = none,
}

pub data Listens { address: Text?, port: Text }
pub data Dials { host: Text, port: Text }

pub fn Forward.of(flag: Str, spec: Str) -> Forward {
  var forward = Forward { flag, text: "{flag} {spec}" }
  fields = colon_fields(spec) else return forward
  forward.listens = match fields {
    [port] | [port, _, _] => Listens { address: none, port }
    [bound, port] | [bound, port, _, _] => Listens { address: bound, port }
    else => none
  }

  if fields is [_, host, port] | [_, _, host, port] { forward.dials = Dials { host, port } }
  forward
}

// Splits at the colons that aren't inside an IPv6 address's brackets, and drops the brackets.
fn colon_fields(text: Str) -> List<Str>? {
  var fields = List<Str>(), rest = text
  loop {
    size = if rest.starts_with("[") { (try rest.find(']')) + 1 } else { rest.find_or_end(':') }
    fields.push(address.without_brackets(rest[..size]))
    if size == rest.size { return fields }
    rest = try rest[size..].strip_prefix(":")
  }
}
