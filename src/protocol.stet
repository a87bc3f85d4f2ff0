// The text of the datagrams. Each holds one line of words, which README.md describes.

const max_name_size = 32

// An enlarger's name, which is set on its timer.
pub type Name = Text where 1 <= it.size <= max_name_size and it.bytes.all(c => is_name_byte(c))

fn is_name_byte(c: u8) -> Bool { c is 'a'..='z' | 'A'..='Z' | '0'..='9' | '-' | '_' }

pub data Report { name: Name }
pub data Reply { name: Name }

// Returns none if the datagram isn't a timer's report.
pub fn parse(datagram: [u8]) -> Report? {
  [name, boot, sequence, "poll"] = (try datagram.utf8()).words().list() else return none
  _ = try boot.to_u64()
  _ = try sequence.parse_digits(10)
  Report { name: try Name.of(name) }
}

pub fn format(reply: Reply) -> Text { "{reply.name} 0 idle\n" }
