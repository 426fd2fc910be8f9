// The feed's line protocol, which README.md describes.
import error

// A sequence number has at most 18 digits.
pub const max_number = 999_999_999_999_999_999
pub type Number = Int where 0 <= it <= max_number

pub type User = Text where is_word(it), "must be printable ASCII with no spaces"

pub type Request = login(User, Number) | heartbeat(Number)

pub data Reply { kind: ReplyKind, number: Number }
pub type ReplyKind = welcome | heartbeat | reject(reason: Text)

const max_reason_bytes = 200

fn is_word(text: Str) -> Bool { not text.is_empty() and text.bytes.all(b => b is '!'..='~') }

pub fn Request.line(self) -> Text {
  match self {
    :login(user, number) => "LOGIN {user} {number}\n"
    :heartbeat(number) => "HEARTBEAT {number}\n"
  }
}

// Returns none for any other line, such as the feed's market data.
pub fn parse_reply(line: [u8]) -> Reply? {
  (verb, after_verb) = line.cut(' ')
  (digits, rest) = (try after_verb).cut(' ')
  number = try Number.of(try digits.parse_digits(10))
  if verb == "REJECT" {
    // The reason ends up in logs and mails.
    reason = error.printable((rest else []).utf8_lossy(), max_reason_bytes)
    return Reply { kind: :reject(reason), number }
  }

  if rest is not none { return none }
  if verb == "WELCOME" { return Reply { kind: :welcome, number } }
  if verb == "HEARTBEAT" { return Reply { kind: :heartbeat, number } }
  none
}
