// What a server calls a holder, a stack or an item.
//
// A server that cuts names at a UTF-16 length can leave half an emoji in one. Text can't hold such
// a half, and JSON's readers turn every one into U+FFFD, which would make different names one.
import json

// Each half is kept as its escape in lower case, such as \ud83d, and each real backslash is
// doubled. So two of these are equal just if the server's names are. Make one from text with `of`.
pub type Name = distinct Text

pub fn of(text: Str) -> Name { Name(text.replace(`\`, `\\`)) }

// For people to read. A half is shown as its escape.
pub fn Name.shown(self) -> Text { Str(self).replace(`\\`, `\`) }

pub Name is StandIn {
  rejection = "must be a string"

  // The backslashes are already as JSON has them, so this undoes their quoting.
  fn stand_in(self) -> json.RawJson {
    quoted = json.quote(Str(self)).replace(`\\`, `\`)
    json.RawJson.read_json(quoted) else panic("a name has only whole escapes")
  }

  fn from_stand_in(take value: json.RawJson) -> Name? {
    spelling = try (try value.text().strip_prefix("\"")).strip_suffix("\"")
    if spelling.has('\\') { unescape(spelling) } else { Name(spelling) }
  }
}

// The length of an escape such as \u00e9.
const escape_size = 6

// UTF-16 writes an emoji as a surrogate pair: a high half, and then a low one.
type Half = high | low

// Reads what's between the quotes of a JSON string.
fn unescape(spelling: Str) -> Name? {
  var name = "", start = 0, at = 0
  while at < spelling.size {
    match (half_at(spelling, at), half_at(spelling, at + escape_size)) {
      (some(:high), some(:low)) => at += 2 * escape_size
      (some(_), _) => {
        name += Str(try without_halves(spelling[start..at]))
        name += spelling[at..at + escape_size].lower_ascii()
        at += escape_size
        start = at
      }
      // What a backslash quotes is skipped with it, as that may be another backslash.
      else => at += if spelling[at] == '\\' { 2 } else { 1 }
    }
  }

  Name(name + Str(try without_halves(spelling[start..])))
}

fn without_halves(spelling: Str) -> Name? { of(try json.unquote("\"{spelling}\"")) }

// The half whose escape begins there, if any.
fn half_at(spelling: [u8], at: Int) -> Half? {
  digits = try (try spelling.slice(at, at + escape_size)).strip_prefix(`\u`)
  match try digits.parse_digits(16) {
    0xd800..=0xdbff => :high
    0xdc00..=0xdfff => :low
    else => none
  }
}
