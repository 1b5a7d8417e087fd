// What a server calls a holder, a stack or an item.
//
// A server that cuts names at a UTF-16 length can leave half an emoji in one. Text can't hold such
// a half, and JSON's readers turn every one into U+FFFD, which would make different names one.
import json

// Each half is kept as its escape in lower case, such as \ud83d, and each real backslash is
// doubled. So two of these are equal just if the server's names are. Make one from text with `of`.
pub type Name = distinct Text

pub fn of(text: Str) -> Name { Name(text.replace(`\`, `\\`)) }

// For people to read. A half is shown as its escape.
pub fn Name.shown(self) -> Text { Str(self).replace(`\\`, `\`) }

pub Name is StandIn {
  rejection = "must be a string"

  // The backslashes are already as JSON has them, so this undoes their quoting.
  fn stand_in(self) -> json.RawJson {
    quoted = json.quote(Str(self)).replace(`\\`, `\`)
    json.RawJson.read_json(quoted) else panic("a name has only whole escapes")
  }

  fn from_stand_in(take value: json.RawJson) -> Name? {
    spelling = try (try value.text().strip_prefix("\"")).strip_suffix("\"")
    if spelling.has('\\') { unescape(spelling) } else { Name(spelling) }
  }
}

// Reads what's between the quotes of a JSON string.
fn unescape(spelling: Str) -> Name? {
  var name = "", start = 0, at = 0
  while at < spelling.size {
    match (escaped_unit(spelling, at), escaped_unit(spelling, at + 6)) {
      (some(0xd800..=0xdbff), some(0xdc00..=0xdfff)) => at += 12
      (some(0xd800..=0xdfff), _) => {
        name += Str(try without_halves(spelling[start..at]))
        name += spelling[at..at + 6].lower_ascii()
        at += 6
        start = at
      }
      else => at += if spelling[at] == '\\' { 2 } else { 1 }
    }
  }

  Name(name + Str(try without_halves(spelling[start..])))
}

fn without_halves(spelling: Str) -> Name? { of(try json.unquote("\"{spelling}\"")) }

// The UTF-16 code unit, if an escape such as \u00e9 begins there.
fn escaped_unit(spelling: [u8], at: Int) -> Int? {
  (try (try spelling.slice(at, at + 6)).strip_prefix(`\u`)).parse_digits(16)
}
