import json { Json }

data Named is Json { name: Name }

fn read_name(spelling: Str) -> Name { json.decode<Named>("\{\"name\": \"{spelling}\" \}").name }

fn written(name: Name) -> Text {
  json.encode(Named { name }).trim_prefix(`{"name":"`).trim_suffix(`"}`)
}

test "a name is the same however it's spelled, and is written and shown in one way" {
  (spelling, usual, shown) = each(
    (`\u0061nn`, `ann`, `ann`),
    (`ann\uD83D`, `ann\ud83d`, `ann\ud83d`),
    (`ann\u005cud83d`, `ann\\ud83d`, `ann\ud83d`),
    (`\\\ud83d\u0022`, `\\\ud83d\"`, `\\ud83d"`),
    (`\ud83d\ud83d\ude00\ude00`, `\ud83d😀\ude00`, `\ud83d😀\ude00`),
    (`\ude00\ud83d\/`, `\ude00\ud83d/`, `\ude00\ud83d/`),
  )
  name = read_name(spelling)
  expect name == read_name(usual) and written(name) == usual and name.shown() == shown
}

test "a name with no half is read, written, shown and ordered as its text is" (a: Text, b: Text) {
  expect json.encode(Named { name: of(a) }) == json.object().put("name", a).finish()
  expect json.decode<Named>(json.object().put("name", a).finish()).name == of(a)
  expect of(a).shown() == a and (of(a) < of(b)) == (a < b)
}

test "only a string is a name" {
  expect json.try_decode<Named>("\{\"name\":{each("7", "null", `["a"]`, `"\ud8"`, `"\x"`)}\}")
    is none
}
