import json { Sample }

// Each stream as "name=text".
fn sorted(log: [u8]) -> List<Text> {
  sort_by_stream(log).map((name, source) => "{name.utf8_lossy()}={source.text.utf8_lossy()}")
}

fn record(written: [u8], stream: Str = "a") -> List<u8> {
  concat([`{"log":"`, written, `","stream":"`, stream, `"}`, "\n"])
}

test "each escape is decoded" {
  expect sorted(record(`\"\\\/\b\f\n\r\t\u00e9\uD83D\ude00\\u0041 é`))
    == ["a=\"\\/\u{8}\u{c}\n\r\té😀\\u0041 é"]
}

test "a record may end between a character's bytes" {
  bytes = "é😀".bytes
  at = each(0..=bytes.size)
  expect sorted(record(bytes[..at]) + record("x", "b") + record(bytes[at..])) == ["a=é😀", "b=x"]
}

test "a record may end between the halves of a surrogate pair" {
  expect sorted(record(`x\ud83d`) + record(`\ude00`, "b") + record("") + record(`\ude00y`))
    == ["a=x😀y", "b=\u{fffd}"]
}

test "half a surrogate pair with no other half is one U+FFFD" {
  expect sorted(record(`\ud83d`) + record(`x\ud83d`) + record(`\ud83d`))
    == ["a=\u{fffd}x\u{fffd}\u{fffd}"]
}

test "a record may hold several lines, or begin one that goes on" {
  log = record(`a\nb\nc`) + record(`\n`) + record("") + record(`d\n\ud83d`) + record(`\ude00\n`)
  expect sorted(log) == ["a=a\nb\nc\nd\n😀\n"]
  expect sort_by_stream(log).value_at(0).origins == [1, 1, 1, 3, 4]
}

test "only a record's own fields count, however they're written" {
  line = each(
    `{"stream":"a","attrs":{"log":"no","stream":"no"},"log":"x"}`,
    `{"log":"x","tags":["log","no",{"log":"no"}],"stream":"a","note":"log"}`,
    ` { "l\u006fg" : "x" , "n" : -1.5e3 , "stream" : "\u0061" , "\\" : "\"log\":\"no" } `,
    `{"log":"no","stream":"no","log":"x","stream":"a"}`,
    `{"log":"x","stream":"a","deep":#}`,
  )
  expect sorted(line.replace("#", "[".repeat(20_000) + "]".repeat(20_000)) + "\r\n") == ["a=x"]
}

test "a line that isn't a whole docker record is skipped" {
  line = each(
    "",
    `ime":"2027-01-09T03:14:06Z"}`,
    `{"log":"x","stream":"a","ti`,
    `{"log":"x","stream":"a"} more`,
    `{"log":"x"}`,
    `{"stream":"a","attrs":{"log":"x"}}`,
    `{"log":7,"stream":"a"}`,
    `{"log":"x","stream":null}`,
    `{"log":"\x","stream":"a"}`,
    `{"log":"\u12","stream":"a"}`,
    `[{"log":"x","stream":"a"}]`,
  )
  expect sorted(line).is_empty()
}

test "any text reads back, whatever other fields are around it" (
  text: Text,
  before: Sample,
  after: Sample,
) {
  fields = [`"a":`, before.tree().json(), `,"log":`, json.quote(text), `,"b":`, after.tree().json()]
  expect sorted("\{{fields.join("")},\"stream\":\"a\"}") == ["a={text}"]
}
