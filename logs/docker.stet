// Reads Docker's JSON records. A record may end between a character's bytes, or between the two
// escapes of a surrogate pair. The json module would make U+FFFD of each part, so it only checks a
// record, and the text is decoded here.

import json
import ./sources { Source, Sources }

const string_ends = ascii_set("\"\\")

pub fn sort_by_stream(log: [u8]) -> Sources {
  // A stream has a half if its text so far ends with the first half of a surrogate pair.
  var sources = Sources(), halves = Map<Text, u16>(), origin = 0
  for line in log.split('\n') {
    origin += 1
    stream = stream_of(line) else continue
    edit source = sources.get_or_insert(stream.bytes, Source {})

    // That half was added as U+FFFD, in case no record followed.
    earlier = halves.swap_remove(stream)
    if earlier is not none { source.text.truncate(source.text.size - "\u{fffd}".size) }

    (text, half) = unescape(written_log(line), earlier)
    source.add(text, origin)
    if half is some(unit) { halves[stream] = unit }
  }

  sources
}

// Returns none if the line isn't a record.
fn stream_of(line: [u8]) -> Text? {
  if not line.trim_start().starts_with(`{`) { return none }

  options = json.Options { allow_duplicates: true, keep_deeper_raw: true }
  record = json.parse_with(line.utf8_lossy(), options) catch _ { return none }
  if record.at("log").as_text() is none { return none }
  copy try record.at("stream").as_text()
}

// What's between the quotes of a valid record's own `log`, and not of a nested object's.
fn written_log(line: [u8]) -> [u8] {
  var log: [u8] = [], depth = 0, is_value = false, is_log = false, at = 0
  while at < line.size {
    decreases line.size - at

    byte = line[at]
    at += 1
    match byte {
      '{' | '[' => depth += 1
      '}' | ']' => depth -= 1
      ':' | ',' => is_value = byte == ':'
      '"' => {
        string = line[at..string_end(line, at)]
        if depth == 1 and is_value and is_log { log = string }
        if depth == 1 and not is_value { is_log = unescape(string, none).0 == "log".bytes }
        at += string.size + 1
      }
      else => {}
    }
  }

  log
}

fn string_end(line: [u8], start: Int) -> Int {
  var at = start
  loop {
    at += line[at..].find_in(string_ends) else panic("the record is valid JSON")
    if line[at] == '"' { return at }
    at += 2
  }
}

// Decodes a valid string that follows `half`. If it ends with a first half, that's returned too.
fn unescape(string: [u8], half: u16?) -> (List<u8>, u16?) {
  var text = List<u8>(), units = List<u16>(), rest = string
  if half is some(unit) { units.push(unit) }
  while not rest.is_empty() {
    decreases rest.size

    if rest.starts_with(`\u`) {
      units.push(u16(rest[2..6].parse_digits(16) else panic("the record is valid JSON")))
      rest = rest[6..]
      continue
    }

    add_units(edit text, edit units)
    if rest[0] == '\\' {
      text.push(escaped_byte(rest[1]))
      rest = rest[2..]
    } else {
      plain = rest.cut('\\').0
      text.extend(plain)
      rest = rest[plain.size..]
    }
  }

  last_half = if units.last() is some(unit) and 0xd800 <= unit < 0xdc00 { unit } else { none }
  add_units(edit text, edit units)
  (text, last_half)
}

fn add_units(edit text: List<u8>, edit units: List<u16>) {
  if not units.is_empty() { text.extend(Text.from_utf16(units)) }
  units.clear()
}

fn escaped_byte(letter: u8) -> u8 {
  match letter {
    'b' => 0x08
    'f' => 0x0c
    'n' => '\n'
    'r' => '\r'
    't' => '\t'
    else => letter
  }
}
