// Tells an error from the other values that Node prints, by how its first line looks.

import ../scan
import ./inline_properties
import ./properties

// Node puts brackets around an error that has no frames. With no message and no properties, it
// looks just like one that was nested too deep to print.
pub fn is_frameless_error(line: Str) -> Bool {
  first_part = inline_properties.cut(line).0
  rest = first_part.strip_prefix("[") else return false
  if rest.contains(": ") {
    scan.starts_with_error(rest) and (rest.ends_with("]") or rest.ends_with(`] {`))
  } else {
    rest.strip_suffix(`] {`) is some(name) and scan.starts_with_error(name)
  }
}

// Finds the first such error among unmarked lines. If it has properties, it may have any name, and
// a message of several lines, and a log's label may come before it.
pub fn find_frameless(lines: [Str]) -> Int? {
  last_opener = lines.find_last_where(raw => raw.trim().ends_with(`] {`)) else -1
  for at, raw in lines {
    line = if is_logged(lines, at) { from_bracket(raw) } else { without_ref(raw.trim()) }
    if is_frameless_error(line) or (at <= last_opener and starts_frameless(line)) { return at }
  }

  none
}

// Whether such an error begins at the start of this line.
pub fn is_unlabeled_frameless(raw: Str) -> Bool {
  line = without_ref(raw.trim())
  is_frameless_error(line) or starts_frameless(line)
}

// Whether a line may be an error with properties, after a label that isn't a property's name.
fn is_logged(lines: [Str], at: Int) -> Bool {
  line = lines[at].trim()
  if not line.has('[') or properties.is_below_lead(lines, at) { return false }

  if line.ends_with(`] {`) {
    lines.get(at + 1).map(next => properties.starts_property(next.trim())) else true
  } else {
    without_inline(line) != line or line.count("[") > line.count("]")
  }
}

// Drops the label, if the line has such an error.
pub fn from_bracket(raw: Str) -> Str { raw[find_bracketed(raw) else 0..].trim() }

// A line as far as the properties that such an error has on it, if any.
pub fn without_inline(line: Str) -> Str {
  if not line.contains(`] { `) { return line }

  var end = if closes_earlier(line) { 0 } else { find_bracketed(line) else return line }
  while line[end..].find_bytes(`] { `) is some(at) {
    end += at + 1
    if properties.starts_property(line[end + 3..]) { return line[..end] }
  }

  line
}

// Such as "[Declined: late] {" or "[Declined: late", but not "[main: 1] up" or a logged object.
fn starts_frameless(line: Str) -> Bool {
  (name, some(message)) = line.cut_text(": ") else return false
  in_brackets("{name}]") is not none
    and not message.starts_with("null prototype]")
    and (line.ends_with(`] {`) or line.count("[") > line.count("]"))
}

// Whether a line ends such an error, and opens its properties. It may have begun further up.
pub fn ends_frameless(line: Str) -> Bool {
  line.ends_with(`] {`) and (find_bracketed(line) is not none or closes_earlier(line))
}

fn closes_earlier(line: Str) -> Bool { line.count("]") > line.count("[") }

// Where such an error starts in a line that may have a label before it. It has to have properties,
// or else go on below the line.
pub fn find_bracketed(line: Str) -> Int? {
  var start: Int? = none, depth = 0
  for at, byte in line.bytes {
    if byte == '[' {
      if depth <= 0 and starts_with_name(line[at + 1..]) { (start, depth) = (at, 0) }
      depth += Int(start is not none)
    } else if byte == ']' {
      if start is not none and line[at..].starts_with(`] {`) { return start }
      depth -= 1
    }
  }

  if depth > 0 { start } else { none }
}

// Such as "late: x", "Error [ERR_X]: x" or "Late] {". With no message, a name needs a capital,
// since other messages have words such as "[prod] {".
fn starts_with_name(text: Str) -> Bool {
  size = text.bytes.find_where(b => not is_word_byte(b)) else text.size
  (name, rest) = (text[..size], text[size..])
  is_capital = name.get(0) is some('A'..='Z') or name == "error"
  is_name(name)
    and if rest.starts_with(": ") or rest == ":" {
      not rest.starts_with(": null prototype]")
    } else {
      is_capital and (rest.starts_with(`] {`) or (name.ends_with(" ") and rest.starts_with("[")))
    }
}

fn is_word_byte(b: u8) -> Bool { scan.is_name_byte(b) or b is '.' | '$' | ' ' | '-' }

// The text of such an error, of any name, as in "[Late: x] {".
pub fn in_brackets(line: Str) -> Str? {
  error = try (try line.strip_prefix("[")).trim_suffix(` {`).strip_suffix("]")
  if is_name(error.cut(':').0) { error } else { none }
}

// Such as "error", "Not Found" or "Timeout [Error]".
fn is_name(text: Str) -> Bool {
  (name, tag) = text.cut_text(" [")
  name.get(0) is some(first)
    and first != ' '
    and name.bytes.all(is_word_byte)
    and (tag else "]").ends_with("]")
}

// Tells "Timeout: late" from a message's own words.
pub fn is_error(value: Str) -> Bool {
  if is_frameless_error(value.trim_suffix(",")) { return true }

  // An object can start like an error, as "Socket [Stream] {" does.
  start = value.cut(':').0
  if start.has('{') or start.trim_suffix(",") is "NaN" | "Infinity" { return false }

  name = start.cut_text(" [").0
  (name.get(0) is some('A'..='Z') and name.bytes.all(scan.is_name_byte))
    or scan.starts_with_error(value)
}

// What a cause or a member is.
pub type Kind = with_frames | frameless | not_an_error

// An error can have any name here, since Node prints no other value as a name and a message.
pub fn kind_of(value: Str, is_above_frame: Bool) -> Kind {
  first_part = inline_properties.cut(value).0
  rest = first_part.strip_prefix("[") else {
    (name, message) = value.cut_text(": ")
    has_frames = is_error(value) or is_above_frame or (is_name(name) and message is not none)
    return if has_frames { :with_frames } else { :not_an_error }
  }

  is_frameless = match rest.cut_text(": ") {
    (name, some(message)) =>
      is_name(name) and not is_built_in(name) and not message.starts_with("null prototype]")
    (_, none) => rest.strip_suffix(`] {`) is some(name) and is_name(name) and not is_built_in(name)
  }

  if is_frameless { :frameless } else { :not_an_error }
}

// The other things that Node puts in brackets, as in "[Function: pay]".
fn is_built_in(name: Str) -> Bool {
  name is "String" | "Number" | "BigInt" | "Boolean" | "Symbol" | "Getter"
    or name.ends_with("Function")
    or name.starts_with("class ")
}

// The rest of the last line of an error in brackets.
pub fn before_bracket(line: Str) -> Str? {
  line.strip_suffix(`] {`) else line.strip_suffix("],") else line.strip_suffix("]")
}

// Drops the "<ref *1> " that Node puts before a value that's part of a circle.
pub fn without_ref(line: Str) -> Str {
  if line.starts_with("<ref *") { line.cut_text("> ").1 else line } else { line }
}
