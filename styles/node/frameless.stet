// Node puts brackets around an error that has no frames, as in "[Error: late]". Logs and messages
// have brackets too, so the less that's known about a line, the more it has to show:
// - `is_certain` needs nothing but the line, so the name has to say that it's an error's.
// - `is_possible` is for a line that properties follow, so it takes other names too.
// - `text_of` is for a line where an error is expected, as below a mark, so any name will do.

import ../node { is_error_name, is_error_name_byte, without_ref }
import ../scan
import ./inline_properties
import ./properties { bracket_lead, has_bracket_lead, inline_lead }

// Such as "[TypeError: late]" or "[Error] {". With no message and no properties, an error looks
// just like one that was nested too deep to print, so "[Error]" doesn't count.
pub fn is_certain(line: Str) -> Bool {
  first_part = inline_properties.cut(line).0
  rest = first_part.strip_prefix("[") else return false
  if rest.contains(": ") {
    scan.starts_with_error(rest) and (rest.ends_with("]") or has_bracket_lead(rest))
  } else {
    rest.strip_suffix(bracket_lead) is some(name) and scan.starts_with_error(name)
  }
}

// This also takes "[Declined: late] {", and "[Declined: late" whose message goes on below, but not
// "[main: 1] up" or a logged object.
pub fn is_possible(line: Str) -> Bool {
  if is_certain(line) { return true }

  (name, some(message)) = line.cut_text(": ") else return false
  text_of("{name}]") is not none
    and not message.starts_with("null prototype]")
    and (has_bracket_lead(line) or goes_on_below(line))
}

// What's between the brackets, as "Late: x" is in "[Late: x] {".
pub fn text_of(line: Str) -> Str? {
  error = try (try line.strip_prefix("[")).trim_suffix(` {`).strip_suffix("]")
  if is_error_name(error.cut(':').0) { error } else { none }
}

// Finds the line where the first such error begins, among lines that have no mark.
pub fn find_first(lines: [Str]) -> Int? {
  last_opener = lines.find_last_where(raw => has_bracket_lead(raw.trim())) else -1
  for at, raw in lines {
    line = if may_have_label(lines, at) { without_label(raw) } else { without_ref(raw.trim()) }
    is_error = if at <= last_opener { is_possible(line) } else { is_certain(line) }
    if is_error { return at }
  }

  none
}

// A label is what a logger put before the error, as in "load failed: [Error: late] {". It's only
// looked for if the error may have properties, and if it isn't itself a property's name.
fn may_have_label(lines: [Str], at: Int) -> Bool {
  line = lines[at].trim()
  if not line.has('[') or properties.is_below_lead(lines, at) { return false }

  if has_bracket_lead(line) {
    lines.get(at + 1).map(next => properties.starts_property(next.trim())) else true
  } else {
    without_inline(line) != line or goes_on_below(line)
  }
}

pub fn without_label(raw: Str) -> Str { raw[label_size(raw) else 0..].trim() }

// How much of a line comes before such an error, which has to have properties or go on below the
// line. Returns none if the line has no such error.
fn label_size(line: Str) -> Int? {
  var start: Int? = none, depth = 0
  for at, byte in line.bytes {
    if byte == '[' {
      if depth <= 0 and starts_with_name(line[at + 1..]) { (start, depth) = (at, 0) }
      depth += Int(start is not none)
    } else if byte == ']' {
      if start is not none and line[at..].starts_with(bracket_lead) { return start }
      depth -= 1
    }
  }

  if depth > 0 { start } else { none }
}

// Such as "late: x", "Error [ERR_X]: x" or "Late] {". With no message, a name needs a capital,
// since other messages have words such as "[prod] {".
fn starts_with_name(text: Str) -> Bool {
  size = text.bytes.find_where(b => not is_error_name_byte(b)) else text.size
  (name, rest) = (text[..size], text[size..])
  is_capital = name.get(0) is some('A'..='Z') or name == "error"
  is_error_name(name)
    and if rest.starts_with(": ") or rest == ":" {
      not rest.starts_with(": null prototype]")
    } else {
      is_capital
        and (rest.starts_with(bracket_lead) or (name.ends_with(" ") and rest.starts_with("[")))
    }
}

fn goes_on_below(line: Str) -> Bool { line.count("[") > line.count("]") }

fn began_above(line: Str) -> Bool { line.count("]") > line.count("[") }

// What such an error's last line has before the closing bracket.
pub fn before_bracket(line: Str) -> Str? {
  line.strip_suffix(bracket_lead) else line.strip_suffix("],") else line.strip_suffix("]")
}

// Whether a line ends such an error, and opens its properties.
pub fn opens_properties(line: Str) -> Bool {
  has_bracket_lead(line) and (label_size(line) is not none or began_above(line))
}

// A line as far as the properties that such an error has on it, if any.
pub fn without_inline(line: Str) -> Str {
  if not line.contains(inline_lead) { return line }

  var end = if began_above(line) { 0 } else { label_size(line) else return line }
  while line[end..].find_bytes(inline_lead) is some(at) {
    after_lead = line[end + at + inline_lead.size..]
    end += at + 1
    if properties.starts_property(after_lead) { return line[..end] }
  }

  line
}

// The lines that are outside such errors' properties. One like "[Cart] {" may only be a log's
// label, but what's below it is left out too.
pub fn outside_properties(lines: [Str]) -> List<Str> {
  from lines

  var kept = List<Str>(), at = 0
  while at < lines.size {
    decreases lines.size - at

    (line, below) = (lines[at].trim(), lines[at + 1..])
    is_error = opens_properties(line) and properties.starts_property(below.first()?.trim() else "")
    is_tag = inline_properties.starts_with_tag(line) and has_bracket_lead(line)
    kept.push(lines[at])
    at += 1 + if is_error or is_tag { properties.size(below) } else { 0 }
  }

  kept
}
