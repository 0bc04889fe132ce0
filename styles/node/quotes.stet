// Takes the properties out of the Node errors that were read as lines of a message. They hold the
// same secrets there as in Node's own crash. The causes and errors among them are kept.
//
// `drop_from_trace` does that once any reader is done, when messages have lost their indentation.
// A Go panic's message can't wait until then, since a property called `panic` would be read as a
// later panic. So Go's reader first calls `drop_from_panic`, which still has the indentation.

import ../../model { Exception, Trace }
import ../headlines { Mark }
import ../node { without_ref }
import ../scan
import ./frameless { without_inline }
import ./inline_properties
import ./nested
import ./properties { has_bracket_lead, inline_lead, panic_margin }

// What a message's lines have shown so far, since the last properties.
type Watch {
  is_in_stack: Bool = false,
  is_below_frame: Bool = false,
  // This counts every bracket and brace, wherever it is in a line. Below 0, one has closed that
  // opened above the message.
  depth: Int = 0,
}

// Moves past a line, and says whether Node's properties begin or go on below it.
fn Watch.opens(edit self, line: Str, next: Str) -> Bool {
  @is_in_stack = node.is_stack_line(line, @is_in_stack)
  @is_below_frame = @is_below_frame or @is_in_stack
  for byte in line.bytes { @depth += Int(byte is '[' | '{') - Int(byte is ']' | '}') }
  if not properties.leads_to_property(line) { return false }
  if @is_in_stack { return true }

  ends_value = @depth < 0 and (line.ends_with("],") or line.ends_with("},"))
  (@is_below_frame or ends_value or frameless.opens_properties(line))
    and properties.starts_property(next)
}

// Leaves the properties and their braces out of every message. `lines` is the input that was read.
pub fn drop_from_trace(edit parsed: Trace, lines: [Str], mark: Mark?) {
  // Another reader may take a cause that's added to a Node stack for an exception of its own.
  watch = Watch { is_below_frame: parsed.style is not :node and node.has_added_cause(lines) }

  // A marked error's own first line is kept whole, whatever it quotes.
  marked = mark.map(_ => parsed.chain.size - 1)
  for at, edit each in parsed.chain {
    drop_from_message(edit each, watch, keeps_headline: marked == at)
  }

  for edit each in parsed.others { drop_from_message(edit each, watch, keeps_headline: false) }
}

fn drop_from_message(edit exception: Exception, watch: Watch, keeps_headline: Bool) {
  if not may_open(exception.headline) and not exception.details.any(line => may_open(line)) {
    return
  }

  kept = kept_lines([exception.headline[..]] + exception.details.map(line => line[..]), watch)
  exception = Exception {
    headline: if keeps_headline { exception.headline[..] } else { without_inline(kept[0]) },
    details: kept[1..].filter(line => not line.is_empty()).map(line => copy without_inline(line)),
    runs: exception.runs,
  }
}

// A message's lines, apart from the properties that have lines of their own.
fn kept_lines(lines: [Str], start: Watch) -> List<Str> {
  from lines

  var kept = List<Str>(), at = 0, watch = start
  while at < lines.size {
    decreases lines.size - at

    line = lines[at]
    at += 1
    is_opener = watch.opens(line, lines.get(at) else "")
    size = if is_opener { properties.size_in_message(lines[at..]) } else { 0 }
    if size == 0 {
      kept.push(line)
      continue
    }

    errors =
      errors_among(lines[at..at + size], 0).filter(inner => inner is not "}" | "]" | "}," | "],")
    kept.push(if errors.size < size { properties.without_lead(line) } else { line })
    kept.extend(errors)
    (at, watch) = (at + size, Watch {})
  }

  kept
}

fn may_open(line: Str) -> Bool {
  properties.leads_to_property(line) or line.contains(inline_lead)
}

// Returns a Go panic's indented message, less the properties. Their braces are kept.
pub fn drop_from_panic(lines: [Str]) -> List<Str> {
  from lines

  first_frameless = frameless.find_first(lines.map(error_part)) else lines.size
  var kept = List<Str>(), at = 0, watch = Watch {}
  while at < lines.size {
    decreases lines.size - at

    raw = lines[at]
    is_opener = watch.opens(raw.trim(), lines.get(at + 1)?.trim() else "")
    part = error_part(raw)
    is_frameless =
      has_bracket_lead(part) and (at >= first_frameless or frameless.text_of(part) is not none)
    line = if is_frameless and scan.indent_of(raw) > 0 { before_inline(raw) } else { raw }
    kept.push(without_inline(line))
    at += 1
    if (is_opener or is_frameless) and properties.opens_brace(raw.trim()) {
      indent = scan.indent_of(raw) - (if watch.is_in_stack { node.frame_indent } else { 0 })
      size = properties.size_in_panic(lines[at..], max(indent, panic_margin))
      kept.extend(errors_among(lines[at..at + size], panic_margin))
      (at, watch) = (at + size, Watch {})
    }
  }

  kept
}

// A line as far as its inline properties. On a panic's own line, an error follows Go's words.
fn error_part(raw: Str) -> Str {
  start = if raw.starts_with("panic: ") { raw.find_bytes(" [") else 0 } else { 0 }
  inline_properties.cut(without_ref(raw[start..].trim())).0
}

fn before_inline(raw: Str) -> Str {
  value = without_ref(raw.trim().trim_prefix(properties.cause_key))
  raw.trim_end().trim_suffix(inline_properties.cut(value).1)
}

// The causes and errors among some properties, with the lines that close brackets.
fn errors_among(lines: [Str], margin: Int) -> List<Str> {
  from lines

  var kept = List<Str>(), start = 0, is_in_stack = false
  for at, raw in lines {
    is_in_stack = node.is_stack_line(raw, is_in_stack)
    if not is_in_stack { continue }

    if start < at {
      indent = max(scan.indent_of(raw) - node.frame_indent, margin)
      error = start + nested.find_error(lines[start..at], indent, is_flat: indent == margin)
      kept.extend(lines[start..error].filter_map(without_data))
      kept.push(nested.without_map_key(lines[error].trim()))
      start = error + 1
    }

    kept.extend(lines[start..at + 1])
    start = at + 1
  }

  kept + lines[start..].filter_map(without_data)
}

// What's left of a line that isn't part of an error with frames.
fn without_data(raw: Str) -> Str? {
  from raw

  line = raw.trim().trim_suffix(",")
  is_kept =
    line is "}" | "]" or line.starts_with(properties.cause_key) or frameless.is_certain(line)
  if line.starts_with(properties.members_key) { return properties.members_key }
  if is_kept { before_inline(raw) } else { none }
}
