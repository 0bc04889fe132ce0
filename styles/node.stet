// Recognizes what Node prints, one piece at a time: frames and their abbreviations, a crash's mark
// and closing line, an added cause and an error's name. node/reader.stet makes a trace of them.

import ../model { Count }
import ./headlines { Mark }
import ./node/properties
import ./scan

// How much further than an error's first line Node indents its properties, and its frames.
pub const property_indent = 2
pub const frame_indent = 4

// A wrapper may add this and its cause's stack to its own.
pub const caused_by = "Caused by: "

const closing_start = "Node.js v"

// Node cuts its underline off at this size, so in minified code it may end before its carets.
const max_underline = 1020

// A frame with a line and a column, which other runtimes' frames don't have.
pub fn is_telltale(line: Str) -> Bool {
  split_frame(line.trim()) is some((_, location)) and has_position(location)
}

pub fn is_frame(line: Str) -> Bool {
  split_frame(line.trim()) is some((_, location)) and is_place(location)
}

// Below a frame, a stack goes on with frames of any shape and with abbreviations.
pub fn is_stack_line(raw: Str, follows_frame: Bool) -> Bool {
  line = raw.trim()
  is_frame(line) or (follows_frame and (line.starts_with("at ") or line.starts_with("... ")))
}

// Above an error that nothing caught, Node prints a file and a line number, that line of the
// source, and carets that point into it.
pub fn mark_at(lines: [Str], at: Int) -> Mark? {
  from lines

  underline = try lines.get(at + 2)
  carets = underline.trim()
  if (carets.is_empty() and underline.size < max_underline)
      or carets.bytes.any(b => b != '^')
      or not scan.is_file_and_line(lines[at].trim()) {
    return none
  }

  headlines.mark_next(:node, lines, at + 3, is_frame)
}

// The last line of a crash, such as "Node.js v22.23.2". This is strict because such a line finishes
// the crash, and a message's words mustn't cut an error off from its frames and causes.
pub fn is_closing(line: Str) -> Bool {
  line.strip_prefix(closing_start) is some(version)
    and not version.has(' ')
    and scan.is_number(version.cut('.').0)
}

// This looser test is for where no crash is finished, and the line is only left out of a message or
// ends one. It also takes a message's "Node.js v24 is required", a known wrong answer in README.md.
pub fn starts_like_closing(line: Str) -> Bool { line.starts_with(closing_start) }

// Whether these lines have a closing line before any mark, so that it's no later crash's.
pub fn closes_again(lines: [Str]) -> Bool {
  for at, raw in lines {
    if is_closing(raw.trim()) { return true }
    if mark_at(lines, at) is not none { return false }
  }

  false
}

// Whether any Node stack among these lines has a cause added to it.
pub fn has_added_cause(lines: [Str]) -> Bool {
  for at in 1..lines.size {
    if lines[at].trim_start().starts_with(caused_by) and is_frame(lines[at - 1]) { return true }
  }

  false
}

// If the cause that's added at this line has no frames, Node prints properties straight after its
// message. This finds that message's last line.
pub fn find_added_end(lines: [Str], start: Int) -> Int? {
  var end = start + 1
  while lines.get(end)?.trim() is some(line)
      and not (is_frame(line) or is_closing(line) or line.starts_with(caused_by)) {
    end += 1
  }

  // Braces that close directly above a frame are the message's own.
  text = lines[start..end].map(raw => raw.trim())
  if is_frame(lines.get(end) else "")
      and properties.are_closed(text.filter(line => not line.is_empty())) {
    return none
  }

  // Only a wrapper that's itself inside properties can be followed by a comma.
  is_outermost =
    scan.indent_of(lines[start]) == 0 and scan.indent_of(lines.get(start - 1) else "") > 0
  for at, line in text {
    if properties.leads_to_property(line)
        and not (is_outermost and line.ends_with(","))
        and properties.starts_property(text.get(at + 1) else "") {
      return start + at
    }
  }

  none
}

// Splits "at pay (cart.js:9:1)" or "at cart.js:9:1". The last frame may end with " {" or ",".
pub fn split_frame(line: Str) -> (Str, Str)? {
  call = (try line.strip_prefix("at ")).trim_suffix(` {`).trim_suffix(",").trim_prefix("async ")
  (function, location) = call.cut_text(" (")
  if location?.strip_suffix(")") is some(inside) { (function, inside) } else { ("", call) }
}

// Whether it ends with a line and a column, and not with a time of day.
fn has_position(location: Str) -> Bool {
  (rest, column) = location.cut_last(':')
  (file, line) = rest.cut_last(':')
  scan.is_number(column else "")
    and scan.is_number(line else "")
    and not scan.is_number(file.words().last() else "0")
}

// This tells a first frame from a line of the message that happens to start with "at".
pub fn is_place(location: Str) -> Bool {
  has_position(location) or location is "<anonymous>" | "native" or location.starts_with("wasm://")
}

pub fn shared_count(line: Str) -> Count? {
  scan.count_between(line, "... ", " lines matching cause stack trace ...")
}

// Reads the count and the period in "... collapsed 6 duplicate lines matching above 2 lines 3
// times...". For a single repeat, it ends with "above lines ...".
pub fn collapsed(line: Str) -> (Count, Count)? {
  (start, rest) = line.cut_text(" duplicate lines matching above ")
  first_word = (try rest).cut(' ').0
  count = try scan.count_between(start, "... collapsed ", "")
  if not scan.is_number(first_word) { return (count, count) }
  (count, try scan.count_between(first_word, "", ""))
}

// Drops the "<ref *1> " that Node puts before a value that's part of a circle.
pub fn without_ref(line: Str) -> Str {
  if line.starts_with("<ref *") { line.cut_text("> ").1 else line } else { line }
}

// An error may have any name, such as "error", "Not Found" or "Timeout [Error]".
pub fn is_error_name(text: Str) -> Bool {
  (name, tag) = text.cut_text(" [")
  name.get(0) is some(first)
    and first != ' '
    and name.bytes.all(is_error_name_byte)
    and (tag else "]").ends_with("]")
}

pub fn is_error_name_byte(b: u8) -> Bool { scan.is_name_byte(b) or b is '.' | '$' | ' ' | '-' }
