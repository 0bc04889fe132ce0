// Cleans a crash's output, tells which runtime printed it, and hands it to that style's reader.

import ../model { ParseError, Style, Trace }
import ./go
import ./headlines { Mark }
import ./java
import ./node
import ./node/frameless
import ./node/properties
import ./node/quotes
import ./node/reader as node_reader
import ./node/tails
import ./python
import ./scan

// How a crash begins, which decides who reads it and from where.
type Opening = marked(Mark) | indented_panic(message_end: Int) | unmarked(Style)

pub fn parse(output: [u8]) -> Trace fails ParseError {
  text = printable(output.utf8_lossy())
  lines = text.lines()
  match find_opening(lines) else fail ParseError.no_trace {
    :marked(mark) => parse_as(mark.style, lines, mark, input: lines)
    :indented_panic(message_end) => go.parse(lines, message_end: message_end)
    :unmarked(:node) => parse_as(:node, tails.for_node(lines), none, input: lines)
    :unmarked(style) => parse_as(style, tails.for_others(lines), none, input: lines)
  }
}

fn find_opening(lines: [Str]) -> Opening? {
  from lines

  // A panic below the input's first frame, or below a mark, may itself be part of a message.
  var in_panic = go.panic_lines(lines)
  frame = first_frame(Style.all, lines, in_panic)
  if frame is some(at) { in_panic.truncate(at) }

  if find_mark(lines, frame, in_panic) is some(mark) { return :marked(mark) }
  if go.find_message_end(lines, in_panic) is some(end) { return :indented_panic(end) }
  :unmarked(try (style_by_telltale(lines, in_panic) else style_without_frames(lines)))
}

// Reads `lines`, which are the input less any properties that it starts among.
fn parse_as(style: Style, lines: [Str], mark: Mark?, input: [Str]) -> Trace {
  var parsed = match style {
    :java => java.parse(lines, mark)
    :python => python.parse(lines)
    :node => node_reader.parse(lines, mark)
    :go => go.parse(lines, mark)
  }

  quotes.drop_from_trace(edit parsed, input, mark)
  parsed
}

const escape = '\u{1b}'
const color_parameters = ascii_set("0123456789;")

// Drops a terminal's color codes, and makes a space of any other ASCII control and of Unicode's
// line breaks, so that only the summary's own line breaks can start one of its lines.
pub fn printable(text: Str) -> Text {
  var out = List<u8>(), at = 0
  while at < text.size {
    decreases text.size - at

    byte = text[at]
    if color_end(text, at) is some(end) {
      at = end
    } else if byte >= 0x80
        and text.bytes.decode_char(at) is some(('\u{85}' | '\u{2028}' | '\u{2029}', size)) {
      out.push(' ')
      at += size
    } else {
      out.push(if (byte < ' ' and byte is not '\n' | '\t') or byte == 0x7f { ' ' } else { byte })
      at += 1
    }
  }

  out.into_text() else panic("only whole characters were changed")
}

fn color_end(text: Str, at: Int) -> Int? {
  if text.get(at) != escape or text.get(at + 1) != '[' { return none }

  end = text.bytes.skip(at + 2, color_parameters)
  if text.get(end) == 'm' { end + 1 } else { none }
}

// The first mark that counts. It has to come before the input's first frame, of whatever style.
fn find_mark(lines: [Str], frame: Int?, in_panic: [Bool]) -> Mark? {
  from lines

  // A mark's own first line can look like the second line of a Go frame.
  end = frame.map(at => at + 1) else lines.size
  marks = Style.all.filter_map(style => first_mark(style, lines, end, in_panic))
  marks.filter(mark => not is_foreign(mark, lines)).min_by(mark => mark.line_index)
}

// The line that ends the first frame of any of these styles.
fn first_frame(styles: [Style], lines: [Str], in_panic: [Bool] = []) -> Int? {
  var is_below_go_header = false
  for at, line in lines {
    if in_panic.get(at) == true { continue }
    if styles.any(style => ends_frame(style, lines, at, is_below_go_header)) { return at }
    is_below_go_header = is_below_go_header or go.is_stack_header(line.trim())
  }

  none
}

pub fn ends_frame(style: Style, lines: [Str], at: Int, is_below_go_header: Bool) -> Bool {
  match style {
    :java => java.is_frame(lines[at])
    :python => python.is_frame(lines[at])
    :node => node.is_frame(lines[at])
    :go => is_below_go_header and go.is_frame(lines[at - 1], lines[at])
  }
}

fn first_mark(style: Style, lines: [Str], end: Int, in_panic: [Bool]) -> Mark? {
  from lines

  for at in 0..end {
    if in_panic.get(at) != true and mark_at(style, lines, at) is some(mark) { return mark }
  }

  none
}

// The mark of this style that begins at this line.
pub fn mark_at(style: Style, lines: [Str], at: Int) -> Mark? {
  from lines

  match style {
    :java => java.mark_at(lines, at)
    :node => node.mark_at(lines, at)
    :go => go.mark_at(lines, at)
    :python => none
  }
}

// Whether there are frames below a mark, and all are other runtimes'. Then the mark was only logged
// or quoted, and believing it would lose the real crash's frames and causes.
fn is_foreign(mark: Mark, lines: [Str]) -> Bool {
  below = lines[mark.line_index + 1..]
  first_frame([mark.style], below) is none and first_frame(Style.all, below) is not none
}

// A telltale is a line that only one runtime would print. That's another question than whether it's
// a frame: some of Java's and Node's frames could be another runtime's, while Python's and Go's
// headers are telltales. The first one decides, since a message may quote another runtime's trace.
fn style_by_telltale(lines: [Str], in_panic: [Bool]) -> Style? {
  for at, line in lines {
    if in_panic.get(at) == true { continue }
    if node.is_telltale(line) { return :node }
    if java.is_telltale(line) { return :java }
    if python.is_telltale(line) { return :python }
    if go.is_telltale(line) { return :go }
  }

  none
}

// An error can have no frames at all, as an OutOfMemoryError often does.
fn style_without_frames(lines: [Str]) -> Style? {
  (as_node, as_other) = (tails.for_node(lines), tails.for_others(lines))

  // These are some other runtime's frames, and a summary would wrongly say that there are none.
  if as_other.any(line => scan.indent_of(line) > 0 and line.trim().starts_with("at ")) {
    return none
  }

  if as_other.any(go.starts_crash) { return :go }

  // A Java error isn't a label, whatever its message has in brackets.
  if frameless.find_first(as_node) is some(at)
      and not (java.starts_crash(as_node[at]) and java.starts_with_class(as_node[at].trim())) {
    return :node
  }

  if properties.blanked(frameless.outside_properties(as_other)).any(java.starts_crash) {
    :java
  } else {
    none
  }
}
