// Cleans a crash's output, tells which runtime printed it, and hands it to that style's reader.

import ../model { Style, Trace }
import ./go
import ./java
import ./node
import ./python
import ./scan { ParseError }

pub fn parse(output: [u8]) -> Trace fails ParseError {
  text = printable(output.utf8_lossy())
  lines = text.lines()
  style = style_by_frames(lines) else style_without_frames(lines) else fail ParseError.no_trace
  match style {
    :java => java.parse(lines)
    :python => python.parse(lines)
    :node => node.parse(lines)
    :go => go.parse(lines)
  }
}

const escape = '\u{1b}'
const color_parameters = ascii_set("0123456789;")

// Drops a terminal's color codes, and makes a space of any other control character, so that only
// the summary's own line breaks can start one of its lines.
fn printable(text: Str) -> Text {
  var out = List<u8>(), at = 0
  while at < text.size {
    decreases text.size - at

    byte = text[at]
    if color_end(text, at) is some(end) {
      at = end
    } else {
      out.push(if (byte < ' ' and byte is not '\n' | '\t') or byte == 0x7f { ' ' } else { byte })
      at += 1
    }
  }

  out.into_text() else panic("only ASCII was changed")
}

fn color_end(text: Str, at: Int) -> Int? {
  if text.get(at) != escape or text.get(at + 1) != '[' { return none }

  end = text.bytes.skip(at + 2, color_parameters)
  if text.get(end) == 'm' { end + 1 } else { none }
}

// The first line that only one runtime would print decides, since a message may quote another's.
fn style_by_frames(lines: [Str]) -> Style? {
  for line in lines {
    if node.is_telltale(line) { return :node }
    if java.is_telltale(line) { return :java }
    if python.is_telltale(line) { return :python }
    if go.is_telltale(line) { return :go }
  }

  none
}

// An error can have no frames at all, as an OutOfMemoryError often does.
fn style_without_frames(lines: [Str]) -> Style? {
  // These are some other runtime's frames, and a summary would wrongly say that there are none.
  if lines.any(line => scan.indent_of(line) > 0 and line.trim().starts_with("at ")) { return none }

  if lines.any(go.starts_crash) { return :go }
  if lines.any(line => node.is_frameless_error(line.trim())) { return :node }
  if lines.any(java.starts_crash) { :java } else { none }
}
