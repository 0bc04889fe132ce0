// An input may start among a Node error's properties, as a log's tail can. With nothing to say
// whose they are, a reader would guess that one of them is the error.

import ../go
import ../java
import ../node
import ../python
import ../scan
import ./frameless
import ./nested
import ./properties { has_bracket_lead }

// The lines from the first that Node's reader may have. It knows a cause and an error in brackets,
// and that properties may go on below those, so it can start at one.
pub fn for_node(lines: [Str]) -> List<Str> {
  from lines

  inside = lines[..inside_size(lines)]
  first = inside.find_where(raw => is_in_stack(raw) or is_cause(raw))
    else inside.find_where(raw => frameless.is_certain(raw.trim()))
  from_error(lines, first else return copy lines[inside.size..])
}

// Another runtime's reader starts below the properties, unless there's a stack among them.
pub fn for_others(lines: [Str]) -> List<Str> {
  from lines

  inside = lines[..inside_size(lines)]
  from_error(lines, inside.find_where(is_in_stack) else return copy lines[inside.size..])
}

// The lines from this one on, or if it begins a stack, from the first line of that stack's error.
fn from_error(lines: [Str], at: Int) -> List<Str> {
  from lines

  if at == 0 or not is_in_stack(lines[at]) { return copy lines[at..] }

  indent = max(scan.indent_of(lines[at]) - node.frame_indent, 0)

  // What's left of the first line could seem to be the error, or to open a list that it's in.
  top = Int(at > 1 and (scan.indent_of(lines[0]) < indent or lines[0].trim().ends_with("',")))
  start = top + nested.find_error(lines[top..at], indent, is_flat: indent == 0)
  [nested.without_map_key(lines[start])] + lines[start + 1..]
}

// Whether it's a Node frame, or a line that only another runtime's stack would have.
fn is_in_stack(raw: Str) -> Bool {
  node.is_frame(raw) or java.is_telltale(raw) or python.is_telltale(raw) or go.is_telltale(raw)
}

// Unindented and with a quote left over, it's the end of a string that has a cause's words.
fn is_cause(raw: Str) -> Bool {
  [properties.cause_key, properties.members_key].any(key => raw.trim().starts_with(key))
    and (scan.indent_of(raw) > 0 or raw.count("'") % 2 == 0)
}

// How many lines at the top of the input are known to be among properties. It asks for more than
// `properties.size_at_any_depth` does, since no error was seen above, and a message may have
// braces.
fn inside_size(lines: [Str]) -> Int {
  first = lines.first() else return 0
  is_flat = lines.all(raw => scan.indent_of(raw) == 0)
  starts_inside = scan.indent_of(first) > 0
    and properties.starts_property(first.trim())
    and first.trim()[0] is not 'A'..='Z' | '['
    and not has_bracket_lead(first.trim())
    and properties.is_below_lead(lines, 1)

  var size = 0, braces = properties.Braces {}, is_in_message = is_headline(first)
  for at, raw in lines {
    line = raw.trim()
    if line.is_empty() { continue }

    // Node indents all that's inside the braces, though the first line may have lost its start.
    is_closer = properties.closes_brace(line) or (at == 0 and line.count("}") > line.count(`{`))
    if scan.indent_of(raw) == 0
        and (is_other_runtimes(line) or (at > 0 and not is_flat and not is_closer)) {
      break
    }

    is_property = properties.is_below_lead(lines, at) and properties.starts_property(line)
    is_in_message = is_in_message and not is_property

    // A brace that's directly above a frame is in that frame's message.
    is_unopened = is_closer and not is_in_message and not is_in_stack(lines.get(at + 1) else "")
    if starts_inside or (braces.open == 0 and (is_unopened or (is_property and is_cause(raw)))) {
      size = at + 1
    }

    is_opener = properties.opens_brace(line) and not (at == 0 and may_end_stack(lines))
    braces.count(closes: is_closer, opens: is_opener)
  }

  size
}

// Whether the first line could be what's left of a last frame, with its brace above a property.
fn may_end_stack(lines: [Str]) -> Bool {
  first = lines[0].trim()
  not (has_bracket_lead(first) or scan.mentions_error(first))
    and properties.starts_property(lines.get(1)?.trim() else "")
}

// Such as "TypeError: late", but not "lastError: 7" or what's left of one, as in "Error: 'late'".
fn is_headline(raw: Str) -> Bool {
  raw.get(0) is some('A'..='Z')
    and scan.starts_with_error(raw.trim())
    and raw.trim().bytes.last() is not some(',' | '+' | '\'' | '[' | ']' | '{' | '}')
}

// What's left of a Node frame, such as "cart.js:3:1", starts like a Java class.
fn is_other_runtimes(line: Str) -> Bool {
  go.starts_crash(line) or (java.starts_with_class(line) and not line.cut_text(": ").0.has(':'))
}
