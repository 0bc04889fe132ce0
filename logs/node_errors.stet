// A message in a Node error may quote a start. Read from there, the error's properties would be
// taken for another runtime's message, and their secrets would be paged.

import ../styles/node
import ../styles/node/properties
import ../styles/scan

// Of each line, whether it's inside a Node error that may have properties further down. The list
// ends at the last that is.
pub fn above_properties(lines: [Str], in_panic: [Bool]) -> List<Bool> {
  var is_above = List<Bool>(), is_in_stack = false

  // Where the error being read began, and its indent once its braces have opened.
  var top: Int? = none, braces: Int? = none

  // The last line of a cause with no frames that was added to a stack, if properties follow it.
  var added_end: Int? = none
  for at, raw in lines {
    (line, indent) = (raw.trim(), scan.indent_of(raw))
    if line.is_empty() or in_panic.get(at) == true { continue }

    // Node indents all that's inside the braces, so properties that were cut short end too.
    if braces is some(outer) and indent <= outer { (top, braces) = (none, none) }

    if braces is none {
      follows_frame = replace(edit is_in_stack, node.is_stack_line(raw, is_in_stack))
      if follows_frame and line.starts_with(node.caused_by) {
        added_end = node.find_added_end(lines, at)
        top = added_end.map(_ => at)
      }

      if added_end == at {
        braces = scan.indent_of(lines[top else at])
      } else if line.ends_with(if is_in_stack { ` {` } else { properties.bracket_lead }) {
        braces = if is_in_stack { max(indent - node.frame_indent, 0) } else { indent }
        (top, is_in_stack) = (top else at, false)
      } else if node.mark_at(lines, at) is not none {
        top = at
      } else if (follows_frame and not is_in_stack and top != at)
          or node.starts_like_closing(line) {
        top = none
      }
    }

    // Each property comes after an opening brace or a comma.
    if braces is not none and top is some(first) and line.bytes.last() is some('{' | ',') {
      is_above.grow_to(first + 1, false)
      is_above.grow_to(at + 1, true)
    }
  }

  is_above
}
