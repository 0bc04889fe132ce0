// Finds where crashes start among one source's lines.

import ../model { Style }
import ../styles/any_style
import ../styles/go
import ../styles/headlines { Mark }
import ../styles/python
import ./node_errors

// Each Int is the index of the line where something begins.
pub data Findings {
  // The starts that count, in order.
  starts: List<Int> = [],
  // This is only looked for above the first start.
  first_frame: Int? = none,
}

pub fn find(lines: [Str]) -> Findings {
  // This ends at the last goroutine, so a line that it covers has one further down.
  in_panic = go.panic_lines(lines)
  chain_starts = python.chain_starts(lines)
  above_properties = node_errors.above_properties(lines, in_panic)

  var found = Findings {}, mark: Mark? = none, awaits_frame = false, is_below_go_header = false
  for at, line in lines {
    // Node's mark has a line of source code, which could look like anything.
    if at < headlines.line_after(mark) { continue }

    // What a panic's indented message quotes is neither a start nor a frame.
    is_in_panic = in_panic.get(at) == true
    is_go_start = at < in_panic.size and go.starts_crash(line)
    if not awaits_frame and (is_go_start or not is_in_panic) and above_properties.get(at) != true {
      here = mark_at(lines, at)
      if here is not none or is_go_start or chain_starts[at] {
        found.starts.push(at)
        (mark, awaits_frame, is_below_go_header) = (here, true, false)
        continue
      }
    }

    // But below a mark, the panic is itself a quote, and the marked error's frames may follow it.
    if is_in_panic and mark is none { continue }

    is_first = found.starts.is_empty() and found.first_frame is none
    if (awaits_frame or is_first) and frame_ending(lines, at, is_below_go_header) is some(frame) {
      if is_first { found.first_frame = frame }
      awaits_frame = false
    }

    is_below_go_header = is_below_go_header or go.is_stack_header(line.trim())
  }

  found
}

fn mark_at(lines: [Str], at: Int) -> Mark? {
  from lines

  if go.is_other_thread(lines, at) { return none }

  for style in Style.all {
    if any_style.mark_at(style, lines, at) is some(mark) { return mark }
  }

  none
}

// If this line ends a frame, returns the line where that frame begins.
fn frame_ending(lines: [Str], at: Int, is_below_go_header: Bool) -> Int? {
  if python.is_boxed_frame(lines[at]) { return at }

  style =
    try Style.all.first_where(style => any_style.ends_frame(style, lines, at, is_below_go_header))
  if style is :go { at - 1 } else { at }
}
