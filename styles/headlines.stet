// Finds the line where a crash's error begins, which is either marked by its runtime or guessed.

import ../model { Style }
import ./node/properties
import ./scan { mentions_error, starts_with_error }

// The headline for frames whose error was cut from the input.
pub const unknown_error = "(unknown error)"

// The line that a runtime itself marked as its crash's error. Nothing above it is part of the
// trace.
pub data Mark { style: Style, line_index: Int, error: Str }

// The index of the first line that's left for a reader, once it has the marked error.
pub fn line_after(mark: Mark?) -> Int {
  if mark is some(found) { found.line_index + 1 } else { 0 }
}

// Marks the first line from `start` on that isn't blank. If that's a frame, the error is missing.
pub fn mark_next(style: Style, lines: [Str], start: Int, is_frame: fn(Str) -> Bool) -> Mark? {
  from lines

  line_index = start + (try lines[start..].find_where(line => not line.is_blank()))
  error = lines[line_index].trim()
  if is_frame(error) { none } else { Mark { style, line_index, error } }
}

// With no mark, this guesses the headline among the lines that come before a stack, and returns it
// with the lines that follow it. Those before it are taken for other log output.
pub fn from_headline(lines: [Str]) -> [Str] {
  candidates = properties.blanked(lines)
  start = candidates.find_where(starts_with_error)
    else candidates.find_last_where(mentions_error)
    else max(lines.size - 1, 0)
  lines[start..]
}
