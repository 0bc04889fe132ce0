// Guesses where an error with no mark begins, among the loose lines that the reader has passed.
// Those may be a log's lines or another error's properties, and neither should be shown.

import ../node { without_ref }
import ../scan
import ./frameless
import ./nested
import ./properties
import ./values

// Where the input's first error is.
pub type First =
  | in_brackets(line_index: Int)
  // Its headline is still to be chosen by name, as any style's is.
  | among(List<Str>)

// Whether the lines have anything that a closing line could finish.
pub fn has_error(loose: [Str]) -> Bool {
  frameless.find_first(loose) is not none or loose.any(raw => scan.starts_with_error(raw.trim()))
}

// The first error, when a cause or the input's end comes before any frame.
pub fn first_without_frames(loose: [Str]) -> First {
  from loose

  if frameless.find_first(loose) is some(at) { return :in_brackets(at) }

  // A cause that's inside braces is among properties, whatever opened them.
  outside = frameless.outside_properties(loose)
  if properties.depth_below(outside) <= 0 { return among(outside) }
  among(properties.blanked(outside + ["}"]).filter(raw => raw is not "" | "}"))
}

// The first error, when a frame has come. That frame may be inside some properties.
pub fn first_above_frame(loose: [Str], indent: Int, is_flat: Bool) -> First {
  from loose

  if not properties.are_open(loose) { return among(frameless.outside_properties(loose)) }
  if frameless.find_first(loose) is some(at) { return :in_brackets(at) }

  at = nested.find_error(loose, indent, is_flat)
  among([nested.without_map_key(loose[at].trim())] + loose[at + 1..])
}

fn among(lines: [Str]) -> First {
  from lines

  :among(lines.map(raw => without_ref(raw.trim())))
}

// Where a later error stands, going by its frames' indentation.
pub type Place =
  // It's level with a crash that has had its closing line.
  | below_crash
  // It isn't level with the first error, so it's the value of a property.
  | in_property
  // It's level with the first error, at the margin, so it's below a log's lines.
  | in_log
  // It's level with an indented first error, which may be a property whose owner was cut off.
  | indented
  // A logger has stripped the indentation.
  | flat

// The message of a later error, whose first frame is directly below these lines.
pub fn later_error(loose: [Str], place: Place, indent: Int, is_flat: Bool) -> List<Str> {
  from loose

  lines = loose[min(properties.size_at_any_depth(loose), loose.size - 1)..]
  var message = lines[find_later(lines, place, indent, is_flat)..].map(raw => raw.trim())
  may_be_in_map = place is :in_property or is_flat or indent > 0
  if may_be_in_map { message[0] = nested.without_map_key(message[0]) }
  message
}

// Where it could be either a property or logged, the lower of the two guesses shows less of both.
fn find_later(lines: [Str], place: Place, indent: Int, is_flat: Bool) -> Int {
  last = lines.size - 1
  match place {
    :below_crash if values.kind_of(lines[last].trim()) is :with_frames => last
    :below_crash | :in_log => find_named(lines, indent) else last
    :in_property => nested.find_error(lines, indent, is_flat)
    :indented => max(nested.find_error(lines, indent, is_flat), find_named(lines, indent) else last)
    :flat => max(nested.find_error(lines, indent, is_flat), find_named(lines, indent) else 0)
  }
}

// The last line with this indent that names an error.
pub fn find_named(loose: [Str], indent: Int) -> Int? {
  properties.blanked(loose)
    .find_last_where(raw => scan.indent_of(raw) == indent and scan.mentions_error(raw.trim()))
}
