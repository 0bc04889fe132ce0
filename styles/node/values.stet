// Tells an error from the other values that Node prints, by how its first line looks.

import ../node
import ../scan
import ./frameless
import ./inline_properties
import ./properties { bracket_lead }

// Tells "Timeout: late" from a message's own words.
pub fn is_error(value: Str) -> Bool {
  if frameless.is_certain(value.trim_suffix(",")) { return true }

  // An object can start like an error, as "Socket [Stream] {" does.
  start = value.cut(':').0
  if start.has('{') or start.trim_suffix(",") is "NaN" | "Infinity" { return false }

  name = start.cut_text(" [").0
  (name.get(0) is some('A'..='Z') and name.bytes.all(scan.is_name_byte))
    or scan.starts_with_error(value)
}

// What a cause or a member is.
pub type Kind = with_frames | frameless | not_an_error

// An error can have any name here, since Node prints no other value as a name and a message. It
// needs no message either, if the next line is a frame.
pub fn kind_of(value: Str, next: Str = "") -> Kind {
  first_part = inline_properties.cut(value).0
  rest = first_part.strip_prefix("[") else {
    (name, message) = value.cut_text(": ")
    has_frames =
      is_error(value) or node.is_frame(next) or (node.is_error_name(name) and message is not none)
    return if has_frames { :with_frames } else { :not_an_error }
  }

  is_frameless = match rest.cut_text(": ") {
    (name, some(message)) => node.is_error_name(name)
      and not is_built_in(name)
      and not message.starts_with("null prototype]")
    (_, none) => rest.strip_suffix(bracket_lead) is some(name)
      and node.is_error_name(name)
      and not is_built_in(name)
  }

  if is_frameless { :frameless } else { :not_an_error }
}

// The other things that Node puts in brackets, as in "[Function: pay]".
fn is_built_in(name: Str) -> Bool {
  name is "String" | "Number" | "BigInt" | "Boolean" | "Symbol" | "Getter"
    or name.ends_with("Function")
    or name.starts_with("class ")
}
