// Node puts short properties on their owner's line, as in "[Error: late] { id: 7 }".

import ../scan
import ./properties { bracket_lead, cause_key, inline_lead, members_key }

// Cuts a value after the bracket that opens its properties, where the line would end if they were
// long, as in "[Error: late] {" and "id: 7 }".
pub fn cut(value: Str) -> (Str, Str) {
  end = find_start(value) else value.size
  (value[..end], value[end..])
}

fn find_start(value: Str) -> Int? {
  if scan.is_quote(try value.get(0)) { return none }

  // The message of an error in brackets may have braces of its own.
  if starts_with_tag(value) {
    return (try value.find_bytes(inline_lead)) + bracket_lead.size
  }

  [`{ `, "[ "].filter_map(opener => value.find_bytes(opener)).min().map(at => at + 1)
}

// Such as "[Error: late]", "[Function: pay]" or "[Cart]", but not a list, which starts with "[ ".
pub fn starts_with_tag(value: Str) -> Bool {
  value.starts_with("[") and not value.starts_with("[ ")
}

// A `[cause]` among inline properties, or the first of their `[errors]`.
pub data Cause {
  value: Str,
  is_member: Bool,
  // Its key's depth, which is 1 if it's their owner's own.
  depth: Int,
  // The values at this depth and below have ended since the key before.
  ended_depth: Int,
}

data KeyPlace { start: Int, depth: Int, ended_depth: Int }

pub fn causes(text: Str) -> List<Cause> {
  from text

  keys = find_keys(text)
  List.filled_by(keys.size, index => {
    KeyPlace { start, depth, ended_depth } = keys[index]
    property = text[start..keys.get(index + 1)?.start else text.size]
    is_member = property.starts_with(members_key)
    value =
      first_value(property.trim_prefix(if is_member { members_key } else { cause_key }).trim())
    Cause { value, is_member, depth, ended_depth }
  })
}

// The keys that aren't inside a string.
fn find_keys(text: Str) -> List<KeyPlace> {
  var keys = List<KeyPlace>(), depth = 1, quote: u8? = none, is_escaped = false
  var ended_depth = text.size
  for at, byte in text.bytes {
    if quote is not none {
      if quote == byte and not is_escaped { quote = none }
      is_escaped = byte == '\\' and not is_escaped
    } else if scan.is_quote(byte) and text.get(at - 1) == ' ' {
      quote = byte
    } else if byte is '{' | '[' {
      if text[at..].starts_with(cause_key) or text[at..].starts_with(members_key) {
        keys.push(KeyPlace { start: at, depth, ended_depth: min(ended_depth, depth) })
        ended_depth = text.size
      }

      depth += 1
    } else if byte is '}' | ']' {
      depth -= 1
    } else if byte == ',' {
      ended_depth = min(ended_depth, depth)
    }
  }

  keys
}

// Node prints a cause last, apart from an AggregateError's members, and then closes the braces.
fn first_value(text: Str) -> Str {
  value = text.trim_suffix(",")
  if not starts_with_tag(value) { return value.cut_text(" }").0 }

  end = ["] }", "] ]", "], "].filter_map(closer => value.find_bytes(closer)).min()
  value[..end.map(at => at + 1) else value.size]
}
