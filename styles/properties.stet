// Tells an error's properties from its own words, in what Node prints. Properties often hold
// requests and their secrets, so where the two could be confused, text counts as a property.

const cause_label = "[cause]: "

fn is_quote(byte: u8) -> Bool { byte is '\'' | '"' | '`' }

// Node puts short properties on their owner's line. This cuts a value after the bracket that opens
// them, where the line would end if they were long, as in "[Error: late] {" and "id: 7 }".
pub fn cut_inline(value: Str) -> (Str, Str) {
  end = inline_start(value) else value.size
  (value[..end], value[end..])
}

fn inline_start(value: Str) -> Int? {
  if is_quote(try value.get(0)) { return none }

  // The message of an error in brackets may have braces of its own.
  if is_in_brackets(value) { return (try value.find_bytes(`] { `)) + 3 }

  [`{ `, "[ "].filter_map(opener => value.find_bytes(opener)).min().map(at => at + 1)
}

fn is_in_brackets(value: Str) -> Bool { value.starts_with("[") and not value.starts_with("[ ") }

// A `[cause]` among inline properties. Its depth is 1 if it's their owner's own.
pub data InlineCause { value: Str, depth: Int }

pub fn inline_causes(properties: Str) -> List<InlineCause> {
  from properties

  labels = find_cause_labels(properties)
  List.filled_by(labels.size, index => {
    (start, depth) = labels[index]
    end = labels.get(index + 1)?.0 else properties.size
    InlineCause { value: first_value(properties[start + cause_label.size..end]), depth }
  })
}

// The position and the depth of each label that isn't inside a string.
fn find_cause_labels(properties: Str) -> List<(Int, Int)> {
  var labels = List<(Int, Int)>(), depth = 1, quote: u8? = none, is_escaped = false
  for at, byte in properties.bytes {
    if quote is not none {
      if quote == byte and not is_escaped { quote = none }
      is_escaped = byte == '\\' and not is_escaped
    } else if is_quote(byte) and properties.get(at - 1) == ' ' {
      quote = byte
    } else if byte is '{' | '[' {
      if properties[at..].starts_with(cause_label) { labels.push((at, depth)) }
      depth += 1
    } else if byte is '}' | ']' {
      depth -= 1
    }
  }

  labels
}

// Node prints a cause last, apart from an AggregateError's members, and then closes the braces.
fn first_value(text: Str) -> Str {
  value = text.cut_text(", [errors]: ").0
  if not is_in_brackets(value) { return value.cut_text(" }").0 }

  value[..value.find_bytes("] }").map(at => at + 1) else value.size]
}
