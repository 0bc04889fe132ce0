// Tells an error's properties from its own words, in what Node prints. Properties often hold
// requests and their secrets, so where the two could be confused, text counts as a property.

import ../scan
import ./values

// The keys of the two properties that continue a chain.
pub const cause_key = "[cause]: "
pub const members_key = "[errors]: ["

fn is_quote(byte: u8) -> Bool { byte is '\'' | '"' | '`' }

// Whether a line ends as the one above each property does. The brace is alone below a message that
// ends with a line break.
pub fn leads_to_property(line: Str) -> Bool {
  line.ends_with(` {`) or line == `{` or line.ends_with(",")
}

pub fn without_lead(line: Str) -> Str { line.trim_suffix(",").trim_suffix(`{`).trim_end() }

// Such as "id: 7", "'x-key': 7", "[cause]: 7" or a list's "Map(1) {", but not JSON's `"id": 7`.
pub fn starts_property(text: Str) -> Bool {
  rest = text[text.bytes.find_where(b => not scan.is_name_byte(b)) else text.size..]
  match text.get(0) {
    some('\'' | '[' | '{') => true
    some('A'..='Z') => [": ", "(", ` {`, " ["].any(next => rest.starts_with(next))
    else => rest.size < text.size and rest.starts_with(": ")
  }
}

// Whether the line above this one ends as if a property, an item or more of a string came next.
pub fn is_below_lead(lines: [Str], at: Int) -> Bool {
  lines.get(at - 1)?.trim().bytes.last() is some('{' | '[' | ',' | '+')
}

// The lines, with blanks from each that looks like a property down to the next closing brace.
pub fn blanked(lines: [Str]) -> List<Str> {
  from lines

  end = lines.find_last_where(raw => raw.trim().starts_with("}")) else 0
  var kept = copy lines, is_inside = false
  for at in 0..end {
    line = lines[at].trim()
    is_inside = (is_inside and not line.starts_with("}"))
      or (is_below_lead(lines, at) and starts_property(line))
    if is_inside { kept[at] = "" }
  }

  kept
}

// Node puts short properties on their owner's line. This cuts a value after the bracket that opens
// them, where the line would end if they were long, as in "[Error: late] {" and "id: 7 }".
pub fn cut_inline(value: Str) -> (Str, Str) {
  end = inline_start(value) else value.size
  (value[..end], value[end..])
}

fn inline_start(value: Str) -> Int? {
  if is_quote(try value.get(0)) { return none }

  // The message of an error in brackets may have braces of its own.
  if is_in_brackets(value) { return (try value.find_bytes(`] { `)) + 3 }

  [`{ `, "[ "].filter_map(opener => value.find_bytes(opener)).min().map(at => at + 1)
}

fn is_in_brackets(value: Str) -> Bool { value.starts_with("[") and not value.starts_with("[ ") }

// A `[cause]` among inline properties, or the first of their `[errors]`.
pub data InlineCause {
  value: Str,
  is_member: Bool,
  // Its key's depth, which is 1 if it's their owner's own.
  depth: Int,
  // The values at this depth and below have ended since the key before.
  ended_depth: Int,
}

data KeyPlace { start: Int, depth: Int, ended_depth: Int }

pub fn inline_causes(properties: Str) -> List<InlineCause> {
  from properties

  keys = find_keys(properties)
  List.filled_by(keys.size, index => {
    KeyPlace { start, depth, ended_depth } = keys[index]
    text = properties[start..keys.get(index + 1)?.start else properties.size]
    is_member = text.starts_with(members_key)
    value = first_value(text.trim_prefix(if is_member { members_key } else { cause_key }).trim())
    InlineCause { value, is_member, depth, ended_depth }
  })
}

// The keys that aren't inside a string.
fn find_keys(properties: Str) -> List<KeyPlace> {
  var keys = List<KeyPlace>(), depth = 1, quote: u8? = none, is_escaped = false
  var ended_depth = properties.size
  for at, byte in properties.bytes {
    if quote is not none {
      if quote == byte and not is_escaped { quote = none }
      is_escaped = byte == '\\' and not is_escaped
    } else if is_quote(byte) and properties.get(at - 1) == ' ' {
      quote = byte
    } else if byte is '{' | '[' {
      if properties[at..].starts_with(cause_key) or properties[at..].starts_with(members_key) {
        keys.push(KeyPlace { start: at, depth, ended_depth: min(ended_depth, depth) })
        ended_depth = properties.size
      }

      depth += 1
    } else if byte is '}' | ']' {
      depth -= 1
    } else if byte == ',' {
      ended_depth = min(ended_depth, depth)
    }
  }

  keys
}

// Node prints a cause last, apart from an AggregateError's members, and then closes the braces.
fn first_value(text: Str) -> Str {
  value = text.trim_suffix(",")
  if not is_in_brackets(value) { return value.cut_text(" }").0 }

  end = ["] }", "] ]", "], "].filter_map(closer => value.find_bytes(closer)).min()
  value[..end.map(at => at + 1) else value.size]
}

// Finds the first line of an error inside another's properties, among the lines above its frames.
// The lines before it are other properties, each of which Node ends with a comma.
pub fn find_nested_error(lines: [Str], indent: Int, is_flat: Bool) -> Int {
  opener = lines[..lines.size - 1].find_last_where(raw => if is_flat {
    is_at_bracket(raw.trim())
  } else {
    scan.indent_of(raw) < indent
  })

  first = opener.map(at => at + 1) else 0
  is_in_list = opener is some(at) and lines[at].trim().ends_with("[")

  // A line of the message may end with a comma too, so a line that's surely an error's comes first.
  var latest = first
  for at in first..lines.size {
    is_start =
      at == first or (scan.indent_of(lines[at]) == indent and lines[at - 1].trim().ends_with(","))
    if not is_start { continue }
    if is_surely_error(lines[at].trim(), is_in_list) { return at }
    latest = at
  }

  latest
}

// With no indentation to go by, a list or an object that's already closed mustn't seem open.
fn is_at_bracket(line: Str) -> Bool {
  line == "}" or [`{`, "[", "},", "],"].any(end => line.ends_with(end))
}

// Such as "old: Error: stale", but not "lastError: 'stale'". In a list, nothing has a key, so
// "Declined: late" is one too.
fn is_surely_error(line: Str, is_in_list: Bool) -> Bool {
  (key, some(value)) = line.cut_text(": ") else return false
  if is_in_list {
    return key.get(0) is some('A'..='Z') and not key.has('{') and not key.has('(')
  }

  key.bytes.all(scan.is_name_byte)
    and scan.starts_with_error(value)
    and not value.cut(':').0.has('{')
}

// A Map's key is data, unlike a property's name. This drops it from "'id' => Error: late".
pub fn without_map_key(line: Str) -> Str {
  (key, some(value)) = line.cut_text(" => ") else return line

  // In "old: Error: f => g", the arrow is the message's own.
  is_message =
    key.contains(": ") and not key.cut_text(": ").0.bytes.any(b => b == '{' or is_quote(b))
  if is_message { line } else { value }
}

// Whether these lines end inside the properties of something in brackets.
pub fn are_open(lines: [Str]) -> Bool {
  opener = lines.find_where(raw => raw.trim().ends_with(`] {`)) else return false
  open_braces(lines[opener..]) > 0
}

// How many more braces these lines open than they close.
pub fn open_braces(lines: [Str]) -> Int {
  lines.count(raw => raw.trim().ends_with(`{`)) - lines.count(raw => raw.trim().starts_with("}"))
}

// Whether the last of these lines closes all the braces that they open.
pub fn are_closed(lines: [Str]) -> Bool {
  lines.last()?.starts_with("}") == true and open_braces(lines) == 0
}

// How many of these lines are inside braces that opened above them, and that close among them.
pub fn closed_size(lines: [Str]) -> Int {
  var size = 0, depth = 0
  for at, raw in lines {
    line = raw.trim()
    if line.starts_with("}") {
      if depth == 0 { size = at + 1 } else { depth -= 1 }
    }

    depth += Int(line.ends_with(`{`))
  }

  size
}

// The lines that aren't below one like "[Declined] {", which may be an error or a log's label.
pub fn outside(lines: [Str]) -> List<Str> {
  from lines

  var kept = List<Str>(), depth = 0
  for at, raw in lines {
    line = raw.trim()
    if depth == 0 {
      kept.push(raw)
      is_error = values.ends_frameless(line) and starts_property(lines.get(at + 1)?.trim() else "")
      depth = Int(is_error or (is_in_brackets(line) and line.ends_with(`] {`)))
    } else {
      depth += Int(line.ends_with(`{`)) - Int(line.starts_with("}"))
    }
  }

  kept
}
