// Finds where an error begins that's the value of a property, such as "old: Error: stale".

import ../scan

// Finds the first line of an error inside another's properties, among the lines above its frames.
// The lines before it are other properties, each of which Node ends with a comma.
pub fn find_error(lines: [Str], indent: Int, is_flat: Bool) -> Int {
  opener = lines[..lines.size - 1].find_last_where(raw => if is_flat {
    is_at_bracket(raw.trim())
  } else {
    scan.indent_of(raw) < indent
  })

  first = opener.map(at => at + 1) else 0
  is_in_list = opener is some(at) and lines[at].trim().ends_with("[")

  // A line of the message may end with a comma too, so a line that's surely an error's comes first.
  var latest = first
  for at in first..lines.size {
    is_start =
      at == first or (scan.indent_of(lines[at]) == indent and lines[at - 1].trim().ends_with(","))
    if not is_start { continue }
    if is_surely_error(lines[at].trim(), is_in_list) { return at }
    latest = at
  }

  latest
}

// With no indentation to go by, a list or an object that's already closed mustn't seem open.
fn is_at_bracket(line: Str) -> Bool {
  line == "}" or [`{`, "[", "},", "],"].any(end => line.ends_with(end))
}

// Such as "old: Error: stale", but not "lastError: 'stale'". In a list, nothing has a key, so
// "Declined: late" is one too.
fn is_surely_error(line: Str, is_in_list: Bool) -> Bool {
  (key, some(value)) = line.cut_text(": ") else return false
  if is_in_list {
    return key.get(0) is some('A'..='Z') and not key.has('{') and not key.has('(')
  }

  key.bytes.all(scan.is_name_byte)
    and scan.starts_with_error(value)
    and not value.cut(':').0.has('{')
}

// A Map's key is data, unlike a property's name. This drops it from "'id' => Error: late".
pub fn without_map_key(line: Str) -> Str {
  (key, some(value)) = line.cut_text(" => ") else return line

  // In "old: Error: f => g", the arrow is the message's own.
  is_message =
    key.contains(": ") and not key.cut_text(": ").0.bytes.any(b => b == '{' or scan.is_quote(b))
  if is_message { line } else { value }
}
