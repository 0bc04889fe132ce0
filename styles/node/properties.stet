// Tells an error's properties from its own words, in what Node prints. Properties often hold
// requests and their secrets, so where the two could be confused, text counts as a property.

import ../scan

// The keys of the two properties that continue a chain.
pub const cause_key = "[cause]: "
pub const members_key = "[errors]: ["

// Whether a line ends as the one above each property does. The brace is alone below a message that
// ends with a line break.
pub fn leads_to_property(line: Str) -> Bool {
  line.ends_with(` {`) or line == `{` or line.ends_with(",")
}

pub fn without_lead(line: Str) -> Str { line.trim_suffix(",").trim_suffix(`{`).trim_end() }

// Such as "id: 7", "'x-key': 7", "[cause]: 7" or a list's "Map(1) {", but not JSON's `"id": 7`.
pub fn starts_property(text: Str) -> Bool {
  rest = text[text.bytes.find_where(b => not scan.is_name_byte(b)) else text.size..]
  match text.get(0) {
    some('\'' | '[' | '{') => true
    some('A'..='Z') => [": ", "(", ` {`, " ["].any(next => rest.starts_with(next))
    else => rest.size < text.size and rest.starts_with(": ")
  }
}

// Whether the line above this one ends as if a property, an item or more of a string came next.
pub fn is_below_lead(lines: [Str], at: Int) -> Bool {
  lines.get(at - 1)?.trim().bytes.last() is some('{' | '[' | ',' | '+')
}

// The lines, with blanks from each that looks like a property down to the next closing brace.
pub fn blanked(lines: [Str]) -> List<Str> {
  from lines

  end = lines.find_last_where(raw => raw.trim().starts_with("}")) else 0
  var kept = copy lines, is_inside = false
  for at in 0..end {
    line = lines[at].trim()
    is_inside = (is_inside and not line.starts_with("}"))
      or (is_below_lead(lines, at) and starts_property(line))
    if is_inside { kept[at] = "" }
  }

  kept
}

// Whether these lines end inside the properties of something in brackets.
pub fn are_open(lines: [Str]) -> Bool {
  opener = lines.find_where(raw => raw.trim().ends_with(`] {`)) else return false
  open_braces(lines[opener..]) > 0
}

// How many more braces these lines open than they close.
pub fn open_braces(lines: [Str]) -> Int {
  lines.count(raw => raw.trim().ends_with(`{`)) - lines.count(raw => raw.trim().starts_with("}"))
}

// Whether the last of these lines closes all the braces that they open.
pub fn are_closed(lines: [Str]) -> Bool {
  lines.last()?.starts_with("}") == true and open_braces(lines) == 0
}

// How many of these lines are inside braces that opened above them, and that close among them.
pub fn closed_size(lines: [Str]) -> Int {
  var size = 0, depth = 0
  for at, raw in lines {
    line = raw.trim()
    if line.starts_with("}") {
      if depth == 0 { size = at + 1 } else { depth -= 1 }
    }

    depth += Int(line.ends_with(`{`))
  }

  size
}
