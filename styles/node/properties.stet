// Tells an error's properties from its own words, in what Node prints. Properties often hold
// requests and their secrets, so where the two could be confused, text counts as a property.
//
// Read this file first. It says how properties begin, and counts their braces to find their end.
// The others that deal with them go by where they are:
// - builder.stet: below the error that's being read, and nested.stet for an error among them
// - frameless.stet: after an error in brackets
// - inline_properties.stet: on their owner's own line
// - quotes.stet: in a message, whichever runtime's it is
// - tails.stet: at the top of an input that has lost their owner
// - logs/node_errors.stet: below a start that a Node error quotes in a collected log

import ../scan

// The keys of the two properties that continue a chain.
pub const cause_key = "[cause]: "
pub const members_key = "[errors]: ["

// An error with no frames is in brackets, so its properties open after the closing one. They're on
// the lines below, or on the same line if they're short.
pub const bracket_lead = `] {`
pub const inline_lead = "{bracket_lead} "

// Go adds a tab to each line, so a quote's outermost error has at least this indent.
pub const panic_margin = 1

// Whether a line ends with a lead, as the one above each property does. The brace is alone below a
// message that ends with a line break.
pub fn leads_to_property(line: Str) -> Bool {
  line.ends_with(` {`) or line == `{` or line.ends_with(",")
}

pub fn has_bracket_lead(line: Str) -> Bool { line.ends_with(bracket_lead) }

pub fn without_lead(line: Str) -> Str { line.trim_suffix(",").trim_suffix(`{`).trim_end() }

// Such as "id: 7", "'x-key': 7", "[cause]: 7" or a list's "Map(1) {", but not JSON's `"id": 7`.
pub fn starts_property(text: Str) -> Bool {
  rest = text[text.bytes.find_where(b => not scan.is_name_byte(b)) else text.size..]
  match text.get(0) {
    some('\'' | '[' | '{') => true
    some('A'..='Z') => [": ", "(", ` {`, " ["].any(next => rest.starts_with(next))
    else => rest.size < text.size and rest.starts_with(": ")
  }
}

// Whether the line above this one ends as if a property, an item or more of a string came next.
pub fn is_below_lead(lines: [Str], at: Int) -> Bool {
  lines.get(at - 1)?.trim().bytes.last() is some('{' | '[' | ',' | '+')
}

// The lines, with blanks from each that looks like a property down to the next closing brace. This
// is for guessing a headline, where no owner is known, so there's no brace to count from.
pub fn blanked(lines: [Str]) -> List<Str> {
  from lines

  end = lines.find_last_where(raw => closes_brace(raw.trim())) else 0
  var kept = copy lines, is_inside = false
  for at in 0..end {
    line = lines[at].trim()
    is_inside =
      (is_inside and not closes_brace(line)) or (is_below_lead(lines, at) and starts_property(line))
    if is_inside { kept[at] = "" }
  }

  kept
}

// Counts the braces down some lines. Node closes a brace at the start of a line and opens one at
// the end, so any others are part of a value.
pub data Braces {
  // How many opened among these lines and haven't closed.
  open: Int = 0,
  // How many closed among these lines that opened above them.
  closed_outer: Int = 0,
}

pub fn Braces.count(edit self, closes: Bool, opens: Bool) {
  if closes and @open == 0 { @closed_outer += 1 } else { @open -= Int(closes) }
  @open += Int(opens)
}

fn Braces.count_line(edit self, line: Str) { @count(closes_brace(line), opens_brace(line)) }

// How much deeper than at their top the lines now are. It's below 0 once they've left outer braces.
fn Braces.depth(self) -> Int { @open - @closed_outer }

pub fn opens_brace(line: Str) -> Bool { line.ends_with(`{`) }

pub fn closes_brace(line: Str) -> Bool { line.starts_with("}") }

// How many more braces these lines open than they close.
pub fn depth_below(lines: [Str]) -> Int {
  var braces = Braces {}
  for raw in lines { braces.count_line(raw.trim()) }
  braces.depth()
}

// Whether these lines end inside the properties of something in brackets.
pub fn are_open(lines: [Str]) -> Bool {
  opener = lines.find_where(raw => has_bracket_lead(raw.trim())) else return false
  depth_below(lines[opener..]) > 0
}

// Whether the last of these lines closes all the braces that they open.
pub fn are_closed(lines: [Str]) -> Bool {
  closes_brace(lines.last() else "") and depth_below(lines) == 0
}

// Each function below says how many of its lines, from the first, are properties whose brace opened
// above them. They differ in what else is known. Here just one brace is open, and they end with it.
pub fn size(lines: [Str]) -> Int {
  var braces = Braces {}
  for at, raw in lines {
    braces.count_line(raw.trim())
    if braces.depth() < 0 { return at + 1 }
  }

  lines.size
}

// In a message, the error may be inside another's properties, so a comma or another closing line
// means that they go on. The lines have lost their indentation.
pub fn size_in_message(lines: [Str]) -> Int {
  var braces = Braces {}
  for at, line in lines {
    braces.count_line(line)
    goes_on = line.ends_with(",") or lines.get(at + 1)?.get(0) is some('}' | ']')
    if braces.depth() < 0 and closes_brace(line) and not goes_on { return at + 1 }
  }

  lines.size
}

// A Go panic's message keeps its indentation, so a line that's deeper than the error's `indent` is
// inside, whatever it has. A quote that was cut short ends with the message, or at the next panic.
pub fn size_in_panic(lines: [Str], indent: Int) -> Int {
  var braces = Braces {}
  for at, raw in lines {
    if scan.indent_of(raw) > indent { continue }
    if scan.indent_of(raw) < panic_margin or raw.trim_start().starts_with("panic: ") { return at }

    braces.count_line(raw.trim())
    if braces.depth() < 0 { return at + 1 }
  }

  lines.size
}

// Here any number of braces may be open, or none, so they end at the last line that closes one.
pub fn size_at_any_depth(lines: [Str]) -> Int {
  var end = 0, braces = Braces {}
  for at, raw in lines {
    line = raw.trim()
    if braces.open == 0 and closes_brace(line) { end = at + 1 }
    braces.count_line(line)
  }

  end
}
