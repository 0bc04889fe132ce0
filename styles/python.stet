// Reads Python's tracebacks, which list a cause before its effect and the innermost call last.

import ../model { Count, Run, Trace }
import ./draft { Draft }
import ./headlines
import ./node
import ./node/properties
import ./scan

const first_member_rule = "+-+---------------- 1 ----------------"

// What the next line of text would be.
type Place = between | stack | message

type Reader {
  draft: Draft = Draft {},
  place: Place = :between,
  // The latest exception at each depth. A group's members are one deeper than the group.
  latest: List<Int> = [],
  depth: Size = 0,
  // The column of the outermost group's box. Each member's box is two columns further in.
  margin: Int = 2,
  // Whether a sentence has just said that the latest exception caused the next one.
  is_linked: Bool = false,
  // The latest "File" line's indent. Source lines have more, and the error's line has less.
  frame_indent: Int = 0,
  // How many times in a row the stack has its latest frame. It's kept as the lines are read, so
  // that a count that would make it too large costs no search.
  streak: Int = 0,
  // The end of the first chain, which is its outermost exception.
  outermost: Int = 0,
  // The lines that come before any traceback.
  loose: List<Str> = [],
}

// No other runtime prints Python's frames, or the header above them, so either tells its style.
pub fn is_telltale(line: Str) -> Bool { is_header(line.trim()) or is_frame(line) }

pub fn is_frame(line: Str) -> Bool { frame_of(line.trim()) is not none }

// A group prints its own frames, and its members', behind the side of a box.
pub fn is_boxed_frame(line: Str) -> Bool { is_frame(line.trim().strip_prefix("|") else "") }

// Of each line, whether it's the header of an outermost traceback or group that isn't chained to
// the exception above. An error's own line isn't one, even if its message starts with a header.
pub fn chain_starts(lines: [Str]) -> List<Bool> {
  var starts = List<Bool>(), is_linked = false, frame_indent: Int? = none
  for raw in lines {
    (line, indent) = (raw.trim(), scan.indent_of(raw))
    is_error = frame_indent is some(above) and ends_stack(line, indent, above)
    starts.push(is_header(line) and not (is_linked or is_error or line.starts_with("|")))

    if not line.is_empty() { is_linked = is_link(line) }
    if is_error or is_linked { frame_indent = none }
    if is_frame(line) { frame_indent = indent }
  }

  starts
}

pub fn parse(lines: [Str]) -> Trace {
  var reader = Reader {}
  for raw in lines {
    if raw.trim() == first_member_rule { reader.start_first_group(scan.indent_of(raw)) }
    if reader.member_depth(raw) is some(depth) {
      reader.start_member(depth)
      continue
    }

    content = reader.strip_margin(raw) else continue
    line = content.trim()
    if is_link(line) {
      reader.link()
    } else if reader.place is :stack
        and ends_stack(line, scan.indent_of(content), reader.frame_indent) {
      reader.set_headline(line)
    } else if is_header(line) {
      reader.start([], :stack)
    } else if frame_of(line) is some(run) and reader.place is not :message {
      reader.add_frame(run, scan.indent_of(content))
    } else if reader.place is :stack
        and repeat_count(line) is some(count)
        and Count.of(reader.streak + count) is some(total) {
      reader.repeat_last(total)
    } else if not line.is_empty() {
      reader.add_text(line)
    }
  }

  reader.start_first()
  for edit entry in reader.draft.entries { entry.exception.runs.reverse() }
  (take reader.draft).finish(:python, reader.outermost)
}

fn is_header(line: Str) -> Bool { line.ends_with("Traceback (most recent call last):") }

fn is_link(line: Str) -> Bool {
  line is "The above exception was the direct cause of the following exception:"
    | "During handling of the above exception, another exception occurred:"
}

// Reads `File "cart.py", line 9, in pay`. The frame of a syntax error has no function.
fn frame_of(line: Str) -> Run? {
  (file, rest) = (try line.strip_prefix("File \"")).cut_text("\", line ")
  (number, function) = (try rest).cut_text(", in ")
  if scan.is_number(number) { Run.of(function else "", "{file}:{number}") } else { none }
}

fn repeat_count(line: Str) -> Count? {
  scan.count_between(line, "[Previous line repeated ", " more times]")
    else scan.count_between(line, "[Previous line repeated ", " more time]")
}

// An exception's class can have any name, as in "shop.DoesNotExist: …" or "f.<locals>.Stop".
fn is_error_line(line: Str) -> Bool {
  name = line.cut_text(": ").0.trim_suffix(":")
  not name.is_empty() and name.bytes.all(b => scan.is_name_byte(b) or b is '.' | '<' | '>')
}

// A group draws its members in boxes. This reads the rule that opens one, which is
// "+-+---- 1 ----" for the first member and "+---- 2 ----" after that.
fn Reader.member_depth(self, raw: Str) -> Size? {
  line = raw.trim()
  is_first = line.starts_with("+-+---")
  if not is_first and not (line.starts_with("+---") and line.has(' ')) { return none }

  depth = (scan.indent_of(raw) - @margin) / 2 + Int(is_first)
  if 1 <= depth <= @latest.size { depth } else { none }
}

fn Reader.start_member(edit self, depth: Size) {
  @latest.truncate(depth)
  (@depth, @place, @is_linked) = (depth, :between, false)
}

// Removes the side of a group's box, and notes the line's depth. Returns none for a box's bottom.
fn Reader.strip_margin(edit self, raw: Str) -> Str? {
  from raw

  line = raw.trim()
  indent = scan.indent_of(raw)
  if line.starts_with("+ Exception Group Traceback") { (@margin, @depth) = (indent, 0) }
  if @depth > 0 and line.starts_with("+---") {
    @place = :between
    return none
  }

  // The margin of a group with no traceback isn't known until its first member.
  if @latest.is_empty() { return raw }

  // Outside a group, a source line may start with a bar too.
  is_boxed = line.starts_with("|") and (indent == @margin or (@depth > 0 and indent > @margin))
  if is_boxed {
    @depth = min((indent - @margin) / 2, @depth)
    return line[1..].trim_prefix(" ")
  }

  if is_link(line) or is_header(line) { @depth = 0 }
  raw
}

fn Reader.current(self) -> Int { @draft.entries.size - 1 }

// The first exception has no traceback if it was never raised, as in `raise A from B("why")`.
fn Reader.start_first(edit self) {
  if @latest.is_empty() { @start(copy headlines.from_headline(@loose), :message) }
}

// If that exception is a group, its message is the boxed lines just above its first member.
fn Reader.start_first_group(edit self, margin: Int) {
  if not @latest.is_empty() { return }

  top = @loose.find_last_where(line => not line.starts_with("|")).map(at => at + 1) else 0
  @start(@loose[top..].map(line => line[1..].trim()).filter(line => not line.is_empty()), :message)
  @margin = margin
}

fn Reader.link(edit self) {
  @start_first()
  (@place, @is_linked) = (:between, true)
}

fn Reader.start(edit self, message: [Str], place: Place) {
  index = @draft.start(message)
  cause = if @is_linked { @latest.get(@depth) } else { none }
  @draft.entries[index].cause = cause
  if cause == @outermost { @outermost = index }

  // A group with no cause of its own is explained by its first member.
  if @depth > 0 {
    edit group = @draft.entries[@latest[@depth - 1]]
    if group.cause is none or group.cause == cause { group.cause = index }
  }

  @latest.truncate(@depth)
  @latest.push(index)
  (@place, @is_linked, @streak) = (place, false, 0)
}

fn Reader.add_frame(edit self, take run: Run, indent: Int) {
  if @place is :between { @start([], :stack) }
  is_same = @draft.entries[@current()].exception.runs.last()?.frame == run.frame
  @streak = if is_same { @streak + 1 } else { 1 }
  @draft.add_run(@current(), run)
  @frame_indent = indent
}

// Python prints a frame three times before it counts the rest, and those all become one run.
fn Reader.repeat_last(edit self, total: Count) {
  edit runs = @draft.entries[@current()].exception.runs
  frame = runs.pop()?.frame
  while runs.last() is some(earlier) and earlier.frame == frame { _ = runs.pop() }
  runs.push(Run { frame, times: total })
  @streak = total
}

fn Reader.add_text(edit self, line: Str) {
  from line

  match @place {
    :message => @draft.add_detail(@current(), line)
    :between if @latest.is_empty() => @loose.push(line)
    :between => if @is_linked or @depth == @latest.size { @start([line], :message) }
    // It's source code or a stray log line, unless a Node error quoted this stack with no error.
    :stack => if properties.leads_to_property(line) and node.is_frame(line) { @place = :between }
  }
}

fn Reader.set_headline(edit self, line: Str) {
  @draft.entries[@current()].exception.headline = line
  @place = :message
}

fn ends_stack(line: Str, indent: Int, frame_indent: Int) -> Bool {
  // A logger may have stripped the indentation, and then only the name can tell.
  if frame_indent == 0 {
    scan.starts_with_error(line)
  } else {
    indent < frame_indent and is_error_line(line)
  }
}
