// Reads what Node prints for an error. This decides what each line is, by the lines around it, and
// builder.stet decides which error it belongs to.

import ../../model { Run, Trace }
import ../headlines { Mark }
import ../node
import ../scan
import ./builder { Builder }

type Reader {
  builder: Builder = Builder.new(),
  // Whether the latest line was a frame or an abbreviation of some.
  is_in_stack: Bool = false,
  // The last line of the latest cause that was added to a stack, if properties follow it.
  added_end: Int? = none,
  // Whether a line since the last finished crash has had carets, as a child's crash does.
  quotes_mark: Bool = false,
}

pub fn parse(lines: [Str], mark: Mark? = none) -> Trace {
  var reader = Reader {}, at = headlines.line_after(mark)
  if mark is some(found) { reader.builder.begin_trace(lines[found.line_index]) }
  while at < lines.size { at = reader.read_line(lines, at) }
  (take reader.builder).into_trace()
}

// Returns the index of the next line to read.
fn Reader.read_line(edit self, lines: [Str], at: Int) -> Int {
  from lines

  raw = lines[at]
  indent = scan.indent_of(raw)
  line = raw[indent..].trim()
  if line.starts_with(node.caused_by) { @added_end = node.find_added_end(lines, at) }

  @is_in_stack = @read_stack_line(line, indent)
  if @is_in_stack { return at + 1 }

  if @builder.is_below_trace(raw) and node.mark_at(lines, at) is some(mark) {
    @builder.begin_trace(lines[mark.line_index])
    return headlines.line_after(mark)
  }

  if node.is_closing(line) and not @is_quoted(indent, lines[at + 1..]) {
    if @builder.finish_crash(indent) { @quotes_mark = false }
  } else if @added_end == at {
    @builder.end_added_cause(raw)
  } else {
    @quotes_mark = @quotes_mark or line.starts_with("^")
    @builder.add_line(raw, next: lines.get(at + 1) else "")
  }

  at + 1
}

// Returns false if the line is neither a frame nor an abbreviation.
fn Reader.read_stack_line(edit self, line: Str, indent: Int) -> Bool {
  if node.split_frame(line) is some((function, location))
      and (@is_in_stack or node.is_place(location)) {
    @builder.add_run(Run.of(function, location), indent)
    @builder.end_frame(line)
  } else if node.shared_count(line) is some(count) {
    @builder.add_run(Run.missing(count), indent)
  } else if @is_in_stack and node.collapsed(line) is some((count, period)) {
    @builder.add_collapsed(count, period)
  } else {
    return false
  }

  true
}

// Whether a closing line is a child's, in the message of an error that goes on below it.
fn Reader.is_quoted(self, indent: Int, below: [Str]) -> Bool {
  indent > @builder.outermost_indent()
    or node.is_frame(below.first_where(line => not line.is_blank()) else "")
    or ((@quotes_mark or @builder.is_in_message()) and node.closes_again(below))
}
