// The Node errors that have been read, and which of them a line is inside. Node prints one error
// within another's properties, so that goes by indentation, or by brackets if that was stripped.

import ../../model { Count, Run, Trace }
import ../draft { Draft }
import ../node { property_indent }
import ../scan
import ./guesses { Place }
import ./restore

// An error whose properties may still follow.
pub data Open { index: Int, indent: Int }

pub type Tree {
  draft: Draft = Draft {},
  // From the outermost to the one being read.
  open: List<Open> = [],
  // How far Node would indent the next property, going by the brackets that are open.
  pub readonly next_indent: Int = 0,
  // How many errors are above the latest closing line of a crash. Nothing can be added to those.
  finished: Int = 0,
  collapsed_room: Int = restore.max_collapsed,
}

pub fn Tree.new() -> Tree { Tree {} }

pub fn Tree.is_empty(self) -> Bool { @open.is_empty() }

pub fn Tree.outermost(self) -> Open? { @open.first() }

pub fn Tree.current(self) -> Open { @open.last() else panic("an error has been started") }

pub fn Tree.is_finished(self, error: Open) -> Bool { error.index < @finished }

pub fn Tree.has_cause(self, error: Open) -> Bool { @draft.entries[error.index].cause is not none }

// A line's indent, or the one that Node gave it if a logger has stripped that.
pub fn Tree.indent_of(self, raw: Str) -> Int {
  indent = scan.indent_of(raw)
  if indent == 0 and @open.first()?.indent == 0 { @next_indent } else { indent }
}

// Where a later error with this indent would stand.
pub fn Tree.place_of(self, indent: Int, is_flat: Bool) -> Place {
  is_level = indent == @open[0].indent
  if is_level and @finished > 0 { return :below_crash }
  if is_flat { return :flat }
  if not is_level { return :in_property }
  if indent > 0 { :indented } else { :in_log }
}

// Closes the errors that a line with this indent can't be inside, and returns the one that's left.
pub fn Tree.owner_at(edit self, indent: Int) -> Open {
  // A cause that isn't a property, as in "Caused by: ", belongs to the latest error.
  while indent > 0 and @open.size > 1 and @current().indent >= indent { _ = @open.pop() }
  @current()
}

// Moves on from a line that ends the value with this indent, or opens its brackets.
pub fn Tree.move_below(edit self, line: Str, indent: Int) {
  @next_indent = indent + if is_opener(line) { property_indent } else { 0 }
}

// Moves on from the last line of the current error's message or stack.
pub fn Tree.move_below_error(edit self, line: Str) { @move_below(line, @current().indent) }

// Moves on from a line that's part of no error, such as a property.
pub fn Tree.move_below_loose(edit self, raw: Str) {
  line = raw.trim()
  if line.get(0) is some('}' | ']') { @next_indent = max(@next_indent - property_indent, 0) }

  // What's inside these brackets doesn't belong to an earlier error at their level.
  if is_opener(line) and not @is_empty() { _ = @owner_at(@indent_of(raw)) }
  @move_below(line, @next_indent)
}

fn is_opener(line: Str) -> Bool { line.bytes.last() is some('{' | '[') }

// Adds an error, which becomes the current one.
pub fn Tree.push(edit self, headline: Str, indent: Int) {
  @open.push(Open { index: @draft.start([headline]), indent })
}

pub fn Tree.make_current_cause_of(edit self, owner: Open) {
  @draft.entries[owner.index].cause = @current().index
}

pub fn Tree.add_detail(edit self, error: Open, line: Str) { @draft.add_detail(error.index, line) }

pub fn Tree.add_run(edit self, take run: Run) { @draft.add_run(@current().index, run) }

pub fn Tree.add_collapsed(edit self, count: Count, period: Count) {
  index = @current().index
  edit runs = @draft.entries[index].exception.runs
  restore.add_collapsed(edit runs, count, period, edit @collapsed_room)
}

// The next error will be the outermost of another trace.
pub fn Tree.close_all(edit self) { @open.clear() }

// Finishes every error so far, at a closing line with this indent.
pub fn Tree.finish_crash(edit self, indent: Int) {
  @open = [Open { index: @open[0].index, indent }]
  (@finished, @next_indent) = (@draft.entries.size, indent)
}

pub fn Tree.into_trace(take self) -> Trace {
  var restored = take @draft
  restore.fill_shared(edit restored)
  restored.finish(:node, outermost: 0)
}
