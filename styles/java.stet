// Reads what Throwable.printStackTrace, Logback and Log4j print.

import ../model { Count, Run, Trace, frames_in, stack_of, stack_of_part }
import ./draft { Draft, max_restored }
import ./headlines { Mark }
import ./scan

const thread_label = "Exception in thread \""
const reference_start = "[CIRCULAR REFERENCE"

// An exception that a later "Caused by" or "Suppressed" line may belong to.
data Open {
  index: Int,
  indent: Int,
  // The exception that this one's "... 12 more" refers to.
  enclosing: Int?,
}

type Reader {
  draft: Draft = Draft {},
  // From the outermost to the one being read.
  open: List<Open> = [],
  is_in_message: Bool = false,
  // The lines since the last frame that aren't part of a message.
  loose: List<Str> = [],
  // Whether the first loose line is a marked error, and so is known to be a headline.
  is_marked: Bool = false,
  // Whether this is still a marked error's message. That error is outermost, so it shares no stack.
  is_in_marked_message: Bool = false,
  // The latest exception with each headline, among the suppressed ones and their causes.
  asides: Map<Text, Int> = Map(),
  // How many frames each enclosing stack has, so that a count that's too large costs no search.
  frame_counts: Map<Int, Int> = Map(),
  restored_room: Int = max_restored,
}

// A frame whose location looks like Java's, so that other runtimes' frames don't tell this style.
pub fn is_telltale(line: Str) -> Bool {
  (_, location) = split_frame(line.trim()) else return false
  location is "Native Method" | "Unknown Source"
    or (not location.has(' ') and (location.has('.') or location.has(':')))
}

pub fn starts_crash(line: Str) -> Bool { scan.starts_with_error(without_labels(line.trim())) }

// Such as "com.acme.Declined: card 7" or "com.acme.Declined". A class may have any name.
pub fn starts_with_class(line: Str) -> Bool {
  name = line.cut(':').0
  name.has('.') and name.split('.').all(is_identifier)
}

fn is_identifier(word: Str) -> Bool {
  word.get(0) is some(first)
    and not first.is_digit()
    and word.bytes.all(b => scan.is_name_byte(b) or b == '$')
}

// Unlike the reader, it leaves out a log's words, such as "at 9:00 worker.start(ok)".
pub fn is_frame(line: Str) -> Bool {
  is_telltale(line) or (split_frame(line.trim()) is some((function, _)) and not function.has(' '))
}

// The JVM prints `Exception in thread "main" ` before an error that nothing caught.
pub fn mark_at(lines: [Str], at: Int) -> Mark? {
  from lines

  line = lines[at].trim()
  error = without_labels(try after_label(line))
  if is_frame(error) { return none }
  if not error.is_empty() { return Mark { style: :java, line_index: at, error } }

  // If the next line has labels too, the mark is there.
  headlines.mark_next(:java, lines, at + 1, next => is_frame(next) or after_label(next) is not none)
}

pub fn parse(lines: [Str], mark: Mark? = none) -> Trace {
  var reader = Reader { is_marked: mark is not none, is_in_marked_message: mark is not none }
  if mark is some(found) { reader.loose.push(found.error) }
  for line_index in headlines.line_after(mark)..lines.size {
    raw = lines[line_index]
    line = without_labels(raw.trim())
    if split_frame(line) is some((function, location)) {
      if line_index > 0 { reader.start_logged(lines[line_index - 1].trim()) }
      reader.draft.add_run(reader.enter_stack().index, Run.of(function, location))
    } else if not reader.is_in_marked_message and shared_count(line) is some(count) {
      reader.restore(count)
    } else if scan.count_between(line, "... suppressed ", " lines") is some(count) {
      // Log4j prints this in place of the frames that it's told to filter out.
      reader.draft.add_run(reader.enter_stack().index, Run.missing(count))
    } else if line.strip_prefix("Caused by: ") is some(headline) {
      reader.start_cause(headline, scan.indent_of(raw))
    } else if line.strip_prefix("Suppressed: ") is some(headline) {
      reader.start_suppressed(headline, scan.indent_of(raw))
    } else if reader.is_below_stack() and mark_at(lines, line_index) is some(later) {
      reader.start_later(later, line_index)
    } else if not line.is_empty() {
      reader.add_text(line)
    }
  }

  reader.start_first()
  (take reader.draft).finish(:java, outermost: 0)
}

// Splits "at app//com.acme.Cart.pay(Cart.java:9) ~[shop.jar:1.0]", and drops the module and jar.
fn split_frame(line: Str) -> (Str, Str)? {
  (name, rest) = (try line.strip_prefix("at ")).cut('(')
  (location, jar) = (try rest).cut_last(')')
  is_frame =
    jar is not none and name.has('.') and not name.ends_with(" ") and not name.contains(": ")
  if is_frame { (without_module(name), location) } else { none }
}

// A lambda's class has a slash of its own, as in "Cart$$Lambda$7/0x0800c01.run".
fn without_module(name: Str) -> Str {
  slash = name.cut_text("$$Lambda").0.find_last('/') else return name
  name[slash + 1..]
}

fn shared_count(line: Str) -> Count? {
  scan.count_between(line, "... ", " more")
    else scan.count_between(line, "... ", " common frames omitted")
}

// What follows the thread's label that a line starts with.
fn after_label(line: Str) -> Str? {
  (thread, rest) = (try line.strip_prefix(thread_label)).cut_text("\" ")
  if rest is none and thread.ends_with("\"") { "" } else { rest?.trim_start() }
}

// The JVM prints a label apart from its trace, so those of threads that die together pile up.
fn without_labels(line: Str) -> Str {
  var rest = line
  while after_label(rest) is some(after) { rest = after }
  rest
}

fn Reader.add_text(edit self, line: Str) {
  from line

  if @is_in_message { @draft.add_detail(@current().index, line) } else { @loose.push(line) }
}

fn Reader.current(self) -> Open { @open.last() else panic("an exception has been started") }

// Makes the loose lines the message of a new trace's outermost exception.
fn Reader.start_outermost(edit self) {
  index = @draft.start(if @is_marked { @loose[..] } else { headlines.from_headline(@loose) })
  @open = [Open { index, indent: 0, enclosing: none }]
  @loose.clear()
  (@is_marked, @is_in_marked_message) = (false, false)
}

fn Reader.is_below_stack(self) -> Bool { not @open.is_empty() and not @is_in_message }

// Ends the trace, since another thread's crash starts here. Its error may be on the next line.
fn Reader.start_later(edit self, mark: Mark, line_index: Int) {
  from mark

  @open.clear()
  @loose.clear()
  (@is_marked, @is_in_marked_message) = (true, true)
  if mark.line_index == line_index { @loose.push(mark.error) }
}

// Starts another trace, if the line directly above a frame names a class below a stack.
fn Reader.start_logged(edit self, above: Str) {
  from above

  if @loose.is_empty() or not @is_below_stack() or not starts_with_class(above) { return }

  @loose = [above]
  @start_outermost()
}

fn Reader.start_first(edit self) {
  if @open.is_empty() { @start_outermost() }
}

// Returns the exception that the next frame belongs to. Stray log lines don't end a stack, but
// one that names an error starts another trace.
fn Reader.enter_stack(edit self) -> Open {
  if @open.is_empty() or @loose.any(scan.mentions_error) { @start_outermost() }
  @loose.clear()
  @is_in_message = false
  @current()
}

// Closes the exceptions that are indented further than this, and returns the one that's left.
fn Reader.close_beyond(edit self, indent: Int) -> Open {
  @start_first()
  while @open.size > 1 and @current().indent > indent { _ = @open.pop() }
  @loose.clear()
  @current()
}

fn Reader.start_cause(edit self, headline: Str, indent: Int) {
  effect = @close_beyond(indent)
  if headline.strip_prefix(reference_start) is some(reference) {
    @draft.entries[effect.index].cause = @find_aside(reference)
    @is_in_message = false
    return
  }

  index = @draft.start([headline])
  @draft.entries[effect.index].cause = index
  @open[@open.size - 1] = Open { index, indent: effect.indent, enclosing: effect.index }
  if @open.size > 1 { @asides[headline] = index }
  @is_in_message = has_message(headline)
}

// Below a class's name alone, a line can't be more of a message.
fn has_message(headline: Str) -> Bool {
  not headline.bytes.all(b => scan.is_name_byte(b) or b is '.' | '$')
}

// Java prints an exception once, and after that only names it in a reference. That's really a
// circle only if it names part of the chain. The bracket closes on the message's last line.
fn Reader.find_aside(self, reference: Str) -> Int? {
  headline = reference.trim_prefix(":").trim()
  @asides.get(headline.trim_suffix("]").trim()) else @asides.get(headline)
}

fn Reader.start_suppressed(edit self, headline: Str, indent: Int) {
  @is_in_marked_message = false
  if headline.starts_with(reference_start) { return }

  owner = @close_beyond(indent - 1)
  index = @draft.start([headline])
  @asides[headline] = index

  // If a logger has stripped the indentation, the next "Caused by" continues the main chain.
  @open.push(Open { index, indent: max(indent, 1), enclosing: owner.index })
  @is_in_message = has_message(headline)
}

fn Reader.restore(edit self, count: Count) {
  current = @enter_stack()
  shared = match current.enclosing {
    some(index) if count <= @frame_count(index) and @has_room(count, index) =>
      last_frames(@draft.entries[index].exception.runs, count)
    else => [Run.missing(count)]
  }

  @restored_room -= shared.size
  @draft.entries[current.index].exception.runs.append(shared)
}

// A run of missing frames takes only one frame's room.
fn Reader.has_room(self, count: Count, enclosing: Int) -> Bool {
  min(count, @draft.entries[enclosing].exception.runs.size) <= @restored_room
}

fn Reader.frame_count(edit self, index: Int) -> Int {
  runs = @draft.entries[index].exception.runs
  @frame_counts.get_or_insert_by(index, () => runs.sum(run => run.times))
}

// The frames that "... 12 more" stands for, which are the last 12 of the enclosing stack. If that
// has too few, part of it was cut from the input, and there's no telling which frames these were.
fn last_frames(runs: [Run], count: Count) -> List<Run> {
  spec depth = frames_in(runs) - count

  claim frames_in(result) == count
  claim if depth >= 0 {
    stack_of(result) == stack_of(runs)[depth..]
  } else {
    result == [Run.missing(count)]
  }

  var start = runs.size, left: Int = count
  while start > 0 and runs[start - 1].times <= left {
    invariant 0 <= start <= runs.size and left >= 0 and frames_in(runs[start..]) + left == count

    start -= 1
    left -= runs[start].times
  }

  if left == 0 { return copy runs[start..] }
  if start == 0 { return [Run.missing(count)] }

  proof stack_of_part(runs, start - 1, runs.size)
  spec part = Run { frame: runs[start - 1].frame, times: left }
  prove stack_of(runs[start - 1..])
    == [part.frame].repeat(runs[start - 1].times) + stack_of(runs[start..])
  [Run { frame: runs[start - 1].frame, times: left }] + runs[start..]
}
