// Makes errors of Node's lines. A cause is a property that's nested in its effect, so each line is
// part of a message, opens a cause, or stays loose until a frame shows what it was.
//
// An `add_` method takes in a line, a `push_` method puts an error in the tree, and a `settle_`
// method decides what the loose lines were.

import ../../model { Count, Run, Trace }
import ../headlines
import ../node { caused_by, frame_indent, property_indent, without_ref }
import ../scan
import ./frameless
import ./guesses
import ./inline_properties
import ./properties { has_bracket_lead }
import ./tree { Tree }
import ./values { is_error, kind_of }

// What's known of the error whose message is being read, which decides what can end that message.
type Message =
  // It's a cause in brackets. Another error's properties may follow, so any bracket could end it.
  | in_brackets
  // It's a marked error that isn't in brackets, so no line of the message closes any.
  | not_in_brackets
  // It may have begun with a bracket, so one that opens properties ends it.
  | unsure

pub type Builder {
  tree: Tree = Tree.new(),
  // This is none once the latest error's message has ended.
  message: Message? = none,
  // The lines since the last frame that aren't part of a message, with their indentation.
  loose: List<Str> = [],
  // Whether the latest error can have no more frames.
  is_stack_closed: Bool = false,
  // Whether the latest line opened a list of members, of which the first would continue the chain.
  awaits_member: Bool = false,
}

pub fn Builder.new() -> Builder { Builder {} }

pub fn Builder.is_in_message(self) -> Bool { @message is not none }

pub fn Builder.outermost_indent(self) -> Int { @tree.outermost()?.indent else 0 }

// Whether a line is outside the errors that have been read, and their properties.
pub fn Builder.is_below_trace(self, raw: Str) -> Bool {
  @tree.outermost() is some(outermost)
    and @message is none
    and @tree.indent_of(raw) <= outermost.indent
}

// Begins a trace at a line that's known to be its outermost error's first.
pub fn Builder.begin_trace(edit self, raw: Str) {
  @push_outermost(without_ref(raw.trim()), scan.indent_of(raw))
}

// Returns false if there's no crash to finish, because it was cut from the input.
pub fn Builder.finish_crash(edit self, indent: Int) -> Bool {
  has_crash = not @tree.is_empty() or guesses.has_error(@loose)
  if has_crash {
    @settle_without_frames()
    @tree.finish_crash(indent)
    (@message, @awaits_member) = (none, false)
  }

  @loose.clear()
  has_crash
}

pub fn Builder.into_trace(take self) -> Trace {
  @settle_without_frames()
  (take @tree).into_trace()
}

pub fn Builder.add_run(edit self, take run: Run, indent: Int) {
  error_indent = max(indent - frame_indent, 0)
  is_flat = indent == 0
  if @tree.is_empty() {
    @settle_first(guesses.first_above_frame(@loose, error_indent, is_flat), error_indent)
  }

  if not @loose.is_empty() { @settle_loose(error_indent, is_flat) }
  if @tree.is_finished(@tree.current()) { @push_error(headlines.unknown_error, error_indent) }

  @message = none
  @tree.add_run(run)
}

// A stack's last frame may end with a brace or a comma.
pub fn Builder.end_frame(edit self, line: Str) {
  @is_stack_closed = line.ends_with(` {`) or line.ends_with(",")
  @tree.move_below_error(line)
}

pub fn Builder.add_collapsed(edit self, count: Count, period: Count) {
  @tree.add_collapsed(count, period)
}

// Adds a line that isn't part of a stack. `next` is the one below it.
pub fn Builder.add_line(edit self, raw: Str, next: Str) {
  from raw

  line = raw.trim()
  is_member = replace(edit @awaits_member, false)
  if is_member and kind_of(without_ref(line), next) is not :not_an_error {
    @add_cause(line, raw, next, is_member)
  } else if @cause_value(line, next) is some(value) {
    @add_cause(value, raw, next)
  } else if line.starts_with(properties.members_key) and @message is none {
    @add_members(raw)
  } else if has_bracket_lead(line)
      and @is_below_trace(raw)
      and frameless.is_possible(without_ref(line)) {
    @begin_trace(raw)
  } else if not line.is_empty() and not node.starts_like_closing(line) {
    @add_text(raw)
  }
}

// Reads the last line of an added cause, which leads to properties.
pub fn Builder.end_added_cause(edit self, raw: Str) {
  from raw

  last = properties.without_lead(raw.trim_end())
  if @tree.is_empty() and @cause_value(last.trim(), next: "") is none {
    @add_text(raw)  // Its wrapper has no frames, and will be known by that brace.
    return
  }

  @add_line(last, next: "")
  @message = none
  @tree.move_below_error(raw.trim_end())
}

// Properties stay loose, and are never shown, because they often hold requests and their secrets.
fn Builder.add_text(edit self, raw: Str) {
  from raw

  if @message is none {
    @tree.move_below_loose(raw)
    @loose.push(raw)
    return
  }

  line = raw.trim()
  if @message is some(:in_brackets) and frameless.before_bracket(line) is some(last) {
    if not last.is_blank() { @tree.add_detail(@tree.current(), last) }
  } else {
    @tree.add_detail(@tree.current(), line)
    if not @opens_properties(raw) { return }
  }

  @message = none
  @tree.move_below_error(line)
}

// Whether a line of the message is its last. The frames may all be of a shape that isn't known.
fn Builder.opens_properties(self, raw: Str) -> Bool {
  line = raw.trim()
  if line.starts_with("at ") and line.ends_with(` {`) {
    return scan.indent_of(raw) == @tree.current().indent + frame_indent
  }

  has_bracket_lead(line) and @message is not some(:not_in_brackets)
}

// Above a stack, the plainer keys could be a message's own words, so they need a plainer error.
fn Builder.cause_value(self, line: Str, next: Str) -> Str? {
  from line

  if line.strip_prefix(properties.cause_key) is some(value) { return value }

  value = try (line.strip_prefix("cause: ") else line.strip_prefix(caused_by))
  is_cause = if @is_in_message() or @tree.is_empty() {
    is_error(value)
  } else {
    kind_of(without_ref(value), next) is not :not_an_error
  }

  if is_cause { value } else { none }
}

fn Builder.add_cause(edit self, value: Str, raw: Str, next: Str, is_member: Bool = false) {
  @settle_without_frames()
  indent = @tree.indent_of(raw)
  @tree.move_below(value, indent)
  inline = @push_cause(value, indent, next, is_member)
  @add_inline_causes(inline, indent)
}

fn Builder.add_members(edit self, raw: Str) {
  from raw

  @settle_without_frames()
  @message = none
  (line, indent) = (raw.trim(), @tree.indent_of(raw))
  if line == properties.members_key {
    @awaits_member = @follows_member(indent)
    @add_text(raw)
  } else {
    @add_inline_causes(line, indent - property_indent)
  }
}

// An AggregateError with no cause of its own is explained by its first member.
fn Builder.follows_member(edit self, key_indent: Int) -> Bool {
  owner = @tree.owner_at(key_indent)
  key_indent <= owner.indent + property_indent and not @tree.has_cause(owner)
}

fn Builder.add_inline_causes(edit self, inline: Str, indent: Int) {
  for cause in inline_properties.causes(inline) {
    _ = @tree.owner_at(indent + cause.ended_depth * property_indent)
    key_indent = indent + cause.depth * property_indent
    if not cause.is_member {
      _ = @push_cause(cause.value, key_indent)
    } else if @follows_member(key_indent) and kind_of(without_ref(cause.value)) is :frameless {
      _ = @push_cause(cause.value, key_indent + property_indent, is_member: true)
    }

    @message = none
  }
}

// Adds an error, whose message may go on below this line.
fn Builder.push_error(edit self, first_line: Str, indent: Int) {
  line = first_line.trim_suffix(",")
  @is_stack_closed = false
  if frameless.is_certain(line) {
    @tree.push(inline_properties.cut(line).0[1..].trim_suffix(` {`).trim_suffix("]"), indent)
    @message = none
  } else {
    @tree.push(first_line, indent)
    @message = :unsure
  }
}

fn Builder.push_outermost(edit self, line: Str, indent: Int) {
  @tree.close_all()
  @loose.clear()
  @tree.move_below(line, indent)
  (first_part, inline) = inline_properties.cut(line)
  error = frameless.text_of(first_part) else {
    @push_error(line, indent)
    if not line.starts_with("[") { @message = :not_in_brackets }
    return
  }

  @push_error(error, indent)
  @message = none
  @add_inline_causes(inline, indent)
}

// Returns the properties that are on the cause's own line.
fn Builder.push_cause(
  edit self,
  printed: Str,
  indent: Int,
  next: Str = "",
  is_member: Bool = false,
) -> Str {
  from printed

  @loose.clear()
  @message = none
  owner = @tree.owner_at(indent)
  is_direct =
    not @tree.is_finished(owner) and (is_member or indent <= owner.indent + property_indent)
  value = without_ref(printed)
  kind = kind_of(value, next)

  // An error with frames has its properties below them, so its line is all message.
  (first_part, inline) = if kind is :with_frames {
    (value, "")
  } else {
    inline_properties.cut(value)
  }

  if kind is :not_an_error {
    if is_direct { @tree.add_detail(owner, properties.cause_key + first_part) }
    return inline
  }

  if kind is :frameless {
    whole = frameless.before_bracket(first_part[1..])
    @push_error(whole else first_part[1..], indent)
    @message = if whole is none { :in_brackets } else { none }
    @is_stack_closed = true
  } else {
    @push_error(value, indent)
  }

  if is_direct { @tree.make_current_cause_of(owner) }
  inline
}

// Adds an error whose message was guessed among the loose lines.
fn Builder.push_guessed(edit self, message: [Str], indent: Int) {
  from message

  @push_error(message.first() else headlines.unknown_error, indent)
  for line in message[min(1, message.size)..] { @add_text(line) }
  @loose.clear()
}

// Finds the input's first error, if no mark or frame has done so.
fn Builder.settle_without_frames(edit self) {
  if @tree.is_empty() { @settle_first(guesses.first_without_frames(@loose), 0) }
}

fn Builder.settle_first(edit self, guess: guesses.First, indent: Int) {
  from guess

  match guess {
    :among(lines) => @push_guessed(headlines.from_headline(lines), indent)
    :in_brackets(at) => {
      // Its properties become loose lines again.
      lines = replace(edit @loose, [])
      @push_outermost(frameless.without_label(lines[at]), scan.indent_of(lines[at]))
      for raw in lines[at + 1..] { @add_text(raw) }
    }
  }
}

// Frames that follow loose lines belong to an error in some other property, or to another trace,
// unless those were just stray log lines.
fn Builder.settle_loose(edit self, indent: Int, is_flat: Bool) {
  error_indent = if is_flat { @tree.next_indent } else { indent }
  place = @tree.place_of(error_indent, is_flat)
  may_go_on =
    error_indent == @tree.current().indent and not @is_stack_closed and place is not :below_crash
  if may_go_on and guesses.find_named(@loose, indent) is none {
    @loose.clear()
    return
  }

  _ = @tree.owner_at(error_indent)
  @push_guessed(guesses.later_error(@loose, place, indent, is_flat), error_indent)
}
