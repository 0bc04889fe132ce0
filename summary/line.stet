// The lines that a summary can have, and how much of the trace each one stands for.

import ../model { Frame, OneLine }
import ./reading { adds_line, is_heading, line_for, note_for }

pub data Repeat {
  // How many frames are folded. The last turn may be incomplete.
  frames: Int,
  // How many frames one turn of the cycle has. That turn comes just before the fold.
  period: Int,
}

pub type Line =
  // The headlines of the deepest cause, of a later one in the chain, and of any other stack.
  | deepest(OneLine)
  | cause(OneLine)
  | other(OneLine)
  | detail(OneLine)
  | frame(Frozen<Frame>)
  | repeat(Repeat)
  // Frames that are also at the bottom of this exception's cause.
  | shared(Int)
  | missing(Int)

pub fn Line.frames(self) -> Int {
  match self {
    :deepest(_) | :cause(_) | :other(_) | :detail(_) => 0
    :frame(_) => 1
    :repeat(repeat) => repeat.frames
    :shared(count) | :missing(count) => count
  }
}

// How much of the trace some lines stand for.
pub data Tally { frames: Int = 0, details: Int = 0, causes: Int = 0, others: Int = 0 }

pub fn Line.tally(self) -> Tally {
  Tally {
    frames: @frames(),
    details: Int(self is :detail(_)),
    causes: Int(self is :deepest(_) | :cause(_)),
    others: Int(self is :other(_)),
  }
}

pub fn Tally.plus(self, more: Tally) -> Tally {
  Tally {
    frames: @frames + more.frames,
    details: @details + more.details,
    causes: @causes + more.causes,
    others: @others + more.others,
  }
}

pub fn Tally.minus(self, less: Tally) -> Tally {
  Tally {
    frames: @frames - less.frames,
    details: @details - less.details,
    causes: @causes - less.causes,
    others: @others - less.others,
  }
}

// The line that takes the place of omitted ones, or nothing if none were omitted.
pub fn Tally.note(self) -> Text {
  claim result == note_for(@frames, @details, @causes, @others)

  var note = ""
  add_count(edit note, @frames, "frame")
  add_count(edit note, @details, "message line")
  add_count(edit note, @causes, "cause")
  add_count(edit note, @others, "other stack")
  note
}

fn add_count(edit note: Text, count: Int, noun: Str) {
  if count == 0 { return }
  note.add(if note.is_empty() { "\n ... " } else { ", " })
  note.add(counted(count, noun))
}

// Every line but the first brings its own line break, so that sizes simply add up.
pub fn Line.text(self) -> Text {
  claim @reads_as(result)

  match self {
    :deepest(headline) => headline
    :cause(headline) => "\nLed to: {headline}"
    :other(headline) => "\nAlso: {headline}"
    :detail(text) => "\n | {text}"
    :frame(frame) => "\n at {frame_text(frame.value)}"
    :repeat(repeat) => "\n ... {counted(repeat.frames, "frame")} repeating the last {repeat.period}"
    :shared(count) => "\n ... {counted(count, "frame")} shared with its cause"
    :missing(count) => "\n ... {counted(count, "frame")} not in the input"
  }
}

// What a person makes of a line's text.
pub spec fn Line.reads_as(self, text: [u8]) -> Bool {
  match self {
    :deepest(headline) => text == headline and not text.has('\n')
    :frame(frame) =>
      adds_line(text, 1, 0) and text[1..] == line_for(frame.value) and not is_heading(text[1..])
    else =>
      adds_line(text, 0, @frames()) and is_heading(text[1..]) == (self is :cause(_) | :other(_))
  }
}

fn frame_text(frame: Frame) -> Text {
  if frame.function.is_empty() { return frame.location }
  if frame.location.is_empty() { return frame.function }
  "{frame.function} ({frame.location})"
}

fn counted(count: Int, noun: Str) -> Text { "{count} {noun}{if count == 1 { "" } else { "s" }}" }
