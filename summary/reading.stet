// How a person reads a page, for the claims to use. It follows the table in README.md, and shares
// nothing with the code that writes one.

import ../model { Frame }

pub spec fn first_line_of(page: [u8]) -> [u8] { page.parts('\n')[0] }

// The lines below the first, which is the deepest cause's and could say anything.
pub spec fn body_of(page: [u8]) -> [[u8]] { page.parts('\n')[1..] }

pub spec fn frames_shown(lines: [[u8]]) -> Int { lines.sum(line => shown_by(line)) }

pub spec fn frames_counted(lines: [[u8]]) -> Int { lines.sum(line => counted_by(line)) }

pub spec fn shown_by(line: [u8]) -> Int { Int(line.starts_with(" at ")) }

pub spec fn frame_lines(lines: [[u8]]) -> [[u8]] { lines.filter(line => line.starts_with(" at ")) }

// The 12 in a line that starts with " ... 12 frame".
pub spec fn counted_by(line: [u8]) -> Int {
  rest = line.strip_prefix(" ... ") else return 0
  (number, some(words)) = rest.cut(' ') else return 0
  if words.starts_with("frame") { parsed_int(number) else 0 } else { 0 }
}

pub spec fn line_for(frame: Frame) -> [u8] {
  if frame.function.is_empty() or frame.location.is_empty() {
    " at " + frame.function.bytes + frame.location.bytes
  } else {
    " at " + frame.function.bytes + " (" + frame.location.bytes + ")"
  }
}

pub spec fn is_heading(line: [u8]) -> Bool {
  line.starts_with("Led to: ") or line.starts_with("Also: ")
}

// Whether a body has this very line before any other exception starts, with so many frames shown
// or counted above it.
pub spec fn shows_below_first(body: [[u8]], line: [u8], frames: Int) -> Bool {
  any at in 0..body.size {
    body[at] == line
      and not body[..at].any(above => is_heading(above))
      and frames_shown(body[..at]) + frames_counted(body[..at]) == frames
  }
}

// Whether adding this text to a page adds one line, which shows and counts so many frames.
pub spec fn adds_line(text: [u8], shown: Int, counted: Int) -> Bool {
  text.starts_with("\n")
    and not text[1..].has('\n')
    and shown_by(text[1..]) == shown
    and counted_by(text[1..]) == counted
}

pub proof fn count_reads_back(count: Int, words: [u8]) {
  require not words.has('\n')
  claim adds_line(
    "\n ... " + signed_decimal(count) + " " + words,
    0,
    if words.starts_with("frame") { count } else { 0 },
  )

  // A printed number parses as itself, and ends at the first space.
  int_reads_back(count, 0)
  cut_join(signed_decimal(count), ' ', words)
}

pub proof fn line_reads_back(page: [u8], text: [u8]) {
  require text.starts_with("\n") and not text[1..].has('\n')
  claim (page + text).parts('\n') == page.parts('\n') + [text[1..]]
  claim body_of(page + text) == body_of(page) + [text[1..]]
}

// The line that says what was left out, as in " ... 11 frames, 1 cause", or nothing.
pub spec fn note_for(frames: Int, details: Int, causes: Int, others: Int) -> [u8] {
  list = listed(frames, "frame")
    + listed(details, "message line")
    + listed(causes, "cause")
    + listed(others, "other stack")
  if list.is_empty() { [] } else { "\n ... " + list[2..] }
}

pub spec fn listed(count: Int, noun: [u8]) -> [u8] {
  claim result.size == 0 or result.size > 2

  if count == 0 { return [] }
  ", " + signed_decimal(count) + " " + noun + if count == 1 { "" } else { "s" }
}

pub proof fn note_reads_back(frames: Int, details: Int, causes: Int, others: Int) {
  spec note = note_for(frames, details, causes, others)
  claim if note.is_empty() {
    frames == 0
  } else {
    adds_line(note, 0, frames) and not is_heading(note[1..])
  }

  d = listed(details, "message line")
  c = listed(causes, "cause")
  o = listed(others, "other stack")
  prove not d.has('\n') and not c.has('\n') and not o.has('\n')
  if frames != 0 {
    count_reads_back(frames, "frame" + (if frames == 1 { "" } else { "s" }) + d + c + o)
  } else if details != 0 {
    count_reads_back(details, "message line" + (if details == 1 { "" } else { "s" }) + c + o)
  } else if causes != 0 {
    count_reads_back(causes, "cause" + (if causes == 1 { "" } else { "s" }) + o)
  } else if others != 0 {
    count_reads_back(others, "other stack" + (if others == 1 { "" } else { "s" }))
  }
}
