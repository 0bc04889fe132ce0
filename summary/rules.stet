// The rules of NOTES.md, in terms of a trace and the text of its page.

import ../model { Exception, Frame, Trace, frames_above, has_frame }
import ./company { Company }
import ./reading { body_of, first_line_of, frame_lines, line_for, note_for, shows_below_first }

// The page's first line is the deepest cause's. `required` has a line of its own in that cause's
// stack, below as many frames as that stack has above it.
pub spec fn keeps_minimum(page: [u8], trace: Trace, required: Frozen<Frame>?) -> Bool {
  deepest = trace.chain[0]
  first_line_of(page) == deepest.headline
    and if required is some(frame) {
      shows_below_first(body_of(page), line_for(frame.value), frames_above(frame, deepest.runs))
    }
}

// Each " at" line is for one of the trace's frames that isn't hidden. If `required` is hidden, one
// line may be an exception, and `keeps_minimum` says which.
pub spec fn keeps_hidden(
  page: [u8],
  trace: Trace,
  company: Company,
  required: Frozen<Frame>?,
) -> Bool {
  frame_lines(body_of(page)).count(line => not may_show(line, trace, company))
    <= Int(required is some(frame) and company.hides(frame.value))
}

pub spec fn may_show(line: [u8], trace: Trace, company: Company) -> Bool {
  any frame: Frozen<Frame> {
    is_in_trace(frame, trace) and not company.hides(frame.value) and line == line_for(frame.value)
  }
}

pub spec fn is_in_trace(frame: Frozen<Frame>, trace: Trace) -> Bool {
  trace.chain.any(exception => has_frame(exception.runs, frame))
    or trace.others.any(exception => has_frame(exception.runs, frame))
}

// The size of a page that shows only that much, and counts all the rest.
pub spec fn minimum_size(trace: Trace, required: Frozen<Frame>?) -> Int {
  deepest = trace.chain[0]
  (frames, details) = (trace.frame_count(), message_lines(trace))
  (causes, others) = (trace.chain.size - 1, trace.others.size)
  frame =
    required else return deepest.headline.size + note_for(frames, details, causes, others).size

  above = frames_above(frame, deepest.runs)
  deepest.headline.size
    + note_for(above, deepest.details.size, 0, 0).size
    + "\n".size
    + line_for(frame.value).size
    + note_for(frames - above - 1, details - deepest.details.size, causes, others).size
}

pub spec fn message_lines(trace: Trace) -> Int {
  trace.chain[0].details.size + cause_lines(trace.chain[1..]) + other_lines(trace.others)
}

pub spec fn cause_lines(causes: [Exception]) -> Int {
  causes.sum(cause => cause.details.size + Int(is_split(cause.headline)))
}

pub spec fn other_lines(others: [Exception]) -> Int { others.sum(other => other.details.size) }

// A later cause's long first line is split after its type, and the rest is a message line.
pub spec fn is_split(headline: [u8]) -> Bool { headline.size > 100 and headline.contains(": ") }
