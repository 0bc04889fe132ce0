// The rules of NOTES.md, in terms of a trace and the text of its page.

import ../model { Frame, Trace, frames_above }
import ./reading { body_of, first_line_of, line_for, shows_below_first }

// The page's first line is the deepest cause's. `required` has a line of its own in that cause's
// stack, below as many frames as that stack has above it.
pub spec fn keeps_minimum(page: [u8], trace: Trace, required: Frozen<Frame>?) -> Bool {
  deepest = trace.chain[0]
  first_line_of(page) == deepest.headline
    and if required is some(frame) {
      shows_below_first(body_of(page), line_for(frame.value), frames_above(frame, deepest.runs))
    }
}
