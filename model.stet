// A stack trace, in the same form whichever runtime printed it.

pub type Style = java | python | node | go

// A line break inside one of these could forge a frame or a count in a summary.
pub type OneLine = Text where not it.has('\n')

// Either part may be empty, as the function is for the top level of a Node script.
pub data Frame { function: OneLine, location: OneLine }

// No runtime prints a larger count, and this bound keeps totals far from overflowing.
pub type Count = Int where 1 <= it < 1 << 32

// One frame, `times` in a row. If `frame` is none, the input counted these frames but doesn't say
// what they were.
pub data Run { frame: Frozen<Frame>?, times: Count = 1 }

pub data Exception {
  // The type, and the first line of the message.
  headline: OneLine,
  // The message's other lines.
  details: List<OneLine> = [],
  // The whole stack, starting with the innermost call.
  runs: List<Run> = [],
}

pub data Trace {
  style: Style,
  // The chain of causes, starting with the deepest.
  chain: List<Exception>,
  // Stacks outside the chain, such as suppressed exceptions and other goroutines.
  others: List<Exception> = [],
  // From a collected log, who wrote this crash, and how many starts counted in all the sources.
  source: Text = "",
  starts: Int = 0,
} where chain.size > 0

pub type ParseError = no_trace | no_record

ParseError is Shown {
  fn text(self) -> Text {
    match self {
      :no_trace => "no stack trace was found"
      :no_record => "the input has no record of that log form"
    }
  }
}

pub fn Run.of(take function: OneLine, take location: OneLine) -> Run {
  Run { frame: Frozen.of(Frame { function, location }) }
}

pub fn Run.missing(count: Count) -> Run { Run { frame: none, times: count } }

pub spec fn frames_in(runs: [Run]) -> Int { runs.sum(run => run.times) }

// A stack written out in full, with an item for each frame.
pub spec fn stack_of(runs: [Run]) -> [Frozen<Frame>?] {
  runs.flat_map(run => [run.frame].repeat(run.times))
}

pub proof fn stack_has_every_frame(runs: [Run]) {
  about stack_of
  claim stack_of(runs).size == frames_in(runs)

  last = runs.last() else return
  stack_has_every_frame(runs[..runs.size - 1])
  prove stack_of(runs) == stack_of(runs[..runs.size - 1]) + [last.frame].repeat(last.times)
}

pub proof fn stack_of_part(runs: [Run], start: Int, end: Int) {
  require 0 <= start <= end <= runs.size
  claim frames_in(runs[..end]) == frames_in(runs[..start]) + frames_in(runs[start..end])
  claim frames_in(runs[..end]) <= frames_in(runs)
  claim stack_of(runs)[frames_in(runs[..start])..frames_in(runs[..end])]
    == stack_of(runs[start..end])
}

pub spec fn has_frame(runs: [Run], frame: Frozen<Frame>) -> Bool {
  runs.any(run => run.frame == frame)
}

// How many frames of a stack come before the first that is this one.
pub spec fn frames_above(frame: Frozen<Frame>, runs: [Run]) -> Int {
  frames_in(runs[..runs.find_where(run => run.frame == frame) else runs.size])
}

// The full trace: every frame of every exception, including restored, repeated and missing ones.
pub spec fn Trace.frame_count(self) -> Int { frames_in_all(@chain) + frames_in_all(@others) }

pub spec fn frames_in_all(exceptions: [Exception]) -> Int {
  exceptions.sum(exception => frames_in(exception.runs))
}
