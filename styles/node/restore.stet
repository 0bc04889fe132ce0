// Restores the frames that Node abbreviates.

import ../../model { Count, Frame, Run, frames_in, stack_of }
import ../draft { Draft, max_restored }

// How many collapsed frames are written out for one input. Node's stack overflows at about 11,000,
// so more than this were forged, and are only counted.
pub const max_collapsed = 1_000_000

// Adds the frames of a "... collapsed" line, or only counts them if there isn't room.
pub fn add_collapsed(edit runs: List<Run>, count: Count, period: Count, edit room: Int) {
  cost = max(count, period)
  if cost > room {
    runs.push(Run.missing(count))
  } else {
    room -= cost
    expand(edit runs, count, period)
  }
}

// Adds `count` frames that repeat the last `period`, or counts them if the input lacks those.
fn expand(edit runs: List<Run>, count: Count, period: Count) {
  claim frames_in(runs) == frames_in(old runs) + count
  claim runs.starts_with(old runs)
  claim runs == old runs + [Run.missing(count)] or every at in (old runs).size..runs.size {
    at >= period
      and runs[at].frame is not none
      and runs[at] == Run { frame: runs[at - period].frame }
  }

  if period > runs.size or runs.last_items(period).any(run => run.frame is none) {
    runs.push(Run.missing(count))
    return
  }

  for added in 0..count {
    invariant frames_in(runs) == frames_in(old runs) + added

    runs.push(Run { frame: runs[runs.size - period].frame })
  }
}

// A cause comes after its effect, so going backward restores it before it's needed.
pub fn fill_shared(edit draft: Draft) {
  var room = max_restored
  for index in reverse 0..draft.entries.size {
    cause = draft.entries[index].cause else continue
    printed = draft.entries[index].exception.runs
    if printed.first_where(run => run.frame is none) is some(gap) and gap.times > room { continue }

    runs = restored(printed, draft.entries[cause].exception.runs)
    room -= runs.size - printed.size
    draft.entries[index].exception.runs = runs
  }
}

// Fills "... 6 lines matching cause stack trace ..." from the cause's stack, if it can. Node prints
// at most one in a stack, so any later one isn't worth another search.
fn restored(runs: [Run], cause: [Run]) -> List<Run> {
  claim frames_in(result) == frames_in(runs)

  // A frame that Node printed stays at its depth, and each one that's filled in is the cause's.
  claim fills_in(stack_of(runs), stack_of(result), cause)

  gap = runs.find_where(run => run.frame is none)
  var full = List<Run>()
  for at, run in runs {
    invariant fills_in(stack_of(runs[..at]), stack_of(full), cause)

    if gap == at
        and 0 < at < runs.size - 1
        and between(cause, runs[at - 1], run.times, runs[at + 1]) is some(shared) {
      full.extend(shared)
    } else {
      full.push(run)
    }
  }

  full
}

spec fn fills_in(printed: [Frozen<Frame>?], full: [Frozen<Frame>?], cause: [Run]) -> Bool {
  printed.size == full.size and every at, frame in full {
    frame == printed[at] or (printed[at] is none and cause.any(run => run.frame == frame))
  }
}

// Node prints the first and the last frame of a shared stretch, and it looks for that stretch
// where the cause first has its first frame.
fn between(cause: [Run], first: Run, count: Int, last: Run) -> [Run]? {
  from cause
  claim if result is some(shared) { frames_in(shared) == count }
  claim if result is some(shared) {
    cause.find(first) is some(at) and cause[at..].starts_with([first] + shared + [last])
  }

  start = (try cause.find(first)) + 1
  shared = try cause.slice(start, start + count)
  if cause.get(start + count) == last and shared.all(run => run.times == 1) { shared } else { none }
}
