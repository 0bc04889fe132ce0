// Folds recursion, so that a cycle of calls is shown once and then counted.

import ../model { Frame, Run, frames_above, frames_in, has_frame, stack_of, stack_of_part }
import ./line { Line, Repeat }

// How many earlier calls of the same frame are tried as the start of a cycle. This keeps the
// search fast. A cycle can be of any length, if one of its frames is in it no more often than this.
const candidates_tried = 32

// Returns a line for each frame, except that repeats of what came just before share one line.
pub fn fold(runs: [Run]) -> List<Line> {
  claim result.sum(line => line.frames()) == frames_in(runs)
  claim every line in result { line is :frame(_) | :repeat(_) | :missing(_) }

  // Only frames that really repeat are folded, and every other line is true as well.
  claim describes(result, stack_of(runs))

  // A frame is never folded where it first comes up, and keeps its depth in the stack.
  claim every frame: Frozen<Frame> { keeps_place(frame, runs, result) }
  claim every line in result {
    if line is :frame(frame) { has_frame(runs, frame) }
  }

  var finder = Finder.new(runs), lines = List<Line>(), at = 0
  while at < runs.size {
    invariant lines.sum(line => line.frames()) == frames_in(runs[..at])
    invariant describes(lines, stack_of(runs))
    invariant every frame: Frozen<Frame> { keeps_place(frame, runs[..at], lines) }

    // The search only proposes a period. The frames themselves decide what's folded.
    if finder.best_period(at) is some(period) and repeats_at(runs, at, period) is some(end) {
      proof turns_repeat(runs, at, period, end)
      lines.push(:repeat(Repeat {
        frames: count(runs[at..end]),
        period: count(runs[at - period..at]),
      }))

      at = end
    } else {
      proof run_repeats(runs, at)
      lines.append(lines_of(runs[at]))
      at += 1
    }
  }

  lines
}

// Whether each line is true of the stack, at the depth that the lines above it add up to.
spec fn describes(lines: [Line], stack: [Frozen<Frame>?]) -> Bool {
  last = lines.last() else return true
  above = lines[..lines.size - 1]
  describes(above, stack) and is_true_at(above.sum(line => line.frames()), last, stack)
}

spec fn is_true_at(depth: Int, line: Line, stack: [Frozen<Frame>?]) -> Bool {
  part = stack.slice(depth, depth + line.frames()) else return false
  match line {
    :frame(frame) => part[0] == frame
    :missing(_) => every frame in part { frame is none }
    :repeat(repeat) => repeats(stack, depth, repeat.frames, repeat.period)
    else => false
  }
}

// Whether these frames are known, make a whole turn or more, and match those a period earlier.
spec fn repeats(stack: [Frozen<Frame>?], depth: Int, frames: Int, period: Int) -> Bool {
  1 <= period <= min(depth, frames)
    and depth + frames <= stack.size
    and every i in depth..depth + frames { stack[i] is not none and stack[i] == stack[i - period] }
}

proof fn turns_repeat(runs: [Run], at: Int, period: Int, end: Int) {
  require 1 <= period <= at and at + period <= end <= runs.size
  require every i in at..end { runs[i].frame is not none and runs[i] == runs[i - period] }
  claim repeats(
    stack_of(runs),
    frames_in(runs[..at]),
    frames_in(runs[at..end]),
    frames_in(runs[at - period..at]),
  )

  prove runs[at..end] == runs[at - period..end - period]
  prove runs[at - period..at] == runs[at..end][..period]

  stack_of_part(runs, at, end)
  stack_of_part(runs, at - period, end - period)
  stack_of_part(runs, at - period, at)
  prove every frame in stack_of(runs[at..end]) { frame is not none }
  stack = stack_of(runs)
  (depth, frames, turn) =
    (frames_in(runs[..at]), frames_in(runs[at..end]), frames_in(runs[at - period..at]))
  prove 1 <= turn <= min(depth, frames)
  prove stack[depth..depth + frames] == stack[depth - turn..depth - turn + frames]
  prove every i in depth..depth + frames {
    stack[i] == stack_of(runs[at..end])[i - depth]
      and stack[i - turn] == stack_of(runs[at..end])[i - depth]
  }
}

proof fn run_repeats(runs: [Run], at: Int) {
  spec depth = frames_in(runs[..at])

  require 0 <= at < runs.size

  claim depth + runs[at].times <= stack_of(runs).size
  claim every i in depth..depth + runs[at].times { stack_of(runs)[i] == runs[at].frame }
}

pub spec fn keeps_place(frame: Frozen<Frame>, runs: [Run], lines: [Line]) -> Bool {
  match lines.find_where(line => line == :frame(frame)) {
    some(at) =>
      has_frame(runs, frame) and lines[..at].sum(line => line.frames()) == frames_above(frame, runs)
    none => not has_frame(runs, frame)
  }
}

pub fn count(runs: [Run]) -> Int {
  claim result == frames_in(runs)

  var total = 0
  for run in runs { total += run.times }
  total
}

fn lines_of(run: Run) -> List<Line> {
  claim result.sum(line => line.frames()) == run.times
  claim if run.frame is some(frame) { result.has(:frame(frame)) }

  frame = run.frame else return [:missing(run.times)]
  if run.times == 1 { return [:frame(frame)] }
  [:frame(frame), :repeat(Repeat { frames: run.times - 1, period: 1 })]
}

// Returns where the `period` runs before `at` stop repeating, if they repeat in full at least once.
fn repeats_at(runs: [Run], at: Int, period: Int) -> Int? {
  require 1 <= period <= at <= runs.size
  claim if result is some(end) {
    at + period <= end <= runs.size
      and every i in at..end { runs[i].frame is not none and runs[i] == runs[i - period] }
  }

  var end = at
  while end < runs.size and runs[end].frame is not none and runs[end] == runs[end - period] {
    end += 1
  }

  if end - at < period { none } else { end }
}

type Finder {
  // Equal runs have the same id. Missing frames equal nothing, since they might be anything.
  ids: List<Int>,
  // For each run, the nearest one before it that has its id.
  previous: List<Int?>,
  // For each period, how far the runs were last seen to match those a period earlier. Without
  // this, two long stretches that are almost alike would take quadratic time.
  matched_to: List<Int>,
}

fn Finder.new(runs: [Run]) -> Finder {
  var latest = Map<(Str, Str, Int), Int>(), ids = List<Int>(), previous = List<Int?>()
  for at, run in runs {
    var earlier: Int? = none
    if run.frame is some(frame) {
      key = (frame.function[..], frame.location[..], Int(run.times))
      earlier = latest.get(key)
      latest[key] = at
    }

    ids.push(if earlier is some(index) { ids[index] } else { at })
    previous.push(earlier)
  }

  Finder { ids, previous, matched_to: List.filled(runs.size, 0) }
}

// The period that folds the most runs from `at` on. Each call must have a later `at`.
fn Finder.best_period(edit self, at: Int) -> Int? {
  var best: Int? = none, most_folded = 0, start = at
  for _ in 0..candidates_tried {
    start = @previous[start] else break
    period = at - start

    var end = max(at, @matched_to[period])
    while end < @ids.size and @ids[end] == @ids[end - period] { end += 1 }
    @matched_to[period] = end

    folded = end - at
    if folded >= period and folded > most_folded { (best, most_folded) = (period, folded) }
  }

  best
}
