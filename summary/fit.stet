// Chooses what to show within a byte limit.

import ../model { Frame, Run, Trace, frames_above, has_frame }
import ./block { Block, bytes_in, hidden_shown, items_in, shows }
import ./company { Company }
import ./outline {
  Item, Priority, lists_from_trace, lists_in_place, marks_hidden, outline, place_of, stands_for,
}
import ./page { Summary, frame_lines_in, write }
import ./rules { keeps_hidden, keeps_minimum, may_show, message_lines, minimum_size }

// The limit is below the size of the shortest summary.
pub data TooSmall { needed: Int }

TooSmall is Shown {
  fn text(self) -> Text { "the shortest summary needs {@needed} bytes" }
}

pub fn summarize(trace: Trace, company: Company, limit: Int) -> Summary fails TooSmall {
  claim if succeeds { result.text.size <= limit }
  claim if succeeds { result.adds_up_to(trace.frame_count()) }
  claim if succeeds {
    keeps_minimum(result.text, trace, first_company_frame(trace, company))
  }

  claim if succeeds {
    keeps_hidden(result.text, trace, company, first_company_frame(trace, company))
  }

  claim fails == (limit < needed_size(trace, company))
  claim if fails TooSmall { needed } { needed == needed_size(trace, company) }

  items = outline(trace, company)
  required = first_company_frame(trace, company)

  // This comes first because a note can be longer than the lines that it stands for.
  whole = everything(items, required)
  proof other_frames_may_show(whole, trace, company)
  if size_of(whole) <= limit { return write(whole) }

  var blocks = minimum(items, required)
  proof minimum_has_its_size(blocks, items, trace, required)
  if size_of(blocks) > limit {
    fail TooSmall { needed: min(size_of(blocks), size_of(whole)) }
  }

  var room: Size = limit - size_of(blocks)
  for priority in Priority.all {
    // Widening only spends the room that's left, and loses no line.
    invariant bytes_in(blocks) + room == limit and items_in(blocks) == items
    invariant if required is some(frame) { shows(blocks, place_of(frame, items)) }

    // It never shows a hidden frame, so only the minimum can have one.
    invariant hidden_shown(blocks) <= hidden_allowed(items, required)

    blocks = widen(blocks, priority, edit room)
  }

  proof other_frames_may_show(blocks, trace, company)
  write(blocks)
}

// The minimum's size, unless the whole trace is shorter than the minimum with its counts.
pub spec fn needed_size(trace: Trace, company: Company) -> Int {
  required = first_company_frame(trace, company)
  min(minimum_size(trace, required), bytes_in(everything(outline(trace, company), required)))
}

// The company frame of the deepest cause that's nearest to where it was thrown. Every page
// shows it there, even if it's hidden.
pub fn first_company_frame(trace: Trace, company: Company) -> Frozen<Frame>? {
  spec stack = trace.chain[0].runs

  claim match result {
    some(frame) => company.owns(frame.value) and any at in 0..stack.size {
      stack[at].frame == frame and every i in 0..at { not is_ours(stack[i], company) }
    }
    none => every run in stack { not is_ours(run, company) }
  }

  runs = trace.chain[0].runs
  at = try runs.find_where(run => run.frame is some(frame) and company.owns(frame.value))
  runs[at].frame
}

spec fn is_ours(run: Run, company: Company) -> Bool {
  run.frame is some(frame) and company.owns(frame.value)
}

// Shows the required frame, and every line that isn't hidden.
fn everything(items: [Item], required: Frozen<Frame>?) -> List<Block> {
  require items.size > 0
  claim items_in(result) == items
  claim every place, item in items {
    if not item.is_hidden { shows(result, place) }
  }

  claim if required is some(frame) { shows(result, place_of(frame, items)) }
  claim hidden_shown(result) <= hidden_allowed(items, required)

  kept = required.map(frame => find_frame(frame, items))
  var blocks = List<Block>(), start = 0
  for at in 1..items.size {
    invariant 0 <= start < at and items_in(blocks) == items[..start]
    invariant every place in 0..at {
      if not items[place].is_hidden or place == kept { place == start or shows(blocks, place) }
    }

    invariant hidden_shown(blocks) + Int(items[start].is_hidden)
      <= Int(items[0].is_hidden)
        + Int(kept is some(place) and place < at and items[place].is_hidden)

    if items[at].is_hidden and at != kept { continue }
    blocks.push(Block.new(items[start..at]))
    start = at
  }

  blocks.push(Block.new(items[start..]))
  blocks
}

// Shows only the first line and the required frame.
fn minimum(items: [Item], required: Frozen<Frame>?) -> List<Block> {
  claim items_in(result) == items
  claim if required is some(frame) { shows(result, place_of(frame, items)) }
  claim hidden_shown(result) <= hidden_allowed(items, required)
  claim is_minimum(result, items, required)

  frame = required else return [Block.new(items)]
  at = find_frame(frame, items)
  [Block.new(items[..at]), Block.new(items[at..])]
}

fn find_frame(frame: Frozen<Frame>, items: [Item]) -> Int {
  items.find_where(item => item.line == :frame(frame)) else panic("every frame is outlined")
}

// The first line and the required frame are shown whether or not they're hidden.
spec fn hidden_allowed(items: [Item], required: Frozen<Frame>?) -> Int {
  Int(items.first() is some(first) and first.is_hidden) + Int(
    required is some(frame) and items.get(place_of(frame, items)) is some(item) and item.is_hidden
  )
}

proof fn other_frames_may_show(blocks: [Block], trace: Trace, company: Company) {
  require marks_hidden(items_in(blocks), company) and lists_from_trace(items_in(blocks), trace)
  claim frame_lines_in(blocks).count(line => not may_show(line, trace, company))
    <= hidden_shown(blocks)

  last = blocks.last() else return
  earlier = blocks[..blocks.size - 1]
  prove items_in(blocks) == items_in(earlier) + last.items
  prove items_in(blocks)[items_in(earlier).size] == last.items[0]
  other_frames_may_show(earlier, trace, company)
}

spec fn is_minimum(blocks: [Block], items: [Item], required: Frozen<Frame>?) -> Bool {
  frame = required else return blocks.size == 1 and blocks[0].items == items
  place = place_of(frame, items)
  blocks.size == 2 and blocks[0].items == items[..place] and blocks[1].items == items[place..]
}

proof fn minimum_has_its_size(
  blocks: [Block],
  items: [Item],
  trace: Trace,
  required: Frozen<Frame>?,
) {
  spec deepest = trace.chain[0]

  require items.size > 0 and items[0].line == :deepest(deepest.headline)
  require stands_for(
    items,
    trace.frame_count(),
    message_lines(trace),
    trace.chain.size,
    trace.others.size,
  )
  require if required is some(frame) {
    has_frame(deepest.runs, frame) and lists_in_place(items, frame, deepest)
  }

  require is_minimum(blocks, items, required)

  claim bytes_in(blocks) == minimum_size(trace, required)

  prove blocks[0].line == deepest.headline
  frame = required else {
    prove stands_for(
      items[1..],
      trace.frame_count(),
      message_lines(trace),
      trace.chain.size - 1,
      trace.others.size,
    )
    return
  }

  place = place_of(frame, items)
  above = frames_above(frame, deepest.runs)
  prove stands_for(items[..place][1..], above, deepest.details.size, 0, 0)
  prove items == items[..place] + [items[place]] + items[place..][1..]
  prove stands_for(
    items[place..][1..],
    trace.frame_count() - above - 1,
    message_lines(trace) - deepest.details.size,
    trace.chain.size - 1,
    trace.others.size,
  )
  prove bytes_in(blocks)
    == blocks[0].line.size + blocks[0].note.size + blocks[1].line.size + blocks[1].note.size
}

fn widen(take blocks: List<Block>, priority: Priority, edit room: Size) -> List<Block> {
  claim bytes_in(result) + room == bytes_in(old blocks) + old room
  claim items_in(result) == items_in(old blocks)
  claim hidden_shown(result) == hidden_shown(old blocks)
  claim every place: Int {
    if shows(old blocks, place) { shows(result, place) }
  }

  var wider = List<Block>()
  for at, block in take blocks {
    invariant bytes_in(wider) + room == bytes_in((old blocks)[..at]) + old room
    invariant items_in(wider) == items_in((old blocks)[..at])
    invariant hidden_shown(wider) == hidden_shown((old blocks)[..at])

    // Splitting a block keeps its first line, so a line that was shown stays shown.
    invariant every i in 0..at { shows(wider, items_in((old blocks)[..i]).size) }

    spec before = wider
    wider.append(block.split(priority, edit room))
    prove wider.size > before.size and wider[..before.size] == before
  }

  wider
}

fn size_of(blocks: [Block]) -> Int {
  claim result == bytes_in(blocks)

  blocks.sum(block => block.line.size + block.note.size)
}
