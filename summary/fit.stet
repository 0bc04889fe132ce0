// Chooses what to show within a byte limit.

import ../model { Frame, Run, Trace }
import ./block {
  Block, block_starts_at, bytes_in, frames_stated, items_in, no_frame_drops_out, shows,
}
import ./company { Company }
import ./line { Line }
import ./outline { Item, Priority, frames_of, outline }

pub data Summary {
  text: Text,
  // The frames that have a line of their own.
  shown_frames: Int,
  // The frames that the "..." lines count.
  omitted_frames: Int,
}

// The limit is below the size of the shortest summary.
pub data TooSmall { needed: Int }

TooSmall is Shown {
  fn text(self) -> Text { "the shortest summary needs {@needed} bytes" }
}

pub fn summarize(trace: Trace, company: Company, limit: Int) -> Summary fails TooSmall {
  claim if succeeds { result.text.size <= limit }
  claim if succeeds {
    result.shown_frames + result.omitted_frames == trace.frame_count()
  }

  claim if succeeds { result.text.starts_with(trace.chain[0].headline) }
  claim if succeeds and first_company_frame(trace, company) is some(frame) {
    result.text.contains(Line.frame(frame).text())
  }

  items = outline(trace, company)

  // This comes first because a note can be longer than the lines that it stands for.
  whole = everything(items)
  if size_of(whole) <= limit { return write(whole) }

  required = first_company_frame(trace, company)
  var blocks = minimum(items, required)
  if size_of(blocks) > limit {
    fail TooSmall { needed: min(size_of(blocks), size_of(whole)) }
  }

  var room: Size = limit - size_of(blocks)
  for priority in Priority.all {
    invariant bytes_in(blocks) + room == limit and items_in(blocks) == items
    invariant if required is some(frame) { shows(blocks, place_of(frame, items)) }

    blocks = widen(blocks, priority, edit room)
  }

  write(blocks)
}

// The company frame of the deepest cause that's nearest to where it was thrown.
pub fn first_company_frame(trace: Trace, company: Company) -> Frozen<Frame>? {
  spec stack = trace.chain[0].runs

  claim match result {
    some(frame) => company.owns(frame.value) and any at in 0..stack.size {
      stack[at].frame == frame and every i in 0..at { not is_ours(stack[i], company) }
    }
    none => every run in stack { not is_ours(run, company) }
  }

  runs = trace.chain[0].runs
  at = try runs.find_where(run => run.frame is some(frame) and company.owns(frame.value))
  runs[at].frame
}

spec fn is_ours(run: Run, company: Company) -> Bool {
  run.frame is some(frame) and company.owns(frame.value)
}

// Where a frame first has a line in an outline.
spec fn place_of(frame: Frozen<Frame>, items: [Item]) -> Int {
  items.find_where(item => item.line == :frame(frame)) else items.size
}

fn everything(items: [Item]) -> List<Block> {
  claim items_in(result) == items
  claim every place in 0..items.size { shows(result, place) }

  var blocks = List<Block>()
  for at in 0..items.size {
    invariant items_in(blocks) == items[..at]
    invariant every place in 0..at { shows(blocks, place) }

    blocks.push(Block.new(items[at..at + 1]))
  }

  blocks
}

// Shows only the first line and the required frame.
fn minimum(items: [Item], required: Frozen<Frame>?) -> List<Block> {
  claim items_in(result) == items
  claim if required is some(frame) { shows(result, place_of(frame, items)) }

  frame = required else return [Block.new(items)]
  at = items.find_where(item => item.line == :frame(frame)) else panic("every frame is outlined")
  [Block.new(items[..at]), Block.new(items[at..])]
}

fn widen(take blocks: List<Block>, priority: Priority, edit room: Size) -> List<Block> {
  claim bytes_in(result) + room == bytes_in(old blocks) + old room
  claim items_in(result) == items_in(old blocks)
  claim every place: Int {
    if shows(old blocks, place) { shows(result, place) }
  }

  var wider = List<Block>()
  for at, block in take blocks {
    invariant bytes_in(wider) + room == bytes_in((old blocks)[..at]) + old room
    invariant items_in(wider) == items_in((old blocks)[..at])
    invariant every i in 0..at { shows(wider, items_in((old blocks)[..i]).size) }

    spec before = wider
    wider.append(block.split(priority, edit room))
    prove wider.size > before.size and wider[..before.size] == before
    prove every place: Int {
      if shows(before, place) { shows(wider, place) }
    }

    prove shows(wider, items_in(before).size)
  }

  wider
}

fn size_of(blocks: [Block]) -> Int {
  claim result == bytes_in(blocks)

  blocks.sum(block => block.line.size + block.note.size)
}

fn write(blocks: [Block]) -> Summary {
  claim result.text.size == bytes_in(blocks)
  claim result.shown_frames + result.omitted_frames == frames_of(items_in(blocks))
  claim if items_in(blocks).first() is some(item) { result.text.starts_with(item.line.text()) }
  claim every place, item in items_in(blocks) {
    if shows(blocks, place) { result.text.contains(item.line.text()) }
  }

  var text = "", shown_frames = 0, omitted_frames = 0
  for at, block in blocks {
    invariant text.size == bytes_in(blocks[..at])
    invariant shown_frames + omitted_frames == frames_stated(blocks[..at])
    invariant if at > 0 { text.starts_with(blocks[0].line) }
    invariant every i in 0..at { text.contains(blocks[i].line) }

    text.add(block.line)
    text.add(block.note)

    line = block.items[0].line
    if line is :frame(_) { shown_frames += 1 } else { omitted_frames += line.frames() }
    omitted_frames += block.omitted.frames
  }

  proof no_frame_drops_out(blocks)
  prove every at in 0..blocks.size {
    items_in(blocks).get(items_in(blocks[..at]).size) == blocks[at].items[0]
  } by {
    block_starts_at(blocks, at)
  }

  prove if blocks.size > 0 { items_in(blocks)[0] == blocks[0].items[0] } by {
    block_starts_at(blocks, 0)
  }

  Summary { text, shown_frames, omitted_frames }
}
