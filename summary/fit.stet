// Chooses what to show within a byte limit.

import ../model { Frame, Run, Trace }
import ./block { Block, bytes_in, frames_stated }
import ./company { Company }
import ./line { Line }
import ./outline { Item, Priority, frames_of, outline }

pub data Summary {
  text: Text,
  // The frames that have a line of their own.
  shown_frames: Int,
  // The frames that the "..." lines count.
  omitted_frames: Int,
}

// The limit is below the size of the shortest summary.
pub data TooSmall { needed: Int }

TooSmall is Shown {
  fn text(self) -> Text { "the shortest summary needs {@needed} bytes" }
}

pub fn summarize(trace: Trace, company: Company, limit: Int) -> Summary fails TooSmall {
  claim if succeeds { result.text.size <= limit }
  claim if succeeds {
    result.shown_frames + result.omitted_frames == trace.frame_count()
  }

  claim if succeeds { result.text.starts_with(trace.chain[0].headline) }
  claim if succeeds and first_company_frame(trace, company) is some(frame) {
    result.text.contains(Line.frame(frame).text())
  }

  items = outline(trace, company)

  // This comes first because a note can be longer than the lines that it stands for.
  whole = everything(items)
  if size_of(whole) <= limit { return write(whole) }

  required = first_company_frame(trace, company)
  var blocks = minimum(items, required)
  if size_of(blocks) > limit {
    fail TooSmall { needed: min(size_of(blocks), size_of(whole)) }
  }

  var room: Size = limit - size_of(blocks)
  for priority in Priority.all {
    invariant bytes_in(blocks) + room == limit and frames_stated(blocks) == frames_of(items)
    invariant opens_with(blocks, items[0].line)
    invariant if required is some(frame) { shows(blocks, :frame(frame)) }

    blocks = widen(blocks, priority, edit room)
  }

  write(blocks)
}

// The company frame of the deepest cause that's nearest to where it was thrown.
pub fn first_company_frame(trace: Trace, company: Company) -> Frozen<Frame>? {
  spec stack = trace.chain[0].runs

  claim match result {
    some(frame) => company.owns(frame.value) and any at in 0..stack.size {
      stack[at].frame == frame and every i in 0..at { not is_ours(stack[i], company) }
    }
    none => every run in stack { not is_ours(run, company) }
  }

  runs = trace.chain[0].runs
  at = try runs.find_where(run => run.frame is some(frame) and company.owns(frame.value))
  runs[at].frame
}

spec fn is_ours(run: Run, company: Company) -> Bool {
  run.frame is some(frame) and company.owns(frame.value)
}

spec fn shows(blocks: [Block], line: Line) -> Bool {
  any block in blocks { block.items[0].line == line }
}

spec fn opens_with(blocks: [Block], line: Line) -> Bool {
  blocks.size > 0 and blocks[0].items[0].line == line
}

fn everything(items: [Item]) -> List<Block> {
  claim frames_stated(result) == frames_of(items)
  claim result.size == items.size and every i in 0..items.size { result[i].items[0] == items[i] }

  var blocks = List<Block>()
  for at in 0..items.size {
    invariant frames_stated(blocks) == frames_of(items[..at])
    invariant blocks.size == at and every i in 0..at { blocks[i].items[0] == items[i] }

    blocks.push(Block.new(items[at..at + 1]))
  }

  blocks
}

// Shows only the first line and the required frame.
fn minimum(items: [Item], required: Frozen<Frame>?) -> List<Block> {
  claim frames_stated(result) == frames_of(items) and opens_with(result, items[0].line)
  claim if required is some(frame) { shows(result, :frame(frame)) }

  frame = required else return [Block.new(items)]
  at = items.find_where(item => item.line == :frame(frame)) else panic("every frame is outlined")
  [Block.new(items[..at]), Block.new(items[at..])]
}

fn widen(take blocks: List<Block>, priority: Priority, edit room: Size) -> List<Block> {
  claim bytes_in(result) + room == bytes_in(old blocks) + old room
  claim frames_stated(result) == frames_stated(old blocks)
  claim if (old blocks).size > 0 { opens_with(result, (old blocks)[0].items[0].line) }
  claim every block in old blocks { shows(result, block.items[0].line) }

  var wider = List<Block>()
  for at, block in take blocks {
    invariant bytes_in(wider) + room == bytes_in((old blocks)[..at]) + old room
    invariant frames_stated(wider) == frames_stated((old blocks)[..at])
    invariant if at == 0 {
      wider.is_empty()
    } else {
      opens_with(wider, (old blocks)[0].items[0].line)
    }

    invariant every i in 0..at { shows(wider, (old blocks)[i].items[0].line) }

    wider.append(block.split(priority, edit room))
  }

  wider
}

fn size_of(blocks: [Block]) -> Int {
  claim result == bytes_in(blocks)

  blocks.sum(block => block.line.size + block.note.size)
}

fn write(blocks: [Block]) -> Summary {
  claim result.text.size == bytes_in(blocks)
  claim result.shown_frames + result.omitted_frames == frames_stated(blocks)
  claim if blocks.size > 0 { result.text.starts_with(blocks[0].line) }
  claim every block in blocks { result.text.contains(block.line) }

  var text = "", shown_frames = 0, omitted_frames = 0
  for at, block in blocks {
    invariant text.size == bytes_in(blocks[..at])
    invariant shown_frames + omitted_frames == frames_stated(blocks[..at])
    invariant if at > 0 { text.starts_with(blocks[0].line) }
    invariant every i in 0..at { text.contains(blocks[i].line) }

    text.add(block.line)
    text.add(block.note)

    line = block.items[0].line
    if line is :frame(_) { shown_frames += 1 } else { omitted_frames += line.frames() }
    omitted_frames += block.omitted.frames
  }

  Summary { text, shown_frames, omitted_frames }
}
