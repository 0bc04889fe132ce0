// Writes blocks out as a page, which is proved to read back as those blocks say.

import ./block { Block, block_starts_at, bytes_in, items_in, shows }
import ./outline { Item, frames_of, has_no_heading, has_one_start }
import ./reading {
  body_of, first_line_of, frame_lines, frames_counted, frames_shown, is_heading, line_for,
  shows_below_first, line_reads_back, note_reads_back,
}

pub data Summary {
  text: Text,
  // The frames that have a line of their own.
  shown_frames: Int,
  // The frames that the "..." lines count.
  omitted_frames: Int,
  // These are the trace's, and aren't on the page.
  source: Text = "",
  starts: Int = 0,
}

// The text shows and counts these frames, no more and no fewer, and the fields agree with it.
pub spec fn Summary.adds_up_to(self, frames: Int) -> Bool {
  frames_shown(body_of(@text)) == @shown_frames
    and frames_counted(body_of(@text)) == @omitted_frames
    and @shown_frames + @omitted_frames == frames
}

pub fn write(blocks: [Block]) -> Summary {
  spec items = items_in(blocks)

  proved require has_one_start(items)
  claim result.text.size == bytes_in(blocks)
  claim result.adds_up_to(frames_of(items))
  claim frame_lines(body_of(result.text)) == frame_lines_in(blocks)
  claim items[0].line is :deepest(headline) and first_line_of(result.text) == headline
  claim every place, item in items {
    if shows(blocks, place) and item.line is :frame(frame) and has_no_heading(items[..place]) {
      shows_below_first(body_of(result.text), line_for(frame.value), frames_of(items[..place]))
    }
  }

  proof only_the_first_starts(blocks)
  var text = "", shown_frames = 0, omitted_frames = 0
  for at, block in blocks {
    invariant text.size == bytes_in(blocks[..at]) and text == text_in(blocks[..at])
    invariant shown_frames == frames_shown(body_in(blocks[..at]))
    invariant omitted_frames == frames_counted(body_in(blocks[..at]))

    text.add(block.line)
    text.add(block.note)

    line = block.items[0].line
    if line is :frame(_) { shown_frames += 1 } else { omitted_frames += line.frames() }
    omitted_frames += block.omitted.frames
    proof block_reads_back(block)
    prove body_in(blocks[..at + 1]) == body_in(blocks[..at]) + lines_of(block)
  }

  proof page_reads_back(blocks)
  proof body_reads_back(blocks)
  proof frame_lines_read_back(blocks)
  prove every place, item in items {
    if shows(blocks, place) and item.line is :frame(frame) and has_no_heading(items[..place]) {
      shows_below_first(body_in(blocks), line_for(frame.value), frames_of(items[..place]))
    }
  } by {
    frame_reads_back(blocks, place)
  }

  proof block_starts_at(blocks, 0)
  Summary { text, shown_frames, omitted_frames }
}

// A line for each block that starts with a frame.
pub spec fn frame_lines_in(blocks: [Block]) -> [[u8]] {
  blocks.flat_map(block => frame_line_of(block))
}

spec fn frame_line_of(block: Block) -> [[u8]] {
  if block.items[0].line is :frame(frame) { [line_for(frame.value)] } else { [] }
}

spec fn text_in(blocks: [Block]) -> [u8] {
  blocks.flat_map(block => block.line.bytes + block.note.bytes)
}

// The lines that a block adds below the page's first, without their line breaks.
spec fn lines_of(block: Block) -> [[u8]] {
  (if block.items[0].line is :deepest(_) { [] } else { line_in(block.line) }) + line_in(block.note)
}

spec fn line_in(text: [u8]) -> [[u8]] {
  if text.is_empty() { [] } else { [text[1..]] }
}

spec fn body_in(blocks: [Block]) -> [[u8]] { blocks.flat_map(block => lines_of(block)) }

spec fn starts_once(blocks: [Block]) -> Bool {
  blocks.size > 0
    and every at, block in blocks { (block.items[0].line is :deepest(_)) == (at == 0) }
}

proof fn only_the_first_starts(blocks: [Block]) {
  require has_one_start(items_in(blocks))
  claim starts_once(blocks)

  prove every at in 0..blocks.size { (blocks[at].items[0].line is :deepest(_)) == (at == 0) } by {
    block_starts_at(blocks, at)
  }
}

proof fn block_reads_back(block: Block) {
  claim frames_shown(lines_of(block)) == Int(block.items[0].line is :frame(_))
  claim frames_shown(lines_of(block)) + frames_counted(lines_of(block)) == frames_of(block.items)
  claim if has_no_heading(block.items) { not lines_of(block).any(line => is_heading(line)) }
  claim frames_of(block.items) == block.items[0].line.frames() + block.omitted.frames

  note_reads_back(
    block.omitted.frames, block.omitted.details, block.omitted.causes, block.omitted.others,
  )
}

proof fn page_reads_back(blocks: [Block]) {
  require starts_once(blocks)
  claim text_in(blocks).parts('\n') == [blocks[0].line.bytes] + body_in(blocks)

  earlier = blocks[..blocks.size - 1]
  last = blocks[blocks.size - 1]
  prove text_in(blocks) == text_in(earlier) + last.line + last.note
  prove body_in(blocks) == body_in(earlier) + lines_of(last)
  if earlier.is_empty() {
    parts_join(last.line, '\n', [])
  } else {
    page_reads_back(earlier)
    line_reads_back(text_in(earlier), last.line)
  }

  note_reads_back(
    last.omitted.frames, last.omitted.details, last.omitted.causes, last.omitted.others,
  )
  if not last.note.is_empty() { line_reads_back(text_in(earlier) + last.line, last.note) }
}

proof fn body_reads_back(blocks: [Block]) {
  claim frames_shown(body_in(blocks)) + frames_counted(body_in(blocks))
    == frames_of(items_in(blocks))
  claim if has_no_heading(items_in(blocks)) { not body_in(blocks).any(line => is_heading(line)) }

  last = blocks.last() else return
  earlier = blocks[..blocks.size - 1]
  body_reads_back(earlier)
  block_reads_back(last)
  prove body_in(blocks) == body_in(earlier) + lines_of(last)
}

proof fn frame_lines_read_back(blocks: [Block]) {
  claim frame_lines(body_in(blocks)) == frame_lines_in(blocks)

  last = blocks.last() else return
  earlier = blocks[..blocks.size - 1]
  frame_lines_read_back(earlier)
  note_reads_back(
    last.omitted.frames, last.omitted.details, last.omitted.causes, last.omitted.others,
  )
  prove frame_lines(lines_of(last)) == frame_line_of(last)
  prove body_in(blocks) == body_in(earlier) + lines_of(last)
}

proof fn frame_reads_back(blocks: [Block], place: Int) {
  spec items = items_in(blocks)

  require 0 <= place < items.size and shows(blocks, place) and has_no_heading(items[..place])

  claim if items[place].line is :frame(frame) {
    shows_below_first(body_in(blocks), line_for(frame.value), frames_of(items[..place]))
  }

  at = range_list(0, blocks.size).first_where(at => items_in(blocks[..at]).size == place)
    else return
  :frame(frame) = items[place].line else return
  block_starts_at(blocks, at)
  body_reads_back(blocks[..at])
  above = body_in(blocks[..at])
  prove blocks == blocks[..at] + [blocks[at]] + blocks[at + 1..]
  prove body_in(blocks) == above + lines_of(blocks[at]) + body_in(blocks[at + 1..])
  prove body_in(blocks)[..above.size] == above
  prove above.size < body_in(blocks).size and body_in(blocks)[above.size] == line_for(frame.value)
}
