// A summary is a list of blocks, each of which shows one line and counts the omitted ones after it.
// A summary grows by splitting its blocks, so nothing can drop out of the counts.

import ./line { Tally }
import ./outline { Item, Priority, stands_for }
import ./reading { note_for }

pub type Block {
  // The first is shown, and the rest are omitted.
  pub readonly items: [Item],
  pub readonly omitted: Tally,
  pub readonly line: Text,
  pub readonly note: Text,
}
  claim @items.size > 0 and is_tally_of(@omitted, @items[1..])
  claim @line == @items[0].line.text() and @note == @omitted.note()
  claim @items[0].line.reads_as(@line)
  claim @note == note_for(@omitted.frames, @omitted.details, @omitted.causes, @omitted.others)

spec fn is_tally_of(tally: Tally, items: [Item]) -> Bool {
  stands_for(items, tally.frames, tally.details, tally.causes, tally.others)
}

pub spec fn bytes_in(blocks: [Block]) -> Int {
  blocks.sum(block => block.line.size + block.note.size)
}

// Every line that the blocks show or count, in order.
pub spec fn items_in(blocks: [Block]) -> [Item] { blocks.flat_map(block => block.items) }

// Whether the line at this place among the blocks' items is shown, and not just counted.
pub spec fn shows(blocks: [Block], place: Int) -> Bool {
  any at in 0..blocks.size { items_in(blocks[..at]).size == place }
}

// How many hidden frames the blocks show all the same.
pub spec fn hidden_shown(blocks: [Block]) -> Int { blocks.count(block => block.items[0].is_hidden) }

pub proof fn block_starts_at(blocks: [Block], at: Int) {
  require 0 <= at < blocks.size

  spec place = items_in(blocks[..at]).size

  claim place < items_in(blocks).size and items_in(blocks)[place] == blocks[at].items[0]
  claim items_in(blocks)[..place] == items_in(blocks[..at])
}

pub fn Block.new(items: [Item]) -> Block {
  require items.size > 0
  claim result.items == items

  var omitted = Tally {}
  for at in 1..items.size { omitted = omitted.plus(items[at].line.tally()) }

  Block.counted(items, omitted)
}

fn Block.counted(items: [Item], omitted: Tally) -> Block {
  proved require items.size > 0 and is_tally_of(omitted, items[1..])

  Block { items, omitted, line: items[0].line.text(), note: omitted.note() }
}

// Shows each omitted line of this priority that fits in the room that's left, in order,
// unless it's hidden.
pub fn Block.split(take self, priority: Priority, edit room: Size) -> List<Block> {
  claim bytes_in(result) + room == @line.size + @note.size + old room
  claim items_in(result) == @items
  claim hidden_shown(result) == Int(@items[0].is_hidden)

  // The last block starts at `start`, and is the one that may be split next.
  var blocks = List<Block>(), start = 0, omitted = @omitted, note_size = @note.size
  var passed = Tally {}
  for at in 1..@items.size {
    invariant 0 <= start < at and note_size == omitted.note().size
    invariant is_tally_of(passed, @items[start + 1..at])
      and is_tally_of(omitted, @items[start + 1..])
    invariant bytes_in(blocks) + @items[start].line.text().size + note_size + room
      == @line.size + @note.size + old room
    invariant items_in(blocks) == @items[..start]
    invariant hidden_shown(blocks) + Int(@items[start].is_hidden) == Int(@items[0].is_hidden)

    item = @items[at]
    rest = omitted.minus(passed).minus(item.line.tally())
    if item.priority == priority and not item.is_hidden and can_follow(@items[start], item) {
      rest_size = rest.note().size
      growth = passed.note().size + item.line.text().size + rest_size - note_size
      if growth <= room {
        blocks.push(Block.counted(@items[start..at], passed))
        room -= growth
        (start, omitted, note_size, passed) = (at, rest, rest_size, Tally {})
        continue
      }
    }

    passed = passed.plus(item.line.tally())
  }

  blocks.push(Block.counted(@items[start..], omitted))
  blocks
}

// Without its own headline above it, a frame would seem to belong to another exception.
fn can_follow(shown: Item, item: Item) -> Bool {
  item.section == shown.section or item.line is :cause(_) | :other(_)
}
