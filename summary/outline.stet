// Lists every line that a summary could show, in order, and says how much each one matters.

import ../model { Exception, Frame, Run, Trace, frames_above, frames_in, frames_in_all, has_frame }
import ./company { Company }
import ./cycles
import ./line { Line }
import ./rules { cause_lines, is_in_trace, is_split, message_lines, other_lines }

// From the most important to the least.
pub type Priority = company | detail | framework | background

pub data Item {
  line: Line,
  // The line's exception, counting from 0 for the deepest cause.
  section: Int,
  priority: Priority,
  // A frame that a hidden prefix matches. It keeps its priority, which other lines go by.
  is_hidden: Bool = false,
}

pub spec fn frames_of(items: [Item]) -> Int { items.sum(item => item.line.frames()) }

pub spec fn details_of(items: [Item]) -> Int { items.count(item => item.line is :detail(_)) }

pub spec fn causes_of(items: [Item]) -> Int {
  items.count(item => item.line is :deepest(_) | :cause(_))
}

pub spec fn others_of(items: [Item]) -> Int { items.count(item => item.line is :other(_)) }

// Whether the items stand for so many frames, message lines, causes and other stacks.
pub spec fn stands_for(items: [Item], frames: Int, details: Int, causes: Int, others: Int) -> Bool {
  frames_of(items) == frames
    and details_of(items) == details
    and causes_of(items) == causes
    and others_of(items) == others
}

// Only the first line has no line break before it, so there mustn't be another like it.
pub spec fn has_one_start(items: [Item]) -> Bool {
  items.size > 0 and items[0].line is :deepest(_) and has_no_start(items[1..])
}

spec fn has_no_start(items: [Item]) -> Bool {
  every item in items { item.line is not :deepest(_) }
}

// Where a frame first has a line.
pub spec fn place_of(frame: Frozen<Frame>, items: [Item]) -> Int {
  items.find_where(item => item.line == :frame(frame)) else items.size
}

pub spec fn has_no_heading(items: [Item]) -> Bool {
  every item in items { item.line is not :cause(_) | :other(_) }
}

// If the deepest cause has this frame, its first line is in that cause's part, at the right depth.
pub spec fn lists_in_place(items: [Item], frame: Frozen<Frame>, deepest: Exception) -> Bool {
  place = place_of(frame, items)
  if has_frame(deepest.runs, frame) {
    place < items.size
      and has_no_heading(items[..place])
      and stands_for(items[..place], frames_above(frame, deepest.runs), deepest.details.size, 1, 0)
  }
}

// Whether just the frames that the company hides are marked as hidden.
pub spec fn marks_hidden(items: [Item], company: Company) -> Bool {
  every item in items {
    item.is_hidden == (item.line is :frame(frame) and company.hides(frame.value))
  }
}

pub spec fn lists_from_trace(items: [Item], trace: Trace) -> Bool {
  every item in items {
    if item.line is :frame(frame) { is_in_trace(frame, trace) }
  }
}

spec fn lists_from_stack(items: [Item], runs: [Run]) -> Bool {
  every item in items {
    if item.line is :frame(frame) { has_frame(runs, frame) }
  }
}

// Starts with the deepest cause, since a pager may show only the first few lines.
pub fn outline(trace: Trace, company: Company) -> List<Item> {
  claim stands_for(
    result,
    trace.frame_count(),
    message_lines(trace),
    trace.chain.size,
    trace.others.size,
  )
  claim has_one_start(result) and result[0].line == :deepest(trace.chain[0].headline)
  claim every frame: Frozen<Frame> { lists_in_place(result, frame, trace.chain[0]) }
  claim marks_hidden(result, company) and lists_from_trace(result, trace)

  var items = List<Item>()
  for at in 1..trace.chain.size {
    spec done = trace.chain[1..at]

    invariant stands_for(items, frames_in_all(done), cause_lines(done), at - 1, 0)
    invariant has_no_start(items)
    invariant marks_hidden(items, company) and lists_from_trace(items, trace)

    items.append(cause_section(trace.chain[at], trace.chain[at - 1], at, company))
  }

  for at, other in trace.others {
    invariant stands_for(
      items,
      frames_in_all(trace.chain[1..]) + frames_in_all(trace.others[..at]),
      cause_lines(trace.chain[1..]) + other_lines(trace.others[..at]),
      trace.chain.size - 1,
      at,
    )
    invariant has_no_start(items)
    invariant marks_hidden(items, company) and lists_from_trace(items, trace)

    items.append(other_section(other, trace.chain.size + at, company))
  }

  deepest_section(trace.chain[0], company) + items
}

fn deepest_section(exception: Exception, company: Company) -> List<Item> {
  claim stands_for(result, frames_in(exception.runs), exception.details.size, 1, 0)
  claim has_one_start(result) and result[0].line == :deepest(exception.headline)
  claim every frame: Frozen<Frame> { lists_in_place(result, frame, exception) }
  claim marks_hidden(result, company) and lists_from_stack(result, exception.runs)

  top = [Item { line: :deepest(exception.headline), section: 0, priority: :company }]
    + details(exception, 0, :detail)
  lines = cycles.fold(exception.runs)
  stack = ranked(lines, 0, company)
  prove every frame: Frozen<Frame> { lists_in_place(top + stack, frame, exception) } by {
    stack_keeps_place(top, stack, lines, frame, exception)
  }

  top + stack
}

proof fn stack_keeps_place(
  top: [Item],
  stack: [Item],
  lines: [Line],
  frame: Frozen<Frame>,
  deepest: Exception,
) {
  require stands_for(top, 0, deepest.details.size, 1, 0)
  require every item in top { item.line is :deepest(_) | :detail(_) }
  require stack.map(item => item.line) == lines and cycles.keeps_place(frame, deepest.runs, lines)
  require every line in lines { line is :frame(_) | :repeat(_) | :missing(_) }
  claim lists_in_place(top + stack, frame, deepest)

  at = lines.find_where(line => line == :frame(frame)) else return
  prove (top + stack)[..top.size + at] == top + stack[..at]
  prove stack[..at].map(item => item.line) == lines[..at]
  prove stands_for(stack[..at], lines[..at].sum(line => line.frames()), 0, 0, 0)
}

// The frames that an exception shares with its cause are listed only under that cause.
fn cause_section(
  exception: Exception,
  cause: Exception,
  section: Int,
  company: Company,
) -> List<Item> {
  claim stands_for(result, frames_in(exception.runs), cause_lines([exception]), 1, 0)
  claim has_no_start(result)
  claim marks_hidden(result, company) and lists_from_stack(result, exception.runs)

  own_size = exception.runs.size - shared_size(exception.runs, cause.runs)
  var stack = ranked(cycles.fold(exception.runs[..own_size]), section, company)
  if own_size < exception.runs.size {
    stack.push(Item {
      line: :shared(cycles.count(exception.runs[own_size..])),
      section,
      priority: :background,
    })
  }

  // This step keeps the proof quick.
  prove stands_for(stack, frames_in(exception.runs), 0, 0, 0)

  // A wrapper that only a framework had a hand in matters no more than that framework's frames.
  priority: Priority = if stack.any(item => item.priority is :company) {
    :company
  } else {
    :framework
  }

  headline_items(exception.headline, section, priority)
    + details(exception, section, :background)
    + stack
}

const long_headline = 100

// A wrapper's long message, which tends to quote its causes, gets a line apart from its type.
// Otherwise it would keep the wrapper's company frames out of a short summary.
fn headline_items(headline: Str, section: Int, priority: Priority) -> List<Item> {
  claim stands_for(result, 0, Int(is_split(headline)), 1, 0) and has_no_start(result)

  if headline.size > long_headline and headline.cut_text(": ") is (name, some(message)) {
    return [
      Item { line: :cause(name), section, priority },
      Item { line: :detail(message), section, priority: :background },
    ]
  }

  [Item { line: :cause(headline), section, priority }]
}

fn other_section(exception: Exception, section: Int, company: Company) -> List<Item> {
  claim stands_for(result, frames_in(exception.runs), exception.details.size, 0, 1)
  claim has_no_start(result)
  claim marks_hidden(result, company) and lists_from_stack(result, exception.runs)

  [Item { line: :other(exception.headline), section, priority: :background }]
    + details(exception, section, :background)
    + cycles.fold(exception.runs).map(line => stack_item(line, section, :background, company))
}

fn details(exception: Exception, section: Int, priority: Priority) -> List<Item> {
  claim stands_for(result, 0, exception.details.size, 0, 0) and has_no_start(result)

  exception.details.map(text => Item { line: :detail(text), section, priority })
}

// How many runs at the bottom of two stacks are known to be the same.
fn shared_size(runs: [Run], others: [Run]) -> Int {
  claim 0 <= result <= min(runs.size, others.size)
  claim runs[runs.size - result..] == others[others.size - result..]
  claim every run in runs[runs.size - result..] { run.frame is not none }

  same = runs.common_suffix(others)
  last_missing = same.find_last_where(run => run.frame is none) else return same.size
  same.size - last_missing - 1
}

// A fold counts as the company's if there's a company frame in the turn before it.
fn ranked(lines: [Line], section: Int, company: Company) -> List<Item> {
  claim result.map(item => item.line) == lines
  claim every item in result { item.section == section }
  claim marks_hidden(result, company)

  var items = List<Item>(), frames_since_company: Int? = none
  for line in lines {
    is_company = match line {
      :frame(frame) => company.owns(frame.value)
      :repeat(repeat) => frames_since_company is some(distance) and distance < repeat.period
      else => false
    }

    frames_since_company = if is_company {
      0
    } else {
      frames_since_company.map(n => n + line.frames())
    }

    items.push(stack_item(line, section, if is_company { :company } else { :framework }, company))
  }

  items
}

fn stack_item(line: Line, section: Int, priority: Priority, company: Company) -> Item {
  Item { line, section, priority, is_hidden: line is :frame(frame) and company.hides(frame.value) }
}
