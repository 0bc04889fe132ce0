// Reads what a Go program prints when it panics or dies of a signal. Panics in deferred calls make
// a chain, in which the first panic is the deepest cause.

import ../model { Exception, Run, Trace }
import ./headlines { Mark }
import ./node/quotes
import ./scan

// The headline for frames above a panic, when they only recovered from it, as in net/http.
const deferred_call = "a deferred call"

// Go printed this before 1.21, in place of the bottom of a long stack.
const uncounted_frames = "...additional frames elided..."

// Go's frames look too much like a log's words, so only the header above them tells its style.
pub fn is_telltale(line: Str) -> Bool { is_stack_header(line.trim()) }

pub fn starts_crash(line: Str) -> Bool {
  line.starts_with("panic: ") or line.starts_with("fatal error: ")
}

// A frame takes two lines. Unlike the reader, this leaves out a log's words, such as
// "connecting (2 of 3)" above "db:5432".
pub fn is_frame(first: Str, second: Str) -> Bool {
  function = function_in(first.trim()) else return false
  location = location_in(second.trim()) else return false
  not function.has(' ') and scan.is_file_and_line(location)
}

// Go names the signal that killed it just above a line that starts with "PC=".
pub fn mark_at(lines: [Str], at: Int) -> Mark? {
  from lines

  error = lines[at].trim()
  is_mark = (try lines.get(at + 1)).trim().starts_with("PC=") and names_signal(error)
  if is_mark { Mark { style: :go, line_index: at, error } } else { none }
}

// With GOTRACEBACK=crash, Go goes on to signal each other thread, which prints its stack below a
// line of dashes. That has a mark, but it's more of the same crash.
pub fn is_other_thread(lines: [Str], at: Int) -> Bool {
  lines[at].trim() == "SIGQUIT: quit"
    and lines[..at].last_where(line => not line.is_blank())?.trim() == "-----"
}

// Such as "SIGABRT: abort", "signal 34" or, on Windows, "Exception 0xc0000005 0x0 0x0 0x7ff6".
fn names_signal(line: Str) -> Bool {
  name = line.cut(':').0
  (name.starts_with("SIG") and name.bytes.all(b => b is 'A'..='Z' | '0'..='9'))
    or scan.is_number(line.strip_prefix("signal ") else line.strip_prefix("Signal ") else "")
    or line.starts_with("Exception 0x")
}

// Go indents each further line of a panic's message, so nothing that it quotes is a frame, a mark
// or a goroutine. Of each line above Go's last goroutine, this says whether it starts a panic or
// is in such a message.
pub fn panic_lines(lines: [Str]) -> List<Bool> {
  end = lines.find_last_where(
    line => line.starts_with("goroutine ") and is_stack_header(line.trim())
  ) else 0
  var in_panic = List<Bool>()
  for line in lines[..end] {
    goes_on = in_panic.last() == true and (line.is_empty() or scan.indent_of(line) > 0)
    in_panic.push(goes_on or line.starts_with("panic: "))
  }

  in_panic
}

// Where the last of those messages ends. With no indented line there's no telling whose the next
// lines are, since a logger may have stripped them.
pub fn find_message_end(lines: [Str], in_panic: [Bool]) -> Int? {
  for at, is_inside in reverse in_panic {
    if is_inside and scan.indent_of(lines[at]) > 0 and not lines[at].is_blank() { return at + 1 }
  }

  none
}

pub fn parse(lines: [Str], mark: Mark? = none, message_end: Int = 0) -> Trace {
  start = max(headlines.line_after(mark), message_end)
  first_header =
    start + (lines[start..].find_where(raw => is_stack_header(raw.trim())) else lines.size - start)
  preamble = lines[start..first_header].map(line => line.trim()).filter(line => not line.is_empty())
  errors: List<Exception> = match mark {
    some(signal) => [Exception { headline: signal.error, details: preamble.map(line => copy line) }]
    none => {
      top = lines[..message_end].filter(line => not line.is_blank())
      read_panics(quotes.drop_from_panic(top), preamble)
    }
  }

  var stacks = read_stacks(lines[first_header..])

  // The goroutine that crashed is printed first, apart from the runtime's own stack.
  crashed = match stacks.find_where(stack => stack.headline.starts_with("goroutine ")) {
    some(at) => stacks.remove(at)
    none => Exception { headline: headlines.unknown_error }
  }

  // A signal or a fatal error is the last thing to happen, even if it interrupts a panic.
  is_fatal = mark is not none or errors[0].headline.starts_with("fatal error: ")
  starts: List<Int> = if is_fatal { [0] } else { panic_starts(crashed, errors.size) }
  Trace { style: :go, chain: with_stacks(errors, crashed, starts), others: stacks }
}

// Such as "goroutine 7 [running]:".
pub fn is_stack_header(line: Str) -> Bool {
  line == "runtime stack:"
    or (line.ends_with("]:")
      and line.strip_prefix("goroutine ") is some(rest)
      and scan.is_number(rest.cut(' ').0))
}

fn read_stacks(lines: [Str]) -> List<Exception> {
  var stacks = List<Exception>(), previous: Str = ""
  for raw in lines {
    line = raw.trim()
    if is_stack_header(line) { stacks.push(Exception { headline: line }) }

    edit stack = stacks.last() else panic("the first line is a header")
    if scan.count_between(line, "...", " frames elided...") is some(count) {
      stack.runs.push(Run.missing(count))
    } else if line == uncounted_frames {
      stack.details.push(line)
    } else if location_in(line) is some(location) and function_in(previous) is some(function) {
      stack.runs.push(Run.of(function, location))
    }

    previous = line
  }

  stacks
}

// Drops the arguments, which differ between the turns of a recursion.
fn function_in(line: Str) -> Str? {
  if line.strip_prefix("created by ") is some(rest) { return rest.cut_text(" in goroutine ").0 }
  if line.ends_with(")") and line.has('(') { line.cut_last('(').0 } else { none }
}

// Reads "/srv/shop/cart.go:9 +0x55 fp=0xc0 sp=0xb8 pc=0x47", without the addresses.
fn location_in(line: Str) -> Str? {
  location = line.cut_text(" fp=").0.cut_text(" pc=").0.cut_text(" +0x").0
  if location.cut_last(':').1 is some(number) and scan.is_number(number) { location } else { none }
}

// Returns the panics that are named above the stacks, in the order that they happened. `top` has
// the lines down to the end of an indented message, if there is one, and `rest` has the others.
fn read_panics(top: [Str], rest: [Str]) -> List<Exception> {
  // If a message starts with a line break, its panic's line ends with the space in "panic: ".
  lines = top.map(line => line.trim_start()) + rest
  start = lines.find_where(starts_crash)
    else lines.find_last_where(line => line.contains("panic"))
    else max(lines.size - 1, 0)

  var panics = List<Exception>()
  for at in start..lines.size {
    line = lines[at].trim()
    if edit panics.last() is some(latest) and not lines[at].starts_with("panic: ") {
      latest.details.push(line)
    } else {
      panics.push(Exception { headline: line })
    }

    // Go prints a panic and its repeat as one, and says so at the very end of the message.
    goes_on =
      scan.indent_of(top.get(at + 1) else "") > 0 and not lines[at + 1].starts_with("panic: ")
    if line.ends_with(" [recovered, repanicked]") and not goes_on {
      panics.push(Exception { headline: "the same panic again" })
    }
  }

  if panics.is_empty() { [Exception { headline: headlines.unknown_error }] } else { panics }
}

// Where each panic's frames start, from the first panic to the last. The last has the whole stack,
// and any other has the frames below its own call of `panic`.
fn panic_starts(crashed: Exception, named: Int) -> List<Int> {
  var starts: List<Int> = [0]
  for at in 1..crashed.runs.size {
    if crashed.runs[at].frame?.function is some("panic" | "runtime.gopanic") { starts.push(at + 1) }
  }

  // A panic with no such call started among the elided frames.
  elided = crashed.runs.find_where(run => run.frame is none)
    else if crashed.details.has(uncounted_frames) { crashed.runs.size } else { none }
  if elided is some(at) and starts.size < named { starts.grow_to(named, at) }

  starts.sorted().reversed()
}

fn with_stacks(take panics: List<Exception>, crashed: Exception, starts: [Int]) -> List<Exception> {
  // Go doesn't name a panic that repeats the one before it, so of several, the last stays last.
  while panics.size < starts.size {
    panics.insert(max(panics.size - 1, 1), Exception { headline: deferred_call })
  }

  for at, edit each in panics {
    each.runs = copy crashed.runs[starts[min(at, starts.size - 1)]..]
    each.details.extend(crashed.details)
  }

  panics
}
