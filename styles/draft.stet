// The exceptions that a reader has found so far, and which one caused which.

import ../model { Exception, Run, Style, Trace }
import ./headlines

// How many frames are copied from other stacks for one input. The rest are only counted, since a
// few forged counts could otherwise use up Go's default of 1 GiB, as 4 million frames do.
pub const max_restored = 3_000_000

pub data Entry { exception: Exception, cause: Int? = none }

pub data Draft { entries: List<Entry> = [] }

// Adds an exception whose message has these lines, and returns its index.
pub fn Draft.start(edit self, message: [Str]) -> Int {
  var exception = Exception { headline: message.first() else headlines.unknown_error }
  for line in message[min(1, message.size)..] { exception.details.push(line) }
  @entries.push(Entry { exception })
  @entries.size - 1
}

pub fn Draft.add_detail(edit self, index: Int, line: Str) {
  @entries[index].exception.details.push(line)
}

pub fn Draft.add_run(edit self, index: Int, take run: Run) {
  @entries[index].exception.runs.push(run)
}

// Follows the causes from `outermost` to make the chain. All the rest become the other stacks.
pub fn Draft.finish(take self, style: Style, outermost: Int) -> Trace {
  var unused: List<Entry?> = []
  for entry in take @entries { unused.push(entry) }

  var chain = List<Exception>(), next: Int? = outermost
  while next is some(index) {
    decreases unused.count(entry => entry is not none)

    entry = unused[index].take() else break  // Java's causes can make a circle.
    next = entry.cause
    chain.push(entry.exception)
  }

  chain.reverse()

  var others = List<Exception>()
  for slot in take unused {
    if slot is some(entry) { others.push(entry.exception) }
  }

  Trace { style, chain, others }
}
