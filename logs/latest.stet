// Chooses the crash in a collected log that the page is for.

import ../model { ParseError }
import ../styles/any_style
import ./records { Form }
import ./starts

pub data Crash {
  // As its program wrote it, from its start to its source's end.
  text: List<u8>,
  source: Text,
  // How many starts counted, in all the sources.
  starts: Int,
}

// A source's claim to the page, by its latest start or else by its first frame.
data Candidate { has_start: Bool, origin: Int, position: Int, first_line: Int }

pub fn find(log: [u8], form: Form) -> Crash fails ParseError {
  sources = records.sort_by_source(log, form)
  if sources.is_empty() { fail :no_record }

  var candidates = List<Candidate>(), count = 0
  for position in 0..sources.size {
    source = sources.value_at(position)

    // Cleaning leaves the line feeds alone, so these lines have the same indexes as the source's.
    cleaned = any_style.printable(source.text.utf8_lossy())
    found = starts.find(cleaned.lines())
    count += found.starts.size
    start = found.starts.last()
    line = start else found.first_frame else continue
    origin = source.origins[line]
    candidates.push(Candidate {
      has_start: start is not none,
      origin,
      position,
      first_line: start else 0,
    })
  }

  chosen =
    candidates.max_by(candidate => (candidate.has_start, candidate.origin)) else fail :no_trace
  Crash {
    text: copy from_line(sources.value_at(chosen.position).text, chosen.first_line),
    source: sources.key_at(chosen.position).utf8_lossy(),
    starts: count,
  }
}

fn from_line(text: [u8], index: Int) -> [u8] {
  var rest = text
  for _ in 0..index { rest = rest.cut('\n').1 else panic("the text has that line") }
  rest
}
