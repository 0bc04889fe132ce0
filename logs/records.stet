// Sorts the lines of a collected log by who wrote them.

import ./docker
import ./sources { Source, Sources }

pub type Form = cri | docker | journal | compose

data Record { source: [u8], text: [u8], is_partial: Bool = false }

const byte_order_mark = "\u{feff}"
const digits = ascii_set("0123456789")
const journal_time = "aaa 00 00:00:00 "

// A line that isn't a record is skipped, so a log with no record has no source.
pub fn sort_by_source(log: [u8], form: Form) -> Sources {
  text = log.strip_prefix(byte_order_mark) else log
  match form {
    :cri => sort_records(text, (line, _) => cri_record(line))
    :docker => docker.sort_by_stream(text)
    :journal => sort_records(
      text,
      (line, latest) => journal_record(line) else journal_continuation(line, latest),
    )
    :compose => sort_records(text, (line, _) => compose_record(line))
  }
}

// `record_in` is given each line, and the latest record above it.
fn sort_records(log: [u8], record_in: fn([u8], Record?) -> Record?) -> Sources {
  var sources = Sources(), latest: Record? = none, origin = 0
  for line in log.split('\n') {
    origin += 1
    record = record_in(line, latest) else continue
    edit source = sources.get_or_insert(record.source, Source {})
    source.add(record.text, origin)
    if not record.is_partial { source.add("\n", origin) }
    latest = record
  }

  sources
}

// Reads "2027-01-09T03:14:07Z stderr F text".
fn cri_record(line: [u8]) -> Record? {
  (time, after_time) = line.cut(' ')
  (source, after_source) = (try after_time).cut(' ')
  rest = try after_source
  flag = try rest.get(0)
  if not is_cri_time(time) or source is not "stderr" | "stdout" or flag is not 'F' | 'P' {
    return none
  }

  Record { source, text: try text_after(rest[1..]), is_partial: flag == 'P' }
}

fn is_cri_time(time: [u8]) -> Bool {
  rest = after_shape(time, "0000-00-00T00:00:00") else return false
  zone = after_shape(rest, ".0").map(fraction => fraction.trim_start_chars(digits)) else rest
  ["Z", "+00:00", "-00:00"].any(shape => after_shape(zone, shape)?.size == 0)
}

// Reads "Jan 09 03:14:07 web1 shop[812]: text".
fn journal_record(line: [u8]) -> Record? {
  rest = try after_shape(line, journal_time)
  source = match rest.cut_bytes(": ") {
    (before, some(_)) => before
    (_, none) => try (rest.strip_suffix(":") else rest.strip_suffix(":\r"))
  }

  if not is_journal_source(source) { return none }
  Record { source, text: try text_after(rest[source.size + 1..]) }
}

// Such as "web1 shop[812]" or "web1 kernel".
fn is_journal_source(source: [u8]) -> Bool {
  (host, some(program)) = source.cut(' ') else return false
  (name, process) = program.cut('[')
  if host.is_empty() or name.is_empty() { return false }

  // Without a process id, several words before a colon could be anyone's text.
  id = process else return not name.has(' ')
  after_shape(id, "0")?.trim_start_chars(digits) is some("]")
}

// The journal indents a message's further lines, in place of repeating the prefix.
fn journal_continuation(line: [u8], latest: Record?) -> Record? {
  source = (try latest).source
  width = journal_time.size + source.size + ": ".size
  if line.skip(0, " ") >= width { Record { source, text: line[width..] } } else { none }
}

// Reads "shop-1  | text".
fn compose_record(line: [u8]) -> Record? {
  (padded, rest) = line.cut('|')
  source = (try padded.strip_suffix(" ")).trim_end_chars(" ")
  if source.is_empty() or source.any(byte => byte.is_space()) { return none }
  Record { source, text: try text_after(try rest) }
}

// Drops the space that ends a prefix. An empty text needs none, whichever way its line ends.
fn text_after(rest: [u8]) -> [u8]? {
  if rest is "" | "\r" { rest } else { rest.strip_prefix(" ") }
}

// What follows a start of this shape, in which 0 is any digit, and a is any letter.
fn after_shape(text: [u8], shape: [u8]) -> [u8]? {
  from text

  for at, wanted in shape {
    byte = try text.get(at)
    fits = match wanted {
      '0' => byte.is_digit()
      'a' => byte.is_letter()
      else => byte == wanted
    }

    if not fits { return none }
  }

  text[shape.size..]
}
