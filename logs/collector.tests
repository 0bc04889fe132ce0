// Writes programs' lines to a log, as each kind of collector would.

import ./records { Form }

// A line, or a part of one, from the first or the second source.
pub data Piece { source: Int, line: Int, text: List<u8>, is_last: Bool }

pub fn source_name(form: Form, source: Int) -> Str {
  match form {
    :cri | :docker => if source == 0 { "stderr" } else { "stdout" }
    :journal => if source == 0 { "web1 shop[812]" } else { "web1 shop" }
    :compose => if source == 0 { "shop-1" } else { "shop-12" }
  }
}

// Splits each line at any byte, if the form can. The sizes are used in turn, and may be 0.
pub fn pieces_of(lines: [Str], source: Int, form: Form, sizes: [u8]) -> List<Piece> {
  var pieces = List<Piece>()
  for line, text in lines {
    var rest = text.bytes
    if form is :cri | :docker and not sizes.is_empty() {
      for _ in 0..line % 4 {
        size = sizes[pieces.size % sizes.size] % (rest.size + 1)
        pieces.push(Piece { source, line, text: copy rest[..size], is_last: false })
        rest = rest[size..]
      }
    }

    pieces.push(Piece { source, line, text: copy rest, is_last: true })
  }

  pieces
}

// Takes the next piece from whichever source has the turn, until one of them runs out.
pub fn interleaved(first: [Piece], second: [Piece], turns: [Bool]) -> List<Piece> {
  var merged = List<Piece>(), taken = 0
  while not turns.is_empty() and taken < first.size and merged.size - taken < second.size {
    is_first = turns[merged.size % turns.size]
    merged.push(if is_first { first[taken] } else { second[merged.size - taken] })
    taken += Int(is_first)
  }

  merged + first[taken..] + second[merged.size - taken..]
}

pub fn collected(pieces: [Piece], form: Form) -> List<u8> {
  var log = List<u8>()
  for at, piece in pieces {
    name = source_name(form, piece.source)
    prefix = match form {
      :cri => "2027-01-09T03:14:07Z {name} {if piece.is_last { "F" } else { "P" }} "
      :docker => "\{\"stream\":\"{name}\",\"log\":\""
      :journal => "Jan 09 03:14:07 {name}: "
      :compose => "{name.pad_end(8)} | "
    }

    is_indented = form is :journal and at % 3 > 0 and pieces[at - 1].source == piece.source
    log.extend(if is_indented { " ".repeat(prefix.size) } else { prefix })
    if form is :docker {
      log.extend(escaped(piece.text))
      log.extend(if piece.is_last { `\n"}` } else { `"}` })
    } else {
      log.extend(piece.text)
    }

    log.extend(if at % 7 == 3 { "\n-- skipped --\n" } else { "\n" })
  }

  log
}

fn escaped(text: [u8]) -> List<u8> {
  var out = List<u8>()
  for byte in text {
    if byte < ' ' or byte is '"' | '\\' { out.extend(`\u` + byte.hex(4)) } else { out.push(byte) }
  }

  out
}
