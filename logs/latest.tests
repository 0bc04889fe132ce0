import ./collector { Piece, collected, interleaved, pieces_of, source_name }

// What a line is, by the rules. The model goes by this, and never looks at the text.
type Role = start | go_start | quit | dashes | goroutine | frame | blank | plain

data Line { text: Text, role: Role }

// Lines that a program writes together. The role is the first one's, and the rest are plain.
const blocks: List<(Text, Role)> = [
  ("Exception in thread \"main\" a.AError: café", :start),
  ("\u{1b}[31mException in thread \"main\" a.AError\u{1b}[0m\r", :start),
  ("a.js:1\nthrow e\n^\n\nError: 😀", :start),
  ("SIGABRT: abort\nPC=0x1 m=0", :start),
  ("SIGQUIT: quit\nPC=0x1 m=0", :quit),
  ("-----", :dashes),
  ("------", :plain),
  ("Traceback (most recent call last):", :start),
  ("  + Exception Group Traceback (most recent call last):", :start),
  ("panic: a\n\tmore\nup", :go_start),
  ("fatal error: a", :go_start),
  ("goroutine 1 [running]:", :goroutine),
  ("\tat a.A.f(A.java:1)", :frame),
  ("    at f (a.js:1:1)", :frame),
  ("  File \"a.py\", line 1, in f\nKeyError", :frame),
  ("  |   File \"a.py\", line 1, in f", :frame),
  ("    | Traceback (most recent call last):", :plain),
  (
    "During handling of the above exception, another exception occurred:\n\nTraceback (most recent call last):",
    :plain,
  ),
  ("Error: cache miss\u{2028}panic: a", :plain),
  ("", :blank),
]

fn lines_of(picks: [u8]) -> List<Line> {
  var lines = List<Line>()
  for pick in picks {
    (texts, role) = blocks[pick % blocks.size]
    for at, text in texts.split('\n').list() {
      lines.push(Line { text, role: if at == 0 { role } else { :plain } })
    }
  }

  lines
}

fn counted_starts(lines: [Line]) -> List<Int> {
  var counted = List<Int>()
  for at, line in lines {
    is_below_dashes = lines[..at].last_where(above => above.role is not :blank)?.role == :dashes
    is_start = line.role is :start
      or (line.role is :quit and not is_below_dashes)
      or (line.role is :go_start and lines[at..].any(below => below.role is :goroutine))
    may_count =
      counted.last().map(last => lines[last..at].any(above => above.role is :frame)) else true
    if is_start and may_count { counted.push(at) }
  }

  counted
}

// Of each source's line, if it has one, the one that begins latest. Returns its source too.
fn latest_of(lines: [Int?], pieces: [Piece]) -> (Int, Int)? {
  var begun = List<(Int, Int)>()
  for piece in pieces {
    if lines[piece.source] == piece.line { begun.push_unique((piece.source, piece.line)) }
  }

  begun.last()
}

fn model(sources: [List<Line>], pieces: [Piece], form: Form) -> Crash? {
  counted = sources.map(lines => counted_starts(lines))
  first_frames = sources.map(lines => lines.find_where(line => line.role is :frame))
  (source, first) = latest_of(counted.map(lines => lines.last()), pieces)
    else ((try latest_of(first_frames, pieces)).0, 0)
  Crash {
    text: sources[source][first..].map(line => "{line.text}\n").join("").into_bytes(),
    source: source_name(form, source),
    starts: counted.sum(lines => lines.size),
  }
}

test "the crash is the one that the rules choose, however the lines are split and interleaved" (
  first: List<u8>,
  second: List<u8>,
  sizes: List<u8>,
  turns: List<Bool>,
  has_starts: Bool,
) {
  sources = [first, second].map(
    picks => lines_of(
      picks.filter(pick => has_starts or blocks[pick % blocks.size].1 is not :start | :quit)
    )
  )
  for form in Form.all {
    written = [0, 1].map(at => pieces_of(sources[at].map(line => line.text[..]), at, form, sizes))
    pieces = interleaved(written[0], written[1], turns)
    log = collected(pieces, form)
    if pieces.is_empty() {
      expect find(log, form) fails :no_record
    } else if model(sources, pieces, form) is some(crash) {
      expect find(log, form) == crash
    } else {
      expect find(log, form) fails :no_trace
    }
  }
}

test "a start that's split is as late as its first piece" {
  log = """
    2027-01-09T03:14:07Z stderr P Exception in
    2027-01-09T03:14:06Z stdout F Traceback (most recent call last):
    2027-01-09T03:14:08Z stderr F  thread "main" a.AError
    """
  expect find(log, :cri).source == "stdout"
}

test "a goroutine in another source doesn't make a start of a panic" {
  expect find("a | panic: a\nb | goroutine 1 [running]:", :compose) fails :no_trace
}

test "bytes that aren't UTF-8 are left for the parser, and a source's name is made text" {
  log = concat([
    [0xff],
    " | log ",
    [0xe2],
    "\n",
    [0xff],
    " | SIGQUIT: ",
    [0xe2],
    "\n",
    [0xff],
    " | PC=1",
  ])
  expect find(log, :compose)
    == Crash { text: concat(["SIGQUIT: ", [0xe2], "\nPC=1\n"]), source: "\u{fffd}", starts: 1 }
}
