// Each letter is a frame, and ? is a missing one.
fn stack(letters: Str) -> List<Run> {
  letters.char_list().map(c => if c == '?' { Run.missing(1) } else { Run.of("{c}", "") })
}

// A fold is written as (frames/period).
fn sketch(lines: [Line]) -> Text {
  var out = ""
  for line in lines {
    if line is :frame(frame) { out.add(frame.function) }
    if line is :repeat(repeat) { out.add("({repeat.frames}/{repeat.period})") }
    if line is :missing(_) { out.add("?") }
  }

  out
}

fn folded(letters: Str) -> Text { sketch(fold(stack(letters))) }

expect folded("") == ""
expect folded("abcacb") == "abcacb"
expect folded("xaaaay") == "xa(3/1)y"
expect folded("xabcabcabcaby") == "xabc(8/3)y"
expect folded("ababcababcababc") == "ab(2/2)c(10/5)"
expect folded("a?a?a?") == "a?a?a?"
expect sketch(fold([Run { ..Run.of("a", ""), times: 4_000_000_000 }])) == "a(3999999999/1)"

test "calls from different lines of one function aren't a cycle" {
  expect sketch(fold([Run.of("a", "A:1"), Run.of("a", "A:2")])) == "aa"
}

test "a cycle can be long" {
  turn = List.filled_by(300, i => Run.of(if i % 2 == 0 { "proxy" } else { "f{i}" }, ""))
  lines = fold(turn.repeat(3))

  // "proxy" comes up too often to start the fold, so the frame after it does.
  expect lines.size == 302
  expect lines[301] == :repeat(Repeat { frames: 599, period: 300 })
}

type Letter = a | b | c | missing
type Times = Int where 1 <= it <= 3
data Stretch { calls: List<(Letter, Times)>, turns: Times }

test "a reader can unfold the lines back into the stack" (stretches: List<Stretch>) {
  var runs = List<Run>(), wanted = List<Text>()
  for stretch in stretches {
    for (letter, times) in stretch.calls.first_items(5).repeat(stretch.turns) {
      runs.push(
        if letter is :missing {
          Run.missing(times)
        } else {
          Run { ..Run.of(letter.name, ""), times }
        }
      )
      wanted.grow_by(times, letter.name)
    }
  }

  var unfolded = List<Text>()
  for line in fold(runs) {
    if line is :frame(frame) { unfolded.push(frame.function) }
    if line is :missing(frames) { unfolded.grow_by(frames, "missing") }
    if line is :repeat(repeat) {
      expect repeat.frames >= repeat.period
      expect not unfolded.last_items(repeat.period).has("missing")
      for _ in 0..repeat.frames { unfolded.push(unfolded[unfolded.size - repeat.period]) }
    }
  }

  expect unfolded == wanted
}
