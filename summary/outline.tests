import ../model { OneLine }

// Each word is a frame, and ? stands for five missing ones.
fn exception(headline: Str, frames: Str, details: List<OneLine> = []) -> Exception {
  runs = frames.words().map(word => if word == "?" { Run.missing(5) } else { Run.of(word, "") })
  Exception { headline, details, runs }
}

fn ranks(chain: List<Exception>, others: List<Exception> = []) -> List<Text> {
  items = outline(Trace { style: :java, chain, others }, Company { prefixes: ["my"], style: :java })
  items.map(item => "{item.section} {item.priority.name}: {item.line.text().trim()}")
}

test "each kind of line has its rank" {
  chain = [
    exception("Deep", "lib.a my.b my.c lib.main", ["why"]),
    exception("Ours", "my.d my.c lib.main", ["how"]),
    exception("Theirs", "lib.e lib.main"),
  ]
  expect ranks(chain, [exception("Aside", "my.f")]) == [
    "0 company: Deep",
    "0 detail: | why",
    "0 framework: at lib.a",
    "0 company: at my.b",
    "0 company: at my.c",
    "0 framework: at lib.main",
    "1 company: Led to: Ours",
    "1 background: | how",
    "1 company: at my.d",
    "1 background: ... 2 frames shared with its cause",
    "2 framework: Led to: Theirs",
    "2 framework: at lib.e",
    "2 background: ... 1 frame shared with its cause",
    "3 background: Also: Aside",
    "3 background: at my.f",
  ]
}

test "a fold ranks with the company's frames only if one is in its cycle" {
  expect ranks([exception("Deep", "my.a lib.b my.a lib.b")]).last()
    == "0 company: ... 2 frames repeating the last 2"
  expect ranks([exception("Deep", "my.a lib.b lib.b")]).last()
    == "0 framework: ... 1 frame repeating the last 1"
}

test "missing frames are never called shared" {
  expect ranks([exception("Deep", "? lib.main"), exception("Outer", "? lib.main")])[4..] == [
    "1 framework: ... 5 frames not in the input",
    "1 background: ... 1 frame shared with its cause",
  ]
}
