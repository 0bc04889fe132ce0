import ../tests/answers { summary_of }
import ../tests/fixtures { sample_texts, samples }

test "each sample is known by its style" {
  (name, bytes) = samples[each(0..samples.size)]
  expect name.starts_with(parse(bytes).style.name)
}

test "CR LF, colors and log lines above make no difference" {
  text = sample_texts()[each(0..samples.size)]
  expect parse(text.replace("\n", "\r\n")) == parse(text)
  expect parse(text.replace("\n", "\u{1b}[0m\n\u{1b}[1;31m")) == parse(text)
  expect parse("12:00:01 INFO starting\n[worker 1] listening at 0.0.0.0:80\n" + text) == parse(text)
}

test "a control character can't forge a line" {
  expect parse("a.AError: x\r ... 9 frames\u{0}\u{1b}[2J").chain[0].headline
    == "a.AError: x  ... 9 frames  [2J"
}

test "a Unicode line break can't forge a line" {
  expect parse("a.AError: x\u{2028} at forged").chain[0].headline == "a.AError: x  at forged"
}

test "an error with no frames is still known by its style" {
  expect summary_of("Exception in thread \"main\" java.lang.OutOfMemoryError: Java heap space")
    == "java java.lang.OutOfMemoryError: Java heap space @"
  expect summary_of("a.AError: x\nCaused by: a.B") == "java a.B @ < a.AError: x @"
  expect summary_of("fatal error: out of memory") == "go fatal error: out of memory @"
  expect summary_of("[Error: a] \{\n  code: 7\n}") == "node Error: a @"
}

test "a message may quote a trace of another style" {
  text = "Traceback (most recent call last):\n  File \"a.py\", line 1, in f\nJavaError: x\n\tat a.A.f(A.java:1)"
  expect summary_of(text) == "python JavaError: x / at a.A.f(A.java:1) @ f"
}

test "a .NET trace is refused, and not misread" {
  text = "System.InvalidOperationException: x\n   at Shop.Cart.Pay(String id) in /srv/Cart.cs:line 9\n   at Shop.Main()"
  expect parse(text) fails :no_trace
}

test "no jumble of a sample's lines makes its reader panic" (which: u8, picks: List<(u8, u8)>) {
  text = sample_texts()[which % samples.size]
  lines = text.lines()
  var jumble = ""
  for (start, length) in picks {
    for line in lines[start % lines.size..].first_items(length % 6 + 1) { jumble.add("{line}\n") }
  }

  _ = parse(jumble) catch e {
    expect e is :no_trace
    return
  }
}
