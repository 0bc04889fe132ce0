// Lines such as "... 12 more": where they count frames, and where they're only text.

import ../stacktraces { Summary, summarize }
import ./answers { page, shop, summary_of }
import ./fixtures { java_mark, samples }

test "a count that's out of range is a line of the message that it's in" {
  output = """
    Exception in thread "main" java.lang.IllegalArgumentException: unknown items: tea, jam
    ... 0 more
    \tat com.acme.Shop.load(Shop.java:13)
    """
  expect page(output) == """
    java.lang.IllegalArgumentException: unknown items: tea, jam
     | ... 0 more
     at com.acme.Shop.load (Shop.java:13)
    """
}

test "below a trace, a count that's out of range is a log line" {
  output = """
    java.lang.IllegalStateException: no price
    \tat com.acme.Shop.price(Shop.java:9)
    12:00:01 INFO rows still to import:
    ... 5000000000 more
    """
  expect page(output) == """
    java.lang.IllegalStateException: no price
     at com.acme.Shop.price (Shop.java:9)
    """
}

test "a marked Java error's message doesn't invent frames" {
  output = """
    Exception in thread "main" java.lang.IllegalArgumentException: unknown items: tea, jam
    ... 3 more
    \tat com.acme.Shop.load(Shop.java:13)
    """
  text = """
    java.lang.IllegalArgumentException: unknown items: tea, jam
     | ... 3 more
     at com.acme.Shop.load (Shop.java:13)
    """
  expect summarize(output, shop, 480) == Summary { text, shown_frames: 1, omitted_frames: 0 }
}

test "a cause's count is still a count" {
  output = """
    Exception in thread "main" java.lang.RuntimeException: import failed
    Caused by: java.io.IOException: disk full
    ... 3 more
    """
  expect page(output) == """
    java.io.IOException: disk full
     ... 3 frames not in the input
    Led to: java.lang.RuntimeException: import failed
    """
}

expect summary_of("log\n{java_mark}a.AError\n\t... 0 more") == "java a.AError / ... 0 more @"

test "outside a marked error's message, Java's count is a count" {
  (above, wanted) = each(
    ("a.AError", "a.AError @ ?*3"),
    ("{java_mark}a.AError\n\tat a.A.f(A.java:1)", "a.AError @ a.A.f ?*3"),
    ("{java_mark}a.AError\n\t... suppressed 2 lines", "a.AError @ ?*2 ?*3"),
    ("{java_mark}a.AError\nCaused by: a.B: b", "a.B: b @ ?*3 < a.AError @"),
    ("{java_mark}a.AError\n\tSuppressed: a.B: b", "a.AError @"),
    ("{java_mark}a.AError\n\tSuppressed: [CIRCULAR REFERENCE: a.AError]", "a.AError @ ?*3"),
  )
  expect summary_of("{above}\n\t... 3 more") == "java {wanted}"
}

// Every style's abbreviations, with # for a number.
const abbreviations: List<Text> = [
  "... # more",
  "... # common frames omitted",
  "... suppressed # lines",
  "[Previous line repeated # more times]",
  "[Previous line repeated # more time]",
  "... # lines matching cause stack trace ...",
  "... collapsed # duplicate lines matching above lines ...",
  "... collapsed # duplicate lines matching above 1 lines 2 times...",
  "... collapsed 2 duplicate lines matching above # lines 2 times...",
  "...# frames elided...",
]

const bad_counts: List<Text> = ["0", "00", "4294967296", "99999999999999999999"]

// Adds a line above another, with the same indent.
fn with_line(output: Str, place: Int, added: Str) -> Text {
  lines = output.lines()
  at = place % lines.size
  indent = lines[at].trim_suffix(lines[at].trim_start())
  (lines[..at] + ["{indent}{added}"] + lines[at..]).join("\n")
}

test "a line whose count is out of range is read as other text in its place would be" (
  place: u8,
  pick: u8,
) {
  sample = samples[each(0..samples.size)].1.utf8_lossy()
  number = bad_counts[pick % bad_counts.size]
  for abbreviation in abbreviations {
    line = abbreviation.replace("#", number)

    // In capitals it has the same shape, but isn't an abbreviation.
    wanted = summarize(with_line(sample, place, line.upper_ascii()), shop, Int.max_value())
    words = line.trim_prefix("[").trim_suffix("]")
    expect summarize(with_line(sample, place, line), shop, Int.max_value())
      == Summary { ..wanted, text: wanted.text.replace(words.upper_ascii(), words) }
  }
}

test "no numbers get a crash refused, wherever they are and whatever they add up to" (
  counts: List<(u8, u8)>,
) {
  numbers: List<Text> = bad_counts + ["1", "2147483648", "4294967295"]
  var output = samples[each(0..samples.size)].1.utf8_lossy()
  for (place, pick) in counts.first_items(8) {
    for abbreviation in abbreviations {
      output = with_line(output, place, abbreviation.replace("#", numbers[pick % numbers.size]))
    }
  }

  expect summarize(output, shop, 480) succeeds
}
