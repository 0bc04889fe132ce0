// Short ways for a test to get an input's page, or a sketch of its trace.

import ../stacktraces { Prefix, parse, summarize }
import ../styles/helpers { sketches }
import ./fixtures { goroutines }

pub const shop: List<Prefix> = ["com.acme", "/srv/shop"]

pub fn page(output: Str) -> Text { summarize(output, shop, 480).text }

pub fn as_compose(output: Str) -> Text { output.lines().map(line => "shop-1  | {line}\n").join("") }

// Expects this page from the bare text and from a log. Returns the log's count of starts.
pub fn expect_page(output: Str, wanted: Str) -> Int {
  logged = summarize(as_compose(output), shop, 480, :compose)
  expect page(output) == wanted
  expect logged.text == wanted
  logged.starts
}

// A trace's style and its chain, as in "java a.B @ g < a.A @ f".
pub fn summary_of(text: Str) -> Text {
  parsed = parse(text)
  "{parsed.style.name} {sketches(parsed.chain).join(" < ")}"
}

// The same, of a Go panic that quotes this text.
pub fn quoted(text: Str) -> Text {
  summary_of("panic: {text.replace("\n", "\n\t")}\n\n{goroutines}")
}
