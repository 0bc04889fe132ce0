// Pieces of crashes for the tests to put together.

pub const samples = embed "../samples/"
pub const java_sample: Str = embed "../samples/java.txt"
pub const node_sample: Str = embed "../samples/node.txt"

pub fn sample_texts() -> List<Text> { samples.map(((_, bytes)) => bytes.utf8_lossy()) }

// An error's first line goes straight after one of these.
pub const java_mark = "Exception in thread \"main\" "
pub const node_mark = "a.js:1\nthrow e\n^\n\n"

pub const java_frame = "\tat a.A.f(A.java:1)"
pub const node_frame = "    at f (a.js:1:1)"

// This goes straight after a crash's last line.
pub const node_closing = "\n\nNode.js v22.23.2\n"

pub const python_crash =
  "Traceback (most recent call last):\n  File \"a.py\", line 1, in f\nValueError: b"

pub const goroutines =
  "goroutine 1 [running]:\nmain.f()\n\ta.go:1\n\ngoroutine 2 [select]:\nmain.g()\n\ta.go:2"

// As a logger that strips the indentation would write it.
pub fn flattened(text: Str) -> Text { text.lines().map(line => "{line.trim()}\n").join("") }
