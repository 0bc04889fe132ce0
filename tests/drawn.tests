// Makes logs, messages and properties of the numbers that a test draws.

import ../model { Exception, OneLine }
import ./fixtures { goroutines, java_mark, java_sample, node_sample, python_crash }

// Lines that a reader would act on if they were part of a trace. None is a frame, and no run of
// them makes a mark.
pub const misleading_lines: List<Text> = [
  "",
  "GET /cart/7 200",
  "Error: cache miss",
  "java.net.SocketTimeoutException: Read timed out",
  "12:00:00 WARN a.RetryException: again",
  "Caused by: a.LoggedError: x",
  "\tSuppressed: a.LoggedError: x",
  "\t... 3 more",
  "\t... 0 more",
  "  [cause]: Error: logged",
  "[Error: logged] \{",
  "    ... 2 lines matching cause stack trace ...",
  "  at least one retry is left",
  "  at 12:00:01 worker.start(ok)",
  "Traceback (most recent call last):",
  "During handling of the above exception, another exception occurred:",
  "panic: logged",
  "fatal error: logged",
  "goroutine 7 [running]:",
  "connecting (2 of 3)",
  "SIGHUP: reloading",
  "registers follow\nPC=0x10",
  "WARN it said Exception in thread \"main\" a.AError",
  "12:00:01\nSELECT id FRM carts\n          ^",
  "QueryError: near line:1\nSELECT id FRM carts\n          ^",
]

pub type LogLine = misleading(u8) | other(Text)

pub fn log_of(lines: [LogLine]) -> Text {
  lines
    .map(line => match line {
      :misleading(at) => "{misleading_lines[at % misleading_lines.size]}\n"
      :other(text) => "INFO {text.replace("\n", " ")}.\n"
    })
    .join("")
}

pub const marked_crashes: List<Text> = [
  java_sample,
  node_sample,
  "Exception in thread \"main\" java.lang.OutOfMemoryError: Java heap space",
  "Exception in thread \"main\" a.AError: no frames of its own\nCaused by: a.B\n\tat a.B.f(B.java:1)",
  "node:internal/process/promises:394\n    triggerUncaughtException(err);\n    ^\n\n[Error: ENOENT] \{\n  errno: -2\n}",
  "SIGQUIT: quit\nPC=0x48bf21 m=0 sigcode=0\n\ngoroutine 1 [running]:\nmain.f()\n\ta.go:1",
  "SIGABRT: abort\nPC=0x48bf21 m=0 sigcode=0",
]

pub type Name = declined | lowercase | like_a_label | error

pub table name_text(name: Name) -> Str {
  :declined     => "Declined"
  :lowercase    => "shop.Cart$refusal"
  :like_a_label => "cause"
  :error        => "TypeError"
}

// Lines that a message may have, though they could pass for its start or its end.
const quoted_lines: List<OneLine> = [
  "by the bank",
  "TypeError: x is undefined",
  "12:00:00 WARN a.RetryException: again",
  "[Error: quoted]",
  "got [Object: null prototype] \{",
  "at least one retry is left",
  "Traceback (most recent call last):",
  "File \"a.py\", line 1, in f",
  "goroutine 7 [running]:",
  "panic: quoted",
  "... 3 more",
  "... 1 common frames omitted",
  "... 0 more",
  "[Previous line repeated 2 more times]",
  "...2 frames elided...",
  "^",
]

pub fn message_of(picks: [u8]) -> List<OneLine> {
  picks.map(at => quoted_lines[at % quoted_lines.size])
}

// Values as Node prints them, where % stands for a secret.
pub const property_values: List<Text> = [
  "true",
  "'%'",
  "'got TypeError: %'",
  "'[cause]: Error: %'",
  "'Error: %\\n' +\n    '    at f (%.js:1:1)'",
  "[ '%' ]",
  "[\n    '%'\n  ]",
  `Socket [Stream] { id: '%' }`,
  "\{\n    cause: Socket [Stream] \{\n      id: '%'\n    }\n  }",
  `[Error] { id: '%' }`,
  "[Error: %\n  TypeError: %] \{\n    id: '%'\n  }",
]

pub const property_keys: List<Text> = ["token", "lastError", "ValidationErrors", "'x-api-key'"]

pub fn drawn_properties(picks: [(u8, u8)]) -> Text {
  picks
    .map(((key, value)) => {
      "  {property_keys[key % property_keys.size]}: {property_values[value % property_values.size]},\n"
    })
    .join("")
    .replace("%", "secret")
}

pub fn braces_with(picks: [(u8, u8)]) -> Text {
  " \{\n{drawn_properties(picks)}  token: 'secret'\n}"
}

// Each reader can be given a Node error, where # is. It's in a message, or quotes the trace.
pub const around_node: List<Text> = [
  "Error: Command failed\n{python_crash}\n#",
  "{python_crash}\nshop started\n#\nshop stopped",
  "{java_mark}a.AError: child failed\n#\n\tat a.A.f(A.java:1)",
  "a.AError\n\tat a.A.f(A.java:1)\nCaused by: a.B: child failed\n#\n\t... 1 more",
  "SIGABRT: abort\nPC=0x1 m=0\n#\n\n{goroutines}",
]
