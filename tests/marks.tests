// Where a trace starts: a runtime's mark, and the log lines and messages that could pass for one.

import ../model { Exception, OneLine, Run }
import ../stacktraces { TooSmall, parse, summarize }
import ../styles/any_style { printable }
import ./answers { as_compose, expect_page, page, shop, summary_of }
import ./drawn { LogLine, Name, log_of, marked_crashes, message_of, misleading_lines, name_text }
import ./fixtures { java_mark, java_sample, node_mark, node_sample, sample_texts, samples }

test "an error that was only logged doesn't take a Node crash's place" {
  output = """
    Error: cache miss for cart 7
    GET /cart/7 200
    /srv/shop/cart.js:3
      return c.item.price
                    ^

    TypeError: Cannot read properties of undefined (reading 'price')
        at price (/srv/shop/cart.js:3:17)
        at Module._compile (node:internal/modules/cjs/loader:1781:14)
    """
  expect summarize(output, shop, 120).text == """
    TypeError: Cannot read properties of undefined (reading 'price')
     at price (/srv/shop/cart.js:3:17)
     ... 1 frame
    """
  expect summarize(output, shop, 111) fails TooSmall { needed: 112 }
}

test "an error or a cause that was only logged isn't part of a Java crash" {
  log = each(
    "java.net.SocketTimeoutException: Read timed out\nprice service is back",
    "12:00:00 WARN price lookup failed, will retry\nCaused by: java.net.SocketTimeoutException: Read timed out",
  )
  output = """
    {log}
    Exception in thread "main" java.lang.NullPointerException: cart is null
    \tat com.acme.Shop.pay(Shop.java:17)
    """
  expect page(output) == """
    java.lang.NullPointerException: cart is null
     at com.acme.Shop.pay (Shop.java:17)
    """
  expect parse(output).chain.size == 1 and parse(output).others.is_empty()
}

test "a caret in a message isn't a mark" {
  output = """
    QueryError: syntax error near FRM
    SELECT id FRM carts
              ^

    check the query
        at load (/srv/shop/db.js:8:3)
    """
  expect page(output) == """
    QueryError: syntax error near FRM
     | SELECT id FRM carts
     | ^
     | check the query
     at load (/srv/shop/db.js:8:3)
    """
}

test "with no mark, a message may quote another error" {
  output = """
    12:00:02 ERROR request failed
    java.lang.IllegalStateException: bad reply
    TypeError: x is undefined
    \tat com.acme.Shop.pay(Shop.java:17)
    """
  expect page(output) == """
    java.lang.IllegalStateException: bad reply
     | TypeError: x is undefined
     at com.acme.Shop.pay (Shop.java:17)
    """
}

test "a Java error of any name keeps the first line of its message" {
  output = """
    Exception in thread "main" com.acme.Shop$Declined: card refused
    by the bank
    \tat com.acme.Shop.price(Shop.java:9)
    """
  expect page(output) == """
    com.acme.Shop$Declined: card refused
     | by the bank
     at com.acme.Shop.price (Shop.java:9)
    """
}

test "a Node error of any name keeps the first line of its message" {
  output = """
    /srv/shop/pay.js:2
      throw new Declined(why)
      ^

    Declined: card refused
    by the bank
        at pay (/srv/shop/pay.js:2:9)
    """
  expect page(output) == """
    Declined: card refused
     | by the bank
     at pay (/srv/shop/pay.js:2:9)
    """
}

test "a Go crash on a signal starts with the signal" {
  output = """
    SIGSEGV: segmentation violation
    PC=0x48b472 m=0 sigcode=1 addr=0x0
    signal arrived during cgo execution

    goroutine 1 gp=0x1c62034d01e0 m=0 mp=0x55b620 [syscall]:
    main.price(...)
    \t/srv/shop/main.go:6
    """
  expect page(output) == """
    SIGSEGV: segmentation violation
     | PC=0x48b472 m=0 sigcode=1 addr=0x0
     | signal arrived during cgo execution
     at main.price (/srv/shop/main.go:6)
    """
}

test "no one log line above a marked crash changes its trace" {
  crash = marked_crashes[each(0..marked_crashes.size)]
  line = misleading_lines[each(0..misleading_lines.size)]
  expect parse("{line}\n{crash}") == parse(crash)
}

test "no log above a marked crash changes its trace" (log: List<LogLine>) {
  for crash in marked_crashes { expect parse(log_of(log) + crash) == parse(crash) }
}

test "a log's words below a goroutine's header aren't a frame" {
  words = each("connecting (2 of 3)\n12:00:01", "connecting (2 of 3)\ndb:5432", "stop()\n12:00:01")
  expect parse("goroutine 7 [running]:\n{words}\n{java_sample}") == parse(java_sample)
}

test "a mark's first line doesn't make a Go frame of the log line above it" {
  expect parse("goroutine 7 [running]:\nstop()\n{node_sample}") == parse(node_sample)
}

test "of several marks, the first counts" {
  expect summary_of("{java_mark}a.AError\n{java_mark}a.BError\n\tat a.B.f(B.java:1)")
    == "java a.AError / a.BError @ a.B.f"
  expect summary_of("{node_mark}Error: a\n{node_mark}Error: b\n    at f (a.js:1:1)")
    == "node Error: a / a.js:1 / throw e / ^ / Error: b @ f"
  expect summary_of("{node_mark}Error: a\n{java_mark}a.BError").starts_with("node Error: a /")
  expect summary_of("{java_mark}a.AError\n{node_mark}Error: b").starts_with("java a.AError /")
}

test "a mark below a frame doesn't count" {
  (first, wanted) = each(
    ("a.AError\n\tat a.A.f(A.java:1)", "java a.AError @ a.A.f"),
    ("a.AError\n\tat a.A.f(SourceFile)", "java a.AError @ a.A.f"),
    ("Traceback (most recent call last):\n  File \"a.py\", line 1, in f\nE: x", "python E: x"),
    ("panic: a\ngoroutine 1 [running]:\nmain.f()\n\ta.go:1", "go panic: a @ main.f"),
    ("Error: a\n    at f (a.js:1:1)", "node Error: a @ f"),
  )
  expect summary_of("{first}\n{java_mark}a.BError\n\tat a.B.f(B.java:1)").starts_with(wanted)
}

test "a mark above only another runtime's frames doesn't hide them" {
  expect summary_of("a.AError: x\n{node_mark}Error: y\n\tat a.A.f(A.java:1)\nCaused by: a.B")
    == "java a.B @ < a.AError: x / a.js:1 / throw e / ^ / Error: y @ a.A.f"
  text = sample_texts()[each(0..samples.size)]
  if parse(text).style is not :java { expect parse("{java_mark}a.AError\n{text}") == parse(text) }
}

test "Node's mark may name any file" {
  file = each("/srv/my shop/a.js", `C:\my shop\a.js`, "file:///a.mjs", "node:events", "[eval]")
  source = each("", "  at a.b(c)", "Error: source")
  expect summary_of("Error: log\n{file}:12\n{source}\n\t ^^^\nError: a\n    at f (a.js:1:1)")
    == "node Error: a @ f"
}

test "far along a line, Node's mark has no room for its carets" {
  error = "Error: a\n    at f (a.js:1:1500)"
  expect summary_of("Error: log\na.js:1\nbundle\n{" ".repeat(1020)}\n\n{error}")
    == "node Error: a @ f"
  expect summary_of("Error: outer\na.js:1\nquoted\n \n\n{error}").starts_with("node Error: outer /")
}

test "a mark with no error after it isn't one" {
  expect summary_of("Error: a\n{node_mark}    at f (a.js:1:1)")
    == "node Error: a / a.js:1 / throw e / ^ @ f"
  expect parse(each(node_mark, java_mark)) fails :no_trace
}

expect summary_of("a.LoggedError\n{java_mark}\na.AError\n\tat a.A.f(A.java:1)")
  == "java a.AError @ a.A.f"

test "a marked error has its own first line, all of its message and its stack" (
  log: List<LogLine>,
  name: Name,
  words: Text,
  picks: List<u8>,
) {
  headline = "{name_text(name)}: Refused: {printable(words).replace("\n", " ")}."
  details = message_of(picks)
  error = ([headline] + details).join("\n")
  for (mark, frame, run) in [
    (java_mark, "\tat a.A.f(A.java:1)", Run.of("a.A.f", "A.java:1")),
    (node_mark, "    at f (a.js:1:1)", Run.of("f", "a.js:1:1")),
  ] {
    parsed = parse("{log_of(log)}{mark}{error}\n{frame}")
    expect parsed.chain == [Exception { headline, details, runs: [run] }]
    expect parsed.others.is_empty()
  }
}

test "a marked error with no frames has its own first line and all of its message" (
  log: List<LogLine>,
  name: Name,
  picks: List<u8>,
) {
  headline = "{name_text(name)}: Refused"

  // With only another runtime's frame below it, the mark wouldn't count.
  details = message_of(picks).filter(line => not line.starts_with("File "))
  for mark in [java_mark, node_mark] {
    expect parse(log_of(log) + mark + ([headline] + details).join("\n")).chain
      == [Exception { headline, details }]
  }
}

expect summary_of("{node_mark}<ref *1> Declined: a\nb\n    at f (a.js:1:1)")
  == "node Declined: a / b @ f"

expect summary_of("{node_mark}[shop] Declined: items [1]\nb\n    at f (a.js:1:1)")
  == "node [shop] Declined: items [1] / b @ f"

// The last three are how Go words a signal that has no name, and an exception on Windows.
const signals: List<Text> = [
  "SIGSEGV: segmentation violation",
  "SIGQUIT: quit",
  "SIGUSR1: user-defined signal 1",
  "signal 34",
  "Signal 70",
  "Exception 0xc0000005 0x0 0x0 0x7ff6",
]

test "a Go crash on any signal has that line, all of its message and its stack" (
  log: List<LogLine>,
  picks: List<u8>,
) {
  details: List<OneLine> = ["PC=0x48b472 m=0 sigcode=1"]
    + message_of(picks).filter(line => not line.starts_with("goroutine "))
  stack = "goroutine 1 [syscall]:\nmain.f()\n\ta.go:1"
  for headline in signals {
    parsed = parse("{log_of(log)}{headline}\n{details.join("\n")}\n\n{stack}")
    expect parsed.chain == [Exception { headline, details, runs: [Run.of("main.f", "a.go:1")] }]
    expect parsed.others.is_empty()
  }
}

test "a signal below a panic's frames isn't a mark" {
  text = "panic: a\ngoroutine 1 [running]:\nmain.f()\n\ta.go:1\nSIGABRT: abort\nPC=0x1 m=0"
  expect summary_of(text) == "go panic: a @ main.f"
}

test "Java threads that die together have a page with no labels" {
  labels = List.filled_by(each(2, 32), at => "Exception in thread \"pool-1-thread-{at + 1}\" ")
  output = """
    {labels.join("")}java.lang.IllegalStateException: no database
    \tat com.acme.Shop.price(Shop.java:4)
    java.lang.IllegalStateException: no database
    \tat com.acme.Shop.stock(Shop.java:6)
    """
  wanted = """
    java.lang.IllegalStateException: no database
     at com.acme.Shop.price (Shop.java:4)
    Also: java.lang.IllegalStateException: no database
     at com.acme.Shop.stock (Shop.java:6)
    """
  expect expect_page(output, wanted) == 1
}

test "wherever threads' labels land, many are read as one is, and none is paged" (
  places: List<(u8, u8, Bool)>,
) {
  quoted = "a.Declined: saw Exception in thread \"t\" a.B"
  crash = each(java_sample.cut_text("\" ").1 else "", "{quoted}\n\tat a.A.f(A.java:1)", quoted)
  var one = "{crash}\n{crash}".lines().map(line => copy line)
  var many = copy one
  for (place, count, is_alone) in [(u8(0), u8(1), false)] + places {
    at = place % one.size
    end = if is_alone { "\n" } else { "" }
    labels = List.filled_by(Int(count) + 1, thread => "Exception in thread \"pool {thread}\" ")
    one[at] = "{labels[0]}{end}{one[at]}"
    many[at] = "{labels.join("")}{end}{many[at]}"
  }

  (output, wanted) = (many.join("\n"), one.join("\n"))
  expect parse(output) == parse(wanted)
  expect parse(as_compose(output), :compose) == parse(as_compose(wanted), :compose)

  text = summarize(output, shop, Int.max_value()).text
  expect not text.contains("\"pool ") and text.contains(quoted) == crash.contains(quoted)
}
