// Whatever a Go panic's indented message quotes, the page is the panic's.

import ../model { Exception, Run, Trace }
import ../stacktraces { Summary, TooSmall, parse, summarize }
import ./answers { page, shop, summary_of }
import ./drawn { LogLine, log_of, marked_crashes, misleading_lines }
import ./fixtures { goroutines, java_mark, node_mark, sample_texts }

test "a Go panic that quotes Python starts the page" {
  output = """
    panic: report failed: Traceback (most recent call last):
    \t  File "/srv/shop/child.py", line 1, in price
    \t    return cart['price']
    \tKeyError: 'price'

    goroutine 1 [running]:
    main.report()
    \t/srv/shop/main.go:5 +0xba
    main.main()
    \t/srv/shop/main.go:7 +0xf
    """
  expect page(output) == """
    panic: report failed: Traceback (most recent call last):
     | File "/srv/shop/child.py", line 1, in price
     | return cart['price']
     | KeyError: 'price'
     at main.report (/srv/shop/main.go:5)
     at main.main (/srv/shop/main.go:7)
    """
  expect parse(output).style is :go
}

test "a Go panic that quotes Java has its own frame, and no others" {
  output = """
    panic: price service: java.lang.IllegalStateException: no price
    \t\tat com.acme.Prices.find(Prices.java:3)
    \t\tat com.acme.Prices.serve(Prices.java:8)

    goroutine 1 [running]:
    main.checkout()
    \t/srv/shop/main.go:6 +0xb8
    """
  text = """
    panic: price service: java.lang.IllegalStateException: no price
     ... 2 message lines
     at main.checkout (/srv/shop/main.go:6)
    """
  expect summarize(output, shop, 130) == Summary { text, shown_frames: 1, omitted_frames: 0 }
  expect summarize(output, shop, 123) fails TooSmall { needed: 124 }
}

test "Node's mark in a Go panic's message isn't one" {
  output = """
    panic: render failed:
    \t/srv/shop/view.js:1
    \tcart.price
    \t     ^

    \tTypeError: no cart
    \t    at view (/srv/shop/view.js:1:6)

    goroutine 1 [running]:
    main.render()
    \t/srv/shop/main.go:9 +0x1d
    """
  expect page(output) == """
    panic: render failed:
     | /srv/shop/view.js:1
     | cart.price
     | ^
     | TypeError: no cart
     | at view (/srv/shop/view.js:1:6)
     at main.render (/srv/shop/main.go:9)
    """
}

test "a goroutine in a Go panic's message isn't the one that crashed" {
  output = """
    panic: worker died: panic: no price

    \tgoroutine 1 [running]:
    \tmain.price()
    \t\t/srv/shop/worker.go:3 +0x32

    goroutine 1 [running]:
    main.watch()
    \t/srv/shop/main.go:6 +0xb8
    """
  expect page(output) == """
    panic: worker died: panic: no price
     | goroutine 1 [running]:
     | main.price()
     | /srv/shop/worker.go:3 +0x32
     at main.watch (/srv/shop/main.go:6)
    """
  expect parse(output).others.is_empty()
}

test "a Go panic starts the page even if its message starts with a line break" {
  output = "panic: \n\tfatal error: child\n\ngoroutine 1 [running]:\nmain.f()\n\ta.go:1"
  expect page(output) == "panic:\n | fatal error: child\n at main.f (a.go:1)"
}

test "a quoted panic's repeat isn't a repeat of the one that quotes it" {
  headline = "panic: worker died: panic: a [recovered, repanicked]"
  output = "{headline}\n\texit status 2\n\ngoroutine 1 [running]:\nmain.f()\n\ta.go:1"
  expect page(output) == "{headline}\n | exit status 2\n at main.f (a.go:1)"
}

// What a panic's message may quote. A drawn quote is some of these, each from any of its lines on.
fn quotable() -> List<Text> {
  sample_texts() + marked_crashes + misleading_lines + [
    "fatal error: x\n\nruntime stack:\nf()\n\ta.go:1\n...7 frames elided...\n...additional frames elided...",
    "panic: a [recovered, repanicked]\nexit status 2",
    "panic: \nbelow an empty line",
  ]
}

test "whatever a Go panic quotes is its message, and it has the Go program's stacks" (
  log: List<LogLine>,
  picks: List<(u8, u8)>,
  starts_empty: Bool,
) {
  texts = quotable()
  var quote = if starts_empty { "\n" } else { "" }
  for (which, start) in picks {
    lines = "{texts[which % texts.size]}\n".lines()
    quote.add(lines[start % lines.size..].join("\n") + "\n")
  }

  // Without braces, none of it is a Node error's properties.
  message = "panic: {quote.replace(`{`, "(")}the end"
  var chain = List<Exception>()
  for line in message.lines().filter(line => not line.is_blank()) {
    if line.trim_start().starts_with("panic: ") {
      chain.push(Exception { headline: line.trim(), runs: [Run.of("main.f", "a.go:1")] })
    } else {
      chain[chain.size - 1].details.push(line.trim())
    }
  }

  // With no mark, a logged line that starts as a crash does would be taken for it. So would a
  // stack's header, above a panic that has only one line.
  above = if quote.is_empty() {
    ""
  } else {
    log_of(log).replace("panic: logged", "").replace("fatal error: logged", "")
  }

  others = [Exception { headline: "goroutine 2 [select]:", runs: [Run.of("main.g", "a.go:2")] }]
  expect parse("{above}{message.replace("\n", "\n\t")}\n\n{goroutines}")
    == Trace { style: :go, chain, others }

  braced = parse("{above}panic: {quote.replace("\n", "\n\t")}the end\n\n{goroutines}")
  expect braced.style is :go and braced.others == others
  expect braced.chain[0].headline.replace(`{`, "(") == chain[0].headline
  expect braced.chain.all(each_panic => each_panic.runs == chain[0].runs)
}

test "a panic's own line is Go's, even with no message below it" {
  headline = "panic: Traceback (most recent call last):"
  expect summary_of("{headline}\n\n{goroutines}") == "go {headline} @ main.f"
}

const java_quote = "panic: a\n\t\tat a.A.f(A.java:1)"

test "a logged panic doesn't keep a later one from quoting" {
  expect summary_of("panic: logged\nup\n{java_quote}\n\n{goroutines}")
    == "go panic: logged / up @ main.f < panic: a / at a.A.f(A.java:1) @ main.f"
}

test "a mark that's passed over doesn't keep a later panic from quoting" {
  expect summary_of("{node_mark}Error: logged\n{java_quote}\n\n{goroutines}")
    == "go panic: a / at a.A.f(A.java:1) @ main.f"
}

test "a panic with an indented message has the page, whatever comes before its goroutine" {
  expect summary_of("{java_quote}\nCaused by: a.B\n\tat a.B.g(B.java:1)\n\n{goroutines}")
    == "go panic: a / at a.A.f(A.java:1) / Caused by: a.B / at a.B.g(B.java:1) @ main.f"
}

test "a repeat is still read at the end of a message that has several lines" {
  expect summary_of("panic: a\n\tb [recovered, repanicked]\n\n{goroutines}")
    == "go panic: a / b [recovered, repanicked] @ main.f < the same panic again @ main.f"
}

test "a panic below a frame or a mark, or with no goroutine of its own, has no hold on its lines" {
  (text, wanted) = each(
    ("a.E\n\tat a.A.g(A.java:2)\n{java_quote}\n{goroutines}", "java a.E @ a.A.g a.A.f"),
    ("{java_mark}a.E\n{java_quote}\n{goroutines}", "java a.E / panic: a @ a.A.f"),
    ("panic: logged\n{java_mark}a.E\n{java_quote}\n{goroutines}", "java a.E / panic: a @ a.A.f"),
    ("{node_mark}panic: a\n    at f (a.js:1:1)\n{goroutines}", "node panic: a @ f"),
    (" {java_quote}\n{goroutines}", "java panic: a @ a.A.f"),
    ("{java_quote}\n {goroutines.replace("\n", "\n ")}", "java panic: a @ a.A.f"),
    ("goroutine 7 [running]:\n{java_quote}", "go (unknown error) @"),
    ("{java_quote}\ngoroutine leak found", "java panic: a @ a.A.f"),
  )
  expect summary_of(text) == wanted
}

test "a panic that quotes frames, above a marked crash, is only a log" {
  crash = marked_crashes[each(0..marked_crashes.size)]
  expect parse("{java_quote}\ngoroutine 7 [running]:\n{crash}") == parse(crash)
}

test "with its indentation stripped, a panic's quote is taken for the trace" {
  (quote, wanted) = each(
    (
      "File \"a.py\", line 1, in q\nKeyError",
      "python KeyError / goroutine 1 [running]: / main.f() / a.go:1 @ q",
    ),
    ("at a.A.q(A.java:1)", "java panic: a @ a.A.q"),
    ("at q (a.js:1:1)", "node panic: a @ q"),
    ("goroutine 1 [running]:\nq()\nq.go:1", "go panic: a @ q"),
  )
  expect summary_of("panic: a\n{quote}\n\ngoroutine 1 [running]:\nmain.f()\na.go:1") == wanted
}
