import ./tests/answers { as_compose, expect_page, page, shop }
import ./tests/fixtures { java_sample, node_sample, samples }

expect parse(java_sample).chain.size == 3
expect parse(each("", "all is well\n", "meet me at noon (or so)")) fails :no_trace

test "a short page has the deepest cause and the company's frames, restored ones too" {
  expect summarize(java_sample, ["com.acme"], 300).text == """
    java.lang.NumberFormatException: For input string: "12.50"
     ... 3 frames
     at com.acme.shop.Checkout.price (Checkout.java:8)
     ... 1 frame
     at com.acme.shop.Checkout.pay (Checkout.java:12)
     at com.acme.shop.Checkout.main (Checkout.java:15)
     ... 11 frames, 1 message line, 2 causes, 2 other stacks
    """
}

test "the first company frame may be one that the input abbreviates" {
  output = """
    a.OuterException: x
      at com.acme.Cart.pay(Cart.java:9)
      at java.lang.Thread.run(Thread.java:833)
    Caused by: a.Inner
      at a.Pool.get(Pool.java:1)
      ... 2 more
    """
  expect summarize(output, ["com.acme"], 0) fails TooSmall { needed: 79 }
  expect summarize(output, ["com.acme"], 79) == Summary {
    text: "a.Inner\n ... 1 frame\n at com.acme.Cart.pay (Cart.java:9)\n ... 3 frames, 1 cause",
    shown_frames: 1,
    omitted_frames: 4,
  }
}

const python_sample: Str = embed "samples/python.txt"

test "a Python page has the company's frames and folds their recursion" {
  expect summarize(python_sample, ["/srv/shop"], 260).text == """
    json.decoder.JSONDecodeError: Expecting property name enclosed in double quotes: line 1 column 2 (char 1)
     ... 3 frames
     at load (/srv/shop/shop.py:4)
     at load (/srv/shop/shop.py:3)
     ... 8 frames repeating the last 1
     ... 4 frames, 1 message line, 2 causes
    """
}

test "a Node page has the deepest cause's company frames" {
  expect summarize(node_sample, ["/srv/shop"], 160).text == """
    TypeError: Invalid URL
     ... 1 frame
     at price (/srv/shop/shop.js:1:28)
     at cart (/srv/shop/shop.js:2:25)
     ... 26 frames, 1 message line, 2 causes
    """
}

const go_sample: Str = embed "samples/go.txt"

test "a Go page starts with the first panic, which leads to the second" {
  expect summarize(go_sample, ["main"], 300).text == """
    panic: runtime error: index out of range [3] with length 0 [recovered]
     at main.(*Cart).price (./m.go:4)
     at main.pay (./m.go:9)
     at main.main (./m.go:11)
    Led to: panic: checkout failed
     | in row 7
     at main.pay.func1 (./m.go:8)
     at panic (runtime/panic.go:860)
     ... 3 frames shared with its cause
    """
}

test "a wrapper's long message doesn't keep the only company frame off the page" {
  message = "Max retries exceeded.".repeat(10)
  output = """
    Traceback (most recent call last):
      File "/lib/urllib3/connection.py", line 85, in connect
    ConnectionRefusedError: [Errno 111]

    During handling of the above exception, another exception occurred:

    Traceback (most recent call last):
      File "/srv/shop/cart.py", line 9, in pay
      File "/lib/requests/api.py", line 59, in get
    ConnectionError: {message}
    """
  expect summarize(output, ["/srv/shop"], 140).text == """
    ConnectionRefusedError: [Errno 111]
     ... 1 frame
    Led to: ConnectionError
     ... 1 frame, 1 message line
     at pay (/srv/shop/cart.py:9)
    """
  expect summarize(output, ["/srv/shop"], 999).text.contains("ConnectionError\n | {message}\n")
}

test "a Node error's properties stay off the page when a Go panic quotes it" {
  output = """
    panic: render failed: Error: no cart
    \t    at view (/srv/shop/view.js:1:6) \{
    \t  token: 'secret',
    \t  [cause]: Error: refused
    \t      at get (/srv/shop/api.js:2:3)
    \t}
    \texit status 1

    goroutine 1 [running]:
    main.render()
    \t/srv/shop/main.go:9 +0x1d
    """
  expect page(output) == """
    panic: render failed: Error: no cart
     | at view (/srv/shop/view.js:1:6) \{
     | [cause]: Error: refused
     | at get (/srv/shop/api.js:2:3)
     | }
     | exit status 1
     at main.render (/srv/shop/main.go:9)
    """
}

test "no bytes in a message or a frame can start a line of the page" (junk: List<u8>, place: u16) {
  (_, output) = samples[each(0..samples.size)]
  at = place % output.size
  damaged = concat([output[..at], junk, each("\r", "\r\n", "\n"), "forged", output[at..]])
  text = summarize(damaged, shop, Int.max_value()).text catch ParseError(_) { return }
  expect not text.has('\r')
  for line in text.lines()[1..] {
    expect [" at ", " ... ", " | ", "Led to: ", "Also: "].any(start => line.starts_with(start))
  }
}

// These are all the characters that Unicode's rules (UAX 14) always break a line at, apart from LF.
test "a page has no line breaks but its own, wherever the input has one" (place: u16) {
  (_, output) = samples[each(0..samples.size)]
  at = place % output.size
  line_break = each("\u{b}", "\u{c}", "\r", "\u{85}", "\u{2028}", "\u{2029}")
  damaged = concat([output[..at], line_break, output[at..]])
  text = summarize(damaged, shop, Int.max_value()).text catch ParseError(_) { return }
  expect not text.contains(line_break)
}

fn hiding(output: Str, hidden: [Prefix], limit: Int = 480) -> Summary {
  summarize(output, shop, limit, hidden_prefixes: hidden)
}

const no_cart = """
  TypeError: no cart
      at total (/srv/shop/cart.js:2:6)
      at Module._compile (node:internal/modules/cjs/loader:1781:14)
      at Module.load (node:internal/modules/cjs/loader:1505:32)
      at node:internal/main/run_main_module:36:49
  """

test "hidden frames are only counted, however much room there is" {
  text = """
    TypeError: no cart
     at total (/srv/shop/cart.js:2:6)
     ... 3 frames
    """
  expect hiding(no_cart, ["node:internal"], each(480, Int.max_value()))
    == Summary { text, shown_frames: 1, omitted_frames: 3 }
  expect parse(no_cart).chain[0].runs.size == 4
}

test "a hidden prefix that matches no frame changes nothing" {
  summary = hiding(no_cart, ["org.spring"])
  expect summary == summarize(no_cart, shop, 480) and summary.shown_frames == 4
}

test "a hidden prefix covers the company's frames too, and matches whole words" {
  output = """
    java.lang.IllegalStateException: no price
    \tat com.acme.Shop.price(Shop.java:9)
    \tat com.acme.trace.Span.wrap(Span.java:30)
    \tat jdk.internal.reflect.Accessor.invoke(Accessor.java:77)
    \tat com.acme.tracer.Job.run(Job.java:4)
    """
  expect hiding(output, ["com.acme.trace", "jdk.internal"]).text == """
    java.lang.IllegalStateException: no price
     at com.acme.Shop.price (Shop.java:9)
     ... 2 frames
     at com.acme.tracer.Job.run (Job.java:4)
    """
}

test "a hidden frame's room goes to others, such as the dependencies inside its folder" {
  output = """
    Traceback (most recent call last):
      File "/usr/lib/python3.11/site-packages/flask/app.py", line 902, in dispatch
      File "/srv/shop/cart.py", line 3, in price
      File "/usr/lib/python3.11/json/decoder.py", line 337, in decode
    ValueError: bad cart
    """
  expect hiding(output, ["/usr/lib/python3.11"], 140).text == """
    ValueError: bad cart
     ... 1 frame
     at price (/srv/shop/cart.py:3)
     at dispatch (/usr/lib/python3.11/site-packages/flask/app.py:902)
    """
  expect hiding(output, [], 140).text == """
    ValueError: bad cart
     at decode (/usr/lib/python3.11/json/decoder.py:337)
     at price (/srv/shop/cart.py:3)
     ... 1 frame
    """
}

test "another stack's frames are hidden, and its headline isn't" {
  output = """
    panic: no stock

    goroutine 1 [running]:
    main.pay()
    \t/srv/shop/main.go:7 +0x1d

    goroutine 2 [select]:
    runtime.gopark()
    \t/go/src/runtime/proc.go:435 +0xce
    """
  expect hiding(output, ["runtime"]).text == """
    panic: no stock
     at main.pay (/srv/shop/main.go:7)
    Also: goroutine 2 [select]:
     ... 1 frame
    """
}

test "a log's frames are hidden, and the recursion that they're in isn't" {
  log = """
    shop-1  | RangeError: Maximum call stack size exceeded
    shop-1  |     at walk (/srv/shop/tree.js:4:3)
    shop-1  |     at each (/srv/shop/node_modules/lodash/each.js:9:5)
    shop-1  |     at walk (/srv/shop/tree.js:4:3)
    shop-1  |     at each (/srv/shop/node_modules/lodash/each.js:9:5)
    shop-1  |     at walk (/srv/shop/tree.js:4:3)
    shop-1  |     at each (/srv/shop/node_modules/lodash/each.js:9:5)
    """
  text = """
    RangeError: Maximum call stack size exceeded
     at walk (/srv/shop/tree.js:4:3)
     ... 1 frame
     ... 4 frames repeating the last 2
    """
  expect summarize(log, shop, 480, :compose, ["/srv/shop/node_modules/lodash"])
    == Summary { text, shown_frames: 1, omitted_frames: 5, source: "shop-1", starts: 0 }
}

test "the deepest cause's first company frame is shown even if it's hidden, but only there" {
  output = """
    a.OuterException
    \tat com.acme.trace.Span.wrap(Span.java:30)
    \tat com.acme.Shop.main(Shop.java:3)
    Caused by: a.InnerException
    \tat com.acme.trace.Span.wrap(Span.java:30)
    \tat com.acme.Shop.price(Shop.java:9)
    \tat com.acme.trace.Span.wrap(Span.java:30)
    """
  expect hiding(output, ["com.acme.trace"]).text == """
    a.InnerException
     at com.acme.trace.Span.wrap (Span.java:30)
     at com.acme.Shop.price (Shop.java:9)
     ... 1 frame
    Led to: a.OuterException
     ... 1 frame
     at com.acme.Shop.main (Shop.java:3)
    """
  expect hiding(output, ["com.acme.trace"], 83).text == """
    a.InnerException
     at com.acme.trace.Span.wrap (Span.java:30)
     ... 4 frames, 1 cause
    """
  expect hiding(output, ["com.acme.trace"], 82) fails TooSmall { needed: 83 }
}

test "with every frame hidden, each other kind of line is still shown" {
  output = """
    a.OuterException: x
    \tat a.A.main(A.java:1)
    \tSuppressed: a.Aside
    \t\t... 7 more
    Caused by: a.InnerException: y
    a.A.f failed
    \tat a.A.f(A.java:2)
    \tat a.A.f(A.java:2)
    \t... 1 more
    """
  expect hiding(output, ["a"]).text == """
    a.InnerException: y
     | a.A.f failed
     ... 1 frame
     ... 1 frame repeating the last 1
     ... 1 frame
    Led to: a.OuterException: x
     ... 1 frame shared with its cause
    Also: a.Aside
     ... 7 frames not in the input
    """
}

test "a Node error's properties stay off the page when its message quotes Python" {
  output = """
    Error: Command failed: python3 bad.py
    Traceback (most recent call last):
      File "/srv/shop/bad.py", line 1, in f
    ValueError: bad row

        at run (/srv/shop/job.js:4:9) \{
      request: \{ authorization: 'Bearer SECRET' }
    }
    """
  _ = expect_page(output, """
    ValueError: bad row
     | at run (/srv/shop/job.js:4:9)
     at f (/srv/shop/bad.py:1)
    """)
}

test "a Python error's own braces are shown" {
  output = """
    Traceback (most recent call last):
      File "/srv/shop/bad.py", line 1, in f
    ValueError: bad reply \{
      "error": "no funds"
    }
    """
  _ = expect_page(output, """
    ValueError: bad reply \{
     | "error": "no funds"
     | }
     at f (/srv/shop/bad.py:1)
    """)
}

test "a Node error's properties stay off the page when its stack ends in a cause with no frames" {
  output = """
    /srv/shop/config.js:3
      throw e;
      ^

    ConfigError: no config
        at load (/srv/shop/config.js:3:31)
    Caused by: Error: ENOENT: no such file or directory, open '/nope' \{
      request: \{ authorization: 'Bearer SECRET' }
    }
    """
  _ = expect_page(output, """
    Error: ENOENT: no such file or directory, open '/nope'
    Led to: ConfigError: no config
     at load (/srv/shop/config.js:3:31)
    """)
}

const no_file = "Error: ENOENT: no such file or directory, open '/nope'"

test "a Node error that's logged after a label keeps its properties off the page" {
  start = "[{no_file}] \{\n  errno: -2,\n  request: \{ authorization: 'Bearer SECRET' }"
  cause = "  [cause]: Error: bank slow\n      at db (/srv/shop/pay.js:1:46)"
  _ = expect_page(
    "load failed: {start},\n{cause}\n}",
    """
      Error: bank slow
       at db (/srv/shop/pay.js:1:46)
      Led to: {no_file}
      """,
  )

  expect page("Error: {start}\n}") == no_file
}

test "an input that starts among a Node error's properties doesn't page them" {
  output = """
      token: 'SECRET',
      [cause]: Error: bank slow
          at db (/srv/shop/pay.js:1:46)
    }

    Node.js v22.23.2
    """
  _ = expect_page(output, """
    Error: bank slow
     at db (/srv/shop/pay.js:1:46)
    Led to: (unknown error)
    """)
}

test "a marked error's first line keeps the properties that it quotes, and its cause's doesn't" {
  output = """
    Exception in thread "main" com.acme.ChildException: [Error: late] \{ code: 7 }
    \tat com.acme.Shop.run(Shop.java:4)
    Caused by: com.acme.PipeException: [Error: late] \{ code: 7 }
    \t... 1 more
    """
  expect page(output) == """
    com.acme.PipeException: [Error: late]
     at com.acme.Shop.run (Shop.java:4)
    Led to: com.acme.ChildException: [Error: late] \{ code: 7 }
     ... 1 frame shared with its cause
    """
}

test "the frames below an emitted Node error are at the bottom of its stack" {
  output = """
    Error: connect ECONNREFUSED
        at dial (/srv/shop/db.js:3:9)
    Emitted 'error' event on Socket instance at:
        at emitErrorNT (node:internal/streams/destroy:170:8) \{
      token: 'SECRET'
    }
    """
  expect page(output) == """
    Error: connect ECONNREFUSED
     at dial (/srv/shop/db.js:3:9)
     at emitErrorNT (node:internal/streams/destroy:170:8)
    """
}

test "a thrown Node object is shown as it's printed" {
  output = """
    /srv/shop/pay.js:1
    throw \{ status: 401 }
    ^
    \{ status: 401 }

    Node.js v22.23.2
    """
  expect page(output) == `{ status: 401 }`
}

test "a Node stack may begin with a WebAssembly frame" {
  output = """
    RuntimeError: unreachable
        at wasm://wasm/0a1b:wasm-function[1]:0x2a
        at price (/srv/shop/tax.js:5:3)
    """
  expect page(output) == """
    RuntimeError: unreachable
     at wasm://wasm/0a1b:wasm-function[1]:0x2a
     at price (/srv/shop/tax.js:5:3)
    """
}

test "a labeled Node error with no frames is a trace in bare text, but not in a log" {
  output = """
    load failed: [Error: no file] \{
      token: 'SECRET'
    }
    """
  expect page(output) == "Error: no file"
  expect summarize(as_compose(output), shop, 480, :compose) fails ParseError(:no_trace)
}

test "a later cause's first line is split only if it's over 100 bytes" {
  (letters, separator) = each((77, ": "), (78, "\n | "))
  message = "x".repeat(letters)
  output = """
    com.acme.JobException: {message}
    \tat com.acme.Job.run(Job.java:4)
    Caused by: java.io.IOException: disk full
    \t... 1 more
    """
  expect page(output) == """
    java.io.IOException: disk full
     at com.acme.Job.run (Job.java:4)
    Led to: com.acme.JobException{separator}{message}
     ... 1 frame shared with its cause
    """
}

test "a hidden company frame still gives its exception's headline the company's rank" {
  output = """
    com.acme.JobException: job failed
    \tat com.acme.trace.Span.wrap(Span.java:30)
    Caused by: java.io.IOException: disk full
    \tat java.io.FileOutputStream.write(FileOutputStream.java:349)
    """
  expect hiding(output, ["com.acme.trace"], 130).text == """
    java.io.IOException: disk full
     ... 1 frame
    Led to: com.acme.JobException: job failed
     ... 1 frame
    """
}
