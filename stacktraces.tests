import ./tests/answers { page, shop }
import ./tests/fixtures { java_sample, node_sample, samples }

expect parse(java_sample).chain.size == 3
expect parse(each("", "all is well\n", "meet me at noon (or so)")) fails :no_trace

test "a short page has the deepest cause and the company's frames, restored ones too" {
  expect summarize(java_sample, ["com.acme"], 300).text == """
    java.lang.NumberFormatException: For input string: "12.50"
     ... 3 frames
     at com.acme.shop.Checkout.price (Checkout.java:8)
     ... 1 frame
     at com.acme.shop.Checkout.pay (Checkout.java:12)
     at com.acme.shop.Checkout.main (Checkout.java:15)
     ... 11 frames, 1 message line, 2 causes, 2 other stacks
    """
}

test "the first company frame may be one that the input abbreviates" {
  output = """
    a.OuterException: x
      at com.acme.Cart.pay(Cart.java:9)
      at java.lang.Thread.run(Thread.java:833)
    Caused by: a.Inner
      at a.Pool.get(Pool.java:1)
      ... 2 more
    """
  expect summarize(output, ["com.acme"], 0) fails TooSmall { needed: 79 }
  expect summarize(output, ["com.acme"], 79) == Summary {
    text: "a.Inner\n ... 1 frame\n at com.acme.Cart.pay (Cart.java:9)\n ... 3 frames, 1 cause",
    shown_frames: 1,
    omitted_frames: 4,
  }
}

const python_sample: Str = embed "samples/python.txt"

test "a Python page has the company's frames and folds their recursion" {
  expect summarize(python_sample, ["/srv/shop"], 260).text == """
    json.decoder.JSONDecodeError: Expecting property name enclosed in double quotes: line 1 column 2 (char 1)
     ... 3 frames
     at load (/srv/shop/shop.py:4)
     at load (/srv/shop/shop.py:3)
     ... 8 frames repeating the last 1
     ... 4 frames, 1 message line, 2 causes
    """
}

test "a Node page has the deepest cause's company frames" {
  expect summarize(node_sample, ["/srv/shop"], 160).text == """
    TypeError: Invalid URL
     ... 1 frame
     at price (/srv/shop/shop.js:1:28)
     at cart (/srv/shop/shop.js:2:25)
     ... 26 frames, 1 message line, 2 causes
    """
}

const go_sample: Str = embed "samples/go.txt"

test "a Go page starts with the first panic, which leads to the second" {
  expect summarize(go_sample, ["main"], 300).text == """
    panic: runtime error: index out of range [3] with length 0 [recovered]
     at main.(*Cart).price (./m.go:4)
     at main.pay (./m.go:9)
     at main.main (./m.go:11)
    Led to: panic: checkout failed
     | in row 7
     at main.pay.func1 (./m.go:8)
     at panic (runtime/panic.go:860)
     ... 3 frames shared with its cause
    """
}

test "a wrapper's long message doesn't keep the only company frame off the page" {
  message = "Max retries exceeded.".repeat(10)
  output = """
    Traceback (most recent call last):
      File "/lib/urllib3/connection.py", line 85, in connect
    ConnectionRefusedError: [Errno 111]

    During handling of the above exception, another exception occurred:

    Traceback (most recent call last):
      File "/srv/shop/cart.py", line 9, in pay
      File "/lib/requests/api.py", line 59, in get
    ConnectionError: {message}
    """
  expect summarize(output, ["/srv/shop"], 140).text == """
    ConnectionRefusedError: [Errno 111]
     ... 1 frame
    Led to: ConnectionError
     ... 1 frame, 1 message line
     at pay (/srv/shop/cart.py:9)
    """
  expect summarize(output, ["/srv/shop"], 999).text.contains("ConnectionError\n | {message}\n")
}

test "no bytes in a message or a frame can start a line of the page" (junk: List<u8>, place: u16) {
  (_, output) = samples[each(0..samples.size)]
  at = place % output.size
  damaged = concat([output[..at], junk, each("\r", "\r\n", "\n"), "forged", output[at..]])
  text = summarize(damaged, shop, Int.max_value()).text catch ParseError(_) { return }
  expect not text.has('\r')
  for line in text.lines()[1..] {
    expect [" at ", " ... ", " | ", "Led to: ", "Also: "].any(start => line.starts_with(start))
  }
}

// These are all the characters that Unicode's rules (UAX 14) always break a line at, apart from LF.
test "a page has no line breaks but its own, wherever the input has one" (place: u16) {
  (_, output) = samples[each(0..samples.size)]
  at = place % output.size
  line_break = each("\u{b}", "\u{c}", "\r", "\u{85}", "\u{2028}", "\u{2029}")
  damaged = concat([output[..at], line_break, output[at..]])
  text = summarize(damaged, shop, Int.max_value()).text catch ParseError(_) { return }
  expect not text.contains(line_break)
}

test "the frames below an emitted Node error are at the bottom of its stack" {
  output = """
    Error: connect ECONNREFUSED
        at dial (/srv/shop/db.js:3:9)
    Emitted 'error' event on Socket instance at:
        at emitErrorNT (node:internal/streams/destroy:170:8) \{
      token: 'SECRET'
    }
    """
  expect page(output) == """
    Error: connect ECONNREFUSED
     at dial (/srv/shop/db.js:3:9)
     at emitErrorNT (node:internal/streams/destroy:170:8)
    """
}

test "a thrown Node object is shown as it's printed" {
  output = """
    /srv/shop/pay.js:1
    throw \{ status: 401 }
    ^
    \{ status: 401 }

    Node.js v22.23.2
    """
  expect page(output) == `{ status: 401 }`
}

test "a Node stack may begin with a WebAssembly frame" {
  output = """
    RuntimeError: unreachable
        at wasm://wasm/0a1b:wasm-function[1]:0x2a
        at price (/srv/shop/tax.js:5:3)
    """
  expect page(output) == """
    RuntimeError: unreachable
     at wasm://wasm/0a1b:wasm-function[1]:0x2a
     at price (/srv/shop/tax.js:5:3)
    """
}

test "a later cause's first line is split only if it's over 100 bytes" {
  (letters, separator) = each((77, ": "), (78, "\n | "))
  message = "x".repeat(letters)
  output = """
    com.acme.JobException: {message}
    \tat com.acme.Job.run(Job.java:4)
    Caused by: java.io.IOException: disk full
    \t... 1 more
    """
  expect page(output) == """
    java.io.IOException: disk full
     at com.acme.Job.run (Job.java:4)
    Led to: com.acme.JobException{separator}{message}
     ... 1 frame shared with its cause
    """
}
