const java_sample: Str = embed "samples/java.txt"

expect parse(java_sample).chain.size == 3
expect parse(each("", "all is well\n", "meet me at noon (or so)")) fails :no_trace

test "a short page has the deepest cause and the company's frames, restored ones too" {
  expect summarize(java_sample, ["com.acme"], 300).text == """
    java.lang.NumberFormatException: For input string: "12.50"
     ... 3 frames
     at com.acme.shop.Checkout.price (Checkout.java:8)
     ... 1 frame
     at com.acme.shop.Checkout.pay (Checkout.java:12)
     at com.acme.shop.Checkout.main (Checkout.java:15)
     ... 11 frames, 1 message line, 2 causes, 2 other stacks
    """
}

test "the first company frame may be one that the input abbreviates" {
  output = """
    a.OuterException: x
      at com.acme.Cart.pay(Cart.java:9)
      at java.lang.Thread.run(Thread.java:833)
    Caused by: a.Inner
      at a.Pool.get(Pool.java:1)
      ... 2 more
    """
  expect summarize(output, ["com.acme"], 0) fails TooSmall { needed: 79 }
  expect summarize(output, ["com.acme"], 79) == Summary {
    text: "a.Inner\n ... 1 frame\n at com.acme.Cart.pay (Cart.java:9)\n ... 3 frames, 1 cause",
    shown_frames: 1,
    omitted_frames: 4,
  }
}

const python_sample: Str = embed "samples/python.txt"

test "a Python page" {
  expect summarize(python_sample, ["/srv/shop"], 260).text == """
    json.decoder.JSONDecodeError: Expecting property name enclosed in double quotes: line 1 column 2 (char 1)
     ... 3 frames
     at load (/srv/shop/shop.py:4)
     at load (/srv/shop/shop.py:3)
     ... 8 frames repeating the last 1
     ... 4 frames, 1 message line, 2 causes
    """
}

const node_sample: Str = embed "samples/node.txt"

test "a Node page" {
  expect summarize(node_sample, ["/srv/shop"], 160).text == """
    TypeError: Invalid URL
     ... 1 frame
     at price (/srv/shop/shop.js:1:28)
     at cart (/srv/shop/shop.js:2:25)
     ... 26 frames, 1 message line, 2 causes
    """
}

const go_sample: Str = embed "samples/go.txt"

test "a Go page" {
  expect summarize(go_sample, ["main"], 300).text == """
    panic: runtime error: index out of range [3] with length 0 [recovered]
     at main.(*Cart).price (./m.go:4)
     at main.pay (./m.go:9)
     at main.main (./m.go:11)
    Led to: panic: checkout failed
     | in row 7
     at main.pay.func1 (./m.go:8)
     at panic (runtime/panic.go:860)
     ... 3 frames shared with its cause
    """
}

test "a wrapper's long message doesn't keep the only company frame off the page" {
  message = "Max retries exceeded.".repeat(10)
  output = """
    Traceback (most recent call last):
      File "/lib/urllib3/connection.py", line 85, in connect
    ConnectionRefusedError: [Errno 111]

    During handling of the above exception, another exception occurred:

    Traceback (most recent call last):
      File "/srv/shop/cart.py", line 9, in pay
      File "/lib/requests/api.py", line 59, in get
    ConnectionError: {message}
    """
  expect summarize(output, ["/srv/shop"], 140).text == """
    ConnectionRefusedError: [Errno 111]
     ... 1 frame
    Led to: ConnectionError
     ... 1 frame, 1 message line
     at pay (/srv/shop/cart.py:9)
    """
  expect summarize(output, ["/srv/shop"], 999).text.contains("ConnectionError\n | {message}\n")
}
