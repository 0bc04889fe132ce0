// Frames that a hidden prefix matches are only counted.

import ../stacktraces { Prefix, Summary, TooSmall, parse, summarize }
import ./answers { shop }

fn hiding(output: Str, hidden: [Prefix], limit: Int = 480) -> Summary {
  summarize(output, shop, limit, hidden_prefixes: hidden)
}

const no_cart = """
  TypeError: no cart
      at total (/srv/shop/cart.js:2:6)
      at Module._compile (node:internal/modules/cjs/loader:1781:14)
      at Module.load (node:internal/modules/cjs/loader:1505:32)
      at node:internal/main/run_main_module:36:49
  """

test "hidden frames are only counted, however much room there is" {
  text = """
    TypeError: no cart
     at total (/srv/shop/cart.js:2:6)
     ... 3 frames
    """
  expect hiding(no_cart, ["node:internal"], each(480, Int.max_value()))
    == Summary { text, shown_frames: 1, omitted_frames: 3 }
  expect parse(no_cart).chain[0].runs.size == 4
}

test "a hidden prefix that matches no frame changes nothing" {
  summary = hiding(no_cart, ["org.spring"])
  expect summary == summarize(no_cart, shop, 480) and summary.shown_frames == 4
}

test "a hidden prefix covers the company's frames too, and matches whole words" {
  output = """
    java.lang.IllegalStateException: no price
    \tat com.acme.Shop.price(Shop.java:9)
    \tat com.acme.trace.Span.wrap(Span.java:30)
    \tat jdk.internal.reflect.Accessor.invoke(Accessor.java:77)
    \tat com.acme.tracer.Job.run(Job.java:4)
    """
  expect hiding(output, ["com.acme.trace", "jdk.internal"]).text == """
    java.lang.IllegalStateException: no price
     at com.acme.Shop.price (Shop.java:9)
     ... 2 frames
     at com.acme.tracer.Job.run (Job.java:4)
    """
}

test "a hidden frame's room goes to others, such as the dependencies inside its folder" {
  output = """
    Traceback (most recent call last):
      File "/usr/lib/python3.11/site-packages/flask/app.py", line 902, in dispatch
      File "/srv/shop/cart.py", line 3, in price
      File "/usr/lib/python3.11/json/decoder.py", line 337, in decode
    ValueError: bad cart
    """
  expect hiding(output, ["/usr/lib/python3.11"], 140).text == """
    ValueError: bad cart
     ... 1 frame
     at price (/srv/shop/cart.py:3)
     at dispatch (/usr/lib/python3.11/site-packages/flask/app.py:902)
    """
  expect hiding(output, [], 140).text == """
    ValueError: bad cart
     at decode (/usr/lib/python3.11/json/decoder.py:337)
     at price (/srv/shop/cart.py:3)
     ... 1 frame
    """
}

test "another stack's frames are hidden, and its headline isn't" {
  output = """
    panic: no stock

    goroutine 1 [running]:
    main.pay()
    \t/srv/shop/main.go:7 +0x1d

    goroutine 2 [select]:
    runtime.gopark()
    \t/go/src/runtime/proc.go:435 +0xce
    """
  expect hiding(output, ["runtime"]).text == """
    panic: no stock
     at main.pay (/srv/shop/main.go:7)
    Also: goroutine 2 [select]:
     ... 1 frame
    """
}

test "a log's frames are hidden, and the recursion that they're in isn't" {
  log = """
    shop-1  | RangeError: Maximum call stack size exceeded
    shop-1  |     at walk (/srv/shop/tree.js:4:3)
    shop-1  |     at each (/srv/shop/node_modules/lodash/each.js:9:5)
    shop-1  |     at walk (/srv/shop/tree.js:4:3)
    shop-1  |     at each (/srv/shop/node_modules/lodash/each.js:9:5)
    shop-1  |     at walk (/srv/shop/tree.js:4:3)
    shop-1  |     at each (/srv/shop/node_modules/lodash/each.js:9:5)
    """
  text = """
    RangeError: Maximum call stack size exceeded
     at walk (/srv/shop/tree.js:4:3)
     ... 1 frame
     ... 4 frames repeating the last 2
    """
  expect summarize(log, shop, 480, :compose, ["/srv/shop/node_modules/lodash"])
    == Summary { text, shown_frames: 1, omitted_frames: 5, source: "shop-1", starts: 0 }
}

test "the deepest cause's first company frame is shown even if it's hidden, but only there" {
  output = """
    a.OuterException
    \tat com.acme.trace.Span.wrap(Span.java:30)
    \tat com.acme.Shop.main(Shop.java:3)
    Caused by: a.InnerException
    \tat com.acme.trace.Span.wrap(Span.java:30)
    \tat com.acme.Shop.price(Shop.java:9)
    \tat com.acme.trace.Span.wrap(Span.java:30)
    """
  expect hiding(output, ["com.acme.trace"]).text == """
    a.InnerException
     at com.acme.trace.Span.wrap (Span.java:30)
     at com.acme.Shop.price (Shop.java:9)
     ... 1 frame
    Led to: a.OuterException
     ... 1 frame
     at com.acme.Shop.main (Shop.java:3)
    """
  expect hiding(output, ["com.acme.trace"], 83).text == """
    a.InnerException
     at com.acme.trace.Span.wrap (Span.java:30)
     ... 4 frames, 1 cause
    """
  expect hiding(output, ["com.acme.trace"], 82) fails TooSmall { needed: 83 }
}

test "with every frame hidden, each other kind of line is still shown" {
  output = """
    a.OuterException: x
    \tat a.A.main(A.java:1)
    \tSuppressed: a.Aside
    \t\t... 7 more
    Caused by: a.InnerException: y
    a.A.f failed
    \tat a.A.f(A.java:2)
    \tat a.A.f(A.java:2)
    \t... 1 more
    """
  expect hiding(output, ["a"]).text == """
    a.InnerException: y
     | a.A.f failed
     ... 1 frame
     ... 1 frame repeating the last 1
     ... 1 frame
    Led to: a.OuterException: x
     ... 1 frame shared with its cause
    Also: a.Aside
     ... 7 frames not in the input
    """
}

test "a hidden company frame still gives its exception's headline the company's rank" {
  output = """
    com.acme.JobException: job failed
    \tat com.acme.trace.Span.wrap(Span.java:30)
    Caused by: java.io.IOException: disk full
    \tat java.io.FileOutputStream.write(FileOutputStream.java:349)
    """
  expect hiding(output, ["com.acme.trace"], 130).text == """
    java.io.IOException: disk full
     ... 1 frame
    Led to: com.acme.JobException: job failed
     ... 1 frame
    """
}
