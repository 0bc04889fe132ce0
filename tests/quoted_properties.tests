// A Node error's properties stay off the page when it's part of a message, in any runtime's trace.

import ../stacktraces { parse }
import ./answers { expect_page, page, quoted, shop, summary_of }
import ./drawn { around_node, braces_with }
import ./fixtures { flattened, java_mark, node_frame, python_crash }

test "a Node error's properties stay off the page when a Go panic quotes it" {
  output = """
    panic: render failed: Error: no cart
    \t    at view (/srv/shop/view.js:1:6) \{
    \t  token: 'secret',
    \t  [cause]: Error: refused
    \t      at get (/srv/shop/api.js:2:3)
    \t}
    \texit status 1

    goroutine 1 [running]:
    main.render()
    \t/srv/shop/main.go:9 +0x1d
    """
  expect page(output) == """
    panic: render failed: Error: no cart
     | at view (/srv/shop/view.js:1:6) \{
     | [cause]: Error: refused
     | at get (/srv/shop/api.js:2:3)
     | }
     | exit status 1
     at main.render (/srv/shop/main.go:9)
    """
}

test "a Node error's properties stay off the page when its message quotes Python" {
  output = """
    Error: Command failed: python3 bad.py
    Traceback (most recent call last):
      File "/srv/shop/bad.py", line 1, in f
    ValueError: bad row

        at run (/srv/shop/job.js:4:9) \{
      request: \{ authorization: 'Bearer SECRET' }
    }
    """
  _ = expect_page(output, """
    ValueError: bad row
     | at run (/srv/shop/job.js:4:9)
     at f (/srv/shop/bad.py:1)
    """)
}

test "a Python error's own braces are shown" {
  output = """
    Traceback (most recent call last):
      File "/srv/shop/bad.py", line 1, in f
    ValueError: bad reply \{
      "error": "no funds"
    }
    """
  _ = expect_page(output, """
    ValueError: bad reply \{
     | "error": "no funds"
     | }
     at f (/srv/shop/bad.py:1)
    """)
}

test "a marked error's first line keeps the properties that it quotes, and its cause's doesn't" {
  output = """
    Exception in thread "main" com.acme.ChildException: [Error: late] \{ code: 7 }
    \tat com.acme.Shop.run(Shop.java:4)
    Caused by: com.acme.PipeException: [Error: late] \{ code: 7 }
    \t... 1 more
    """
  expect page(output) == """
    com.acme.PipeException: [Error: late]
     at com.acme.Shop.run (Shop.java:4)
    Led to: com.acme.ChildException: [Error: late] \{ code: 7 }
     ... 1 frame shared with its cause
    """
}

test "a marked error's first line is whole, even if it could be quoting Node's properties" {
  headline = "a.B: {each(`] { a: 1`, `bad order [id: 7] { total: 3 }`)}"
  expect summary_of("{java_mark}{headline}\n\tat a.A.f(A.java:1)") == "java {headline} @ a.A.f"
}

test "whichever reader has a Node error, its trace is what it is without the properties" (
  picks: List<(u8, u8)>,
) {
  for around in around_node {
    for error in [
      "Error: a\n{node_frame}",
      "\n{node_frame}",
      "[Error: a]",
      "[Declined: a\nb]",
      "]",
    ] {
      (text, wanted) = (around.replace("#", error + braces_with(picks)), around.replace("#", error))
      expect parse(text) == parse(wanted)
      expect parse(flattened(text)) == parse(flattened(wanted))
    }
  }
}

test "a cause among the properties that a message quotes is kept as its lines" {
  cause = "  [cause]: Error: c\n      at g (a.js:2:1)"
  expect summary_of("{python_crash}\n{node_frame} \{\n  token: 'secret',\n{cause}\n}")
    == "python ValueError: b / at f (a.js:1:1) / [cause]: Error: c / at g (a.js:2:1) @ f"
}

test "no property is taken for the error that a quoted traceback lacks" {
  text = "{python_crash.cut_last('\n').0}\n{node_frame} \{\n  lastError: 'secret'\n}"
  expect summary_of(flattened(text)) == "python (unknown error) @ f"
}

test "the braces in another runtime's own message are shown" {
  around = around_node[each(0..around_node.size)]
  message = each(
    "bad reply \{\n  error: 'no funds',\n  id: 7\n}",
    "bad rows [4, 7] \{\n  id: 7\n}",
    "bad config [prod] \{\n  port: 0\n}",
    "bad reply [status: 402] \{\n  \"error\": \"no funds\"\n}",
    "\{'rows': [4,\n  7],\n 'id': 7}",
    "unexpected\n}\n^",
  )
  wanted = message.lines().map(line => line.trim()).join(" / ")
  expect summary_of(around.replace("#", message)).contains(wanted)
}

test "no properties change a trace that quotes a Node stack with an added cause" (
  picks: List<(u8, u8)>,
) {
  error = "Error: a\n{node_frame}\nCaused by: {each("Error: b", "Error: b\n{python_crash}")}"
  for around in around_node {
    expect parse(around.replace("#", error + braces_with(picks)))
      == parse(around.replace("#", error))
  }
}

expect summary_of(`a.AError: bad order [id: 7] { total: 3 }`)
  == "java a.AError: bad order [id: 7] @"

expect summary_of(`a.AError: bad order [id: 7] {` + "\n  \"total\": 3\n}")
  == "java a.AError: bad order [id: 7] \{ / \"total\": 3 / } @"

test "a quote loses nothing that isn't a Node error's property" {
  text = each(
    "bad config \{\n  port: 0\n}",
    "late\nat noon \{\n  port: 0\n}",
    "Error: a\n    at f (a.js:1:1) \{\n  [cause]: Error: b\n  c\n      at g (a.js:2:1)\n}",
    "Error: a\n    at f (a.js:1:1) \{\n  [errors]: [\n    [Error: b],\n    Error: c\n        at g (a.js:2:1)\n  ]\n}",
  )
  expect quoted(text) == "go panic: {text.lines().map(line => line.trim()).join(" / ")} @ main.f"
}

expect quoted("child: [Error: a] \{\n  token: 'secret',\n  panic: 'secret'\n}")
  == "go panic: child: [Error: a] \{ / } @ main.f"

expect quoted("child:\n[Error: a] \{ token: 'secret' }")
  == "go panic: child: / [Error: a] \{ @ main.f"

test "properties that were cut short don't hide a later panic" {
  expect quoted("Error: a\n    at f (a.js:1:1) \{\n  token: 'sec\npanic: b")
    == "go panic: Error: a / at f (a.js:1:1) \{ @ main.f < panic: b @ main.f"
}
