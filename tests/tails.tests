// An input may start among a Node error's properties, as a log's tail can.

import ../stacktraces { parse }
import ../styles/helpers { sketches }
import ./answers { expect_page, shop, summary_of }
import ./drawn { drawn_properties, property_keys, property_values }
import ./fixtures { flattened, goroutines, node_closing, node_frame }

test "an input that starts among a Node error's properties doesn't page them" {
  output = """
      token: 'SECRET',
      [cause]: Error: bank slow
          at db (/srv/shop/pay.js:1:46)
    }

    Node.js v22.23.2
    """
  _ = expect_page(output, """
    Error: bank slow
     at db (/srv/shop/pay.js:1:46)
    Led to: (unknown error)
    """)
}

test "wherever among the properties the input starts, the trace is what it is below them" (
  picks: List<(u8, u8)>,
  place: u16,
) {
  all = "{drawn_properties(picks)}  lastError: 'secret',\n"
  expect_skipped(all[place % (all.size - 2)..])
}

test "an input that starts at any byte of any kind of property has the trace below them" {
  all = drawn_properties([(u8(each(0..property_keys.size)), u8(each(0..property_values.size)))])
  for at in 0..all.size { expect_skipped("{all[at..]}  lastError: 'secret',\n") }
}

fn expect_skipped(top: Str) {
  frame = "\n      at g (a.js:2:1)"
  for below in [
    "  [cause]: Error: b{frame}\n}",
    "  [cause]: [Error: b] \{\n    id: 7\n  }\n}",
    "  [errors]: [\n    Error: b\n        at g (a.js:2:1)\n  ]\n}",
    "  old: Declined{frame},\n  lastError: 'secret',\n  new: Declined{frame}\n}",
    "  id: 7\n}\nDeclined\n{node_frame}",
    "  id: 7\n}\na.Declined\n\tat a.A.f(A.java:1)",
  ] {
    expect parse(top + below) == parse(below)
    expect parse(flattened(top + below)) == parse(flattened(below))
    expect not sketches(parse(below).others).join("").contains("secret")
  }

  // Cut at an error's bracket, it starts with an error that may be read.
  if not top.trim_start().starts_with("[Error") {
    expect parse("{top}  id: 7\n}{node_closing}") fails :no_trace
  }
}

expect summary_of("se: Error: secret',\nlastError: 'secret',\nold: Declined\nat g (a.js:2:1)\n}")
  == "node old: Declined @ g"

test "an input that both starts and ends among properties skips those at its top" {
  last = each("[cause]", "cause", "old")
  below = "  {last}: Error: b\n      at g (a.js:2:1)"
  expect parse("  lastError: 'secret',\n{below}") == parse(below)
}

test "properties aren't read below a first line that isn't known for an error's" {
  top = each("Caused by: late\nagain", "failed: [declined]", "art.js:3:1)", "cart.js:3:1")
  text = "{top} \{\n  lastError: 'secret',\n  [cause]: Error: b\n      at g (a.js:2:1)\n}"
  expect summary_of(text).starts_with("node Error: b @ g < ")
    and not summary_of(text).contains("secret")
}

test "an error that's indented all the way isn't taken for properties" {
  error =
    each("[Declined: a,\nb]", "[Error: a]", "failed: [Error: a]", "Error: a,\nb\n{node_frame}")
  text = "{error} \{\n  id: 7\n}"
  expect parse("  {text.replace("\n", "\n  ")}") == parse(text)
}

test "a brace that closes nothing doesn't cost an error its first line" {
  (headline, rest) = each(
    ("SyntaxError: unexpected", "\n}\n^\n{node_frame}"),
    ("SyntaxError: unexpected }", "\n{node_frame}"),
    ("SyntaxError: near 'a'", "\n}\n{node_frame}"),
    ("ZodError: [", "\n  \{\n    a: 1,\n  },\n  'b',\n]\n{node_frame}"),
    ("a.AError: near 'a'", "\n}\n^\n\tat a.A.f(A.java:1)"),
    ("recovered a panic: bad reply \{", "\n  \"id\": 7\n}\n\n{goroutines}"),
    ("panic: near 'a'", "\n}\n\n{goroutines}"),
  )
  expect parse(headline + rest).chain[0].headline == headline
}
