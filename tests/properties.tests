// A Node error's own properties stay off its page: with or without a mark, below a cause that was
// added to its stack, and after a logger's label.

import ../stacktraces { ParseError, parse, summarize }
import ../styles/helpers { sketches }
import ./answers { as_compose, expect_page, page, quoted, shop, summary_of }
import ./drawn { Name, around_node, braces_with, drawn_properties, name_text }
import ./fixtures { flattened, java_mark, node_closing, node_frame, node_mark, python_crash }

test "a marked Node error of any name loses its brackets and properties, and keeps its cause" {
  name = name_text(each(Name.all))
  properties = each("", ` { token: 'secret' }`, " \{\n  token: 'secret'\n}")
  expect summary_of("{node_mark}[{name}: a]{properties}\n\nNode.js v22.1.0") == "node {name}: a @"
  expect summary_of("{node_mark}[{name}: a] \{ token: 'secret', [cause]: [TypeError: b] }")
    == "node TypeError: b @ < {name}: a @"
}

test "the frames of an error inside a marked one with none aren't the marked one's" {
  text = "[AggregateError: a] \{\n  [errors]: [\n    Error: b\n        at f (a.js:1:1)\n  ]\n}"
  expect summary_of(node_mark + text) == "node Error: b @ f < AggregateError: a @"
}

expect summary_of("{node_mark}[Declined: a\nb] \{\n  token: 'secret'\n}")
  == "node [Declined: a / b] \{ @"

test "with no mark, an error in brackets loses its properties, and isn't taken for Java's" {
  (error, wanted) = each(
    ("[Error]", "Error"),
    ("[Declined: a]", "Declined: a"),
    ("[Error: a\nb]", "[Error: a / b] \{"),
  )
  start = "log\n{error} \{\n  lastError: 'secret',\n  "
  expect summary_of("{start}id: 7\n}") == "node {wanted} @"
  expect summary_of("{start}old: Error: c\n      at f (a.js:1:1)\n}") == "node {wanted} @"
  expect summary_of("{start}[cause]: Error: c\n      at f (a.js:1:1)\n}")
    == "node Error: c @ f < {wanted} @"
}

expect summary_of(`[Error: a] { token: 'secret', [cause]: [Error] { id: 7 } }`)
  == "node Error @ < Error: a @"

test "the properties of a logged error don't take an unmarked crash's place" {
  log = "[Error: logged] \{\n  lastError: 'secret'\n}"
  expect summary_of("{log}\nError: a\n    at f (a.js:1:1)") == "node Error: a @ f"
}

test "a logged object isn't an error, and nor are its fields" {
  start = "{each("[Cart]", "[Object: null prototype]")} \{\n  lastError: 'secret',\n  "
  expect parse("{start}id: 7\n}") fails :no_trace
  expect summary_of("{start}err: Error: c\n      at f (a.js:1:1)\n}") == "node err: Error: c @ f"
}

expect summary_of(
  "[main: 1] up\nError: got [Object: null prototype] \{\n  a: 1\n}\n    at f (a.js:1:1)"
) == "node Error: got [Object: null prototype] \{ / a: 1 / } @ f"

test "no properties change a Node error's trace" (picks: List<(u8, u8)>, secret: u32) {
  extra = drawn_properties(picks).replace("secret", "secret{secret}")
  frame = "\n      at g (a.js:2:1)"
  for mark in ["", node_mark] {
    for error in ["Error: a\n    at f (a.js:1:1)", "[Error: a]", "[Declined: a\nb]"] {
      for last in ["id: 7", "old: Declined{frame}", "[cause]: Error: b{frame}"] {
        (start, end) = ("{mark}{error} \{\n", "  {last}\n}")
        expect parse(start + extra + end) == parse(start + end)
      }
    }
  }
}

test "a Node error's properties stay off the page when its stack ends in a cause with no frames" {
  output = """
    /srv/shop/config.js:3
      throw e;
      ^

    ConfigError: no config
        at load (/srv/shop/config.js:3:31)
    Caused by: Error: ENOENT: no such file or directory, open '/nope' \{
      request: \{ authorization: 'Bearer SECRET' }
    }
    """
  _ = expect_page(output, """
    Error: ENOENT: no such file or directory, open '/nope'
    Led to: ConfigError: no config
     at load (/srv/shop/config.js:3:31)
    """)
}

const added_causes: List<Text> = [
  "Error: b",
  "Error",
  "error: b",
  "Error: b\n",
  "Declined: b,\nc",
  "timeout",
  "Error: b\nCaused by: Error: c",
]

test "whatever cause with no frames ends a stack, the trace is what it is without the properties" (
  picks: List<(u8, u8)>,
) {
  cause = added_causes[each(0..added_causes.size)]
  for top in ["Error: a", "{node_mark}Error: a", "Error: a\n{python_crash}"] {
    for end in ["", "{node_closing}Declined\n{node_frame}"] {
      error = "{top}\n{node_frame}\nCaused by: {cause}"
      text = error + braces_with(picks) + end
      expect parse(text) == parse(error + end)
      expect parse(flattened(text)) == parse(flattened(error + end))
    }
  }
}

test "an added cause with no frames doesn't take what follows its wrapper" {
  wrapper = "Error: a\n{node_frame}\nCaused by: Error: b"
  frame = "\n      at g (a.js:2:1)"
  (text, wanted) = each(
    ("{wrapper} \{\n  token: 'secret',\n  old: Error: c{frame}\n}", "Error: b @"),
    ("{wrapper} \{\n  token: 'secret'\n}\nError: later\n{node_frame}", "Error: b @"),
    (
      "{wrapper} \{\n  token: 'secret',\n  [cause]: Error: c{frame}\n}",
      "Error: c @ g < Error: b @",
    ),
  )
  expect summary_of(each(text, flattened(text))) == "node {wanted} < Error: a @ f"
  expect parse(text).others.all(other => other.details.is_empty())
}

test "a cause with frames keeps the braces in its message" {
  (message, wanted) = each(
    ("\{\n  code: 7\n}", "\{ / code: 7 / }"),
    ("\{\n  \"code\": 7\n}\nretry", "\{ / \"code\": 7 / } / retry"),
    ("\n\{\n  code: 7\n}\n", "/ \{ / code: 7 / }"),
    ("late,\nreason: none", "late, / reason: none"),
  )
  expect summary_of("Error: a\n{node_frame}\nCaused by: Error: b {message}\n{node_frame}")
    == "node Error: b {wanted} @ f < Error: a @ f"
}

const no_file = "Error: ENOENT: no such file or directory, open '/nope'"

test "a Node error that's logged after a label keeps its properties off the page" {
  start = "[{no_file}] \{\n  errno: -2,\n  request: \{ authorization: 'Bearer SECRET' }"
  cause = "  [cause]: Error: bank slow\n      at db (/srv/shop/pay.js:1:46)"
  _ = expect_page(
    "load failed: {start},\n{cause}\n}",
    """
      Error: bank slow
       at db (/srv/shop/pay.js:1:46)
      Led to: {no_file}
      """,
  )

  expect page("Error: {start}\n}") == no_file
}

test "a labeled Node error with no frames is a trace in bare text, but not in a log" {
  output = """
    load failed: [Error: no file] \{
      token: 'SECRET'
    }
    """
  expect page(output) == "Error: no file"
  expect summarize(as_compose(output), shop, 480, :compose) fails ParseError(:no_trace)
}

const labels: List<Text> = [
  "Error: ",
  "load failed: ",
  "12:00:01 [main: 1] ",
  `{"level":50} `,
  "err=",
  "[shop] ",
]

test "no label changes the trace of a Node error in brackets that has properties" (
  picks: List<(u8, u8)>,
) {
  label = labels[each(0..labels.size)]
  frame = "\n      at g (a.js:2:1)"
  for error in ["[Error: a]", "[Error [ERR_X]: a]", "[declined: a [1]]", "[Declined: a\nb]"] {
    for last in ["id: 7", "old: Declined{frame}", "[cause]: Error: b{frame}"] {
      text = "{error} \{\n{drawn_properties(picks)}  {last}\n}"
      expect parse(label + text) == parse(text)
    }
  }

  expect summary_of(label + `[Error: a] { token: 'secret', [cause]: [Error: b] }`)
    == "node Error: b @ < Error: a @"
}

test "no property of an error in brackets is read, whatever its label or surroundings" (
  picks: List<(u8, u8)>,
) {
  other_labels: List<Text> = ["", "panic: ", "fatal error: ", "a.AError: ", "{java_mark}a.B\n"]
  label = (labels + other_labels)[each(0..labels.size + other_labels.size)]
  arounds = around_node + [
    "#",
    "#\nDeclined\n{node_frame}",
    "#\na.Declined\n\tat a.A.f(A.java:1)",
    "Error: a\n{node_frame}{node_closing}#\nit broke\n{node_frame}",
    "{node_mark}Error: a\n#\n{node_frame}",
  ]
  for error in ["[Error: a]", "[Declined]", "[error: a\nb]"] {
    for braces in [braces_with(picks), ` { lastError: 'secret' }`] {
      if error.has('\n') and not braces.has('\n') { continue }  // Node doesn't print that.

      logged = label + error + braces
      expect not quoted(logged).contains("secret") and not quoted("a\n{logged}").contains("secret")
      for around in arounds {
        parsed = parse(around.replace("#", logged)) catch _ { continue }
        expect not sketches(parsed.chain + parsed.others).join("").contains("secret")
      }
    }
  }
}
