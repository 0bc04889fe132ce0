import ../tests/fixtures { java_frame, java_mark, node_frame, node_mark, samples }

const marked_java_error = "{java_mark}a.AError"
const marked_node_error = "{node_mark}Error: a"
const header = "Traceback (most recent call last):"
const python_stack = "  File \"a.py\", line 1, in f\n    stop\nKeyError"
const link = "During handling of the above exception, another exception occurred:"
const goroutine = "goroutine 1 [running]:\nmain.f()\n\ta.go:1"

// Each way to start a crash, with a stack that could follow it.
const crashes: List<(Text, Text)> = [
  (marked_java_error, java_frame),
  ("Exception in thread \"main\"\na.AError", java_frame),
  (marked_node_error, node_frame),
  ("SIGQUIT: quit\nPC=0x1 m=0", goroutine),
  ("panic: a", goroutine),
  ("fatal error: a", goroutine),
  (header, python_stack),
  ("12:00:01 ERROR {header}", python_stack),
  ("  + Exception Group {header}", "  |   File \"a.py\", line 1, in f\n  | ExceptionGroup: a"),
]

fn starts_in(text: Str) -> List<Int> { find(text.lines()).starts }

test "each real crash has one start, whichever crash is above it" {
  first = samples[each(0..samples.size)].1.utf8_lossy()
  second = samples[each(0..samples.size)].1.utf8_lossy()
  expect starts_in(first + second) == [0, first.lines().size]
}

test "a start counts below another only if a frame is between them" {
  (first, first_stack) = crashes[each(0..crashes.size)]
  (second, second_stack) = crashes[each(0..crashes.size)]
  above = "log\n{first}\n{first_stack}\n"
  expect starts_in("{above}{second}\n{second_stack}") == [1, above.lines().size]
  expect starts_in("log\n{first}\nlog\n{second}\n{second_stack}\n{goroutine}") == [1]
}

test "a crash has one start, however many of Go's other threads follow it" (gaps: List<u8>) {
  (start, stack) = crashes[each(0..crashes.size)]
  var crash = "{start}\n{stack}\n"
  for gap in gaps {
    crash.add("\n-----\n{" \n".repeat(gap % 3)}SIGQUIT: quit\nPC=0x1 m=6\n\n{goroutine}\n")
  }

  expect starts_in(crash + crash) == [0, crash.lines().size]
}

test "below dashes, any start but another Go thread's counts" {
  (start, stack) = crashes[each(0..crashes.size)]
  dashes = if start.starts_with("SIGQUIT") { each("----", "------", "-----\nlog") } else { "-----" }
  above = "panic: a\n{goroutine}\n{dashes}\n\n"
  expect starts_in("{above}{start}\n{stack}") == [0, above.lines().size]
}

test "Go's words start a crash only unindented, and above an unindented goroutine" {
  words = each("panic: a", "fatal error: a")
  expect starts_in("{words}\nlog\n{goroutine}") == [0]
  expect starts_in(
    each(
      " {words}\n{goroutine}",
      "{words}\n {goroutine}",
      "{goroutine}\n{words}",
      "{words}\ngoroutine leak found",
    )
  ).is_empty()
}

test "nothing that a panic quotes is a start, or the frame that lets another count" {
  quote = samples[each(0..samples.size)].1.utf8_lossy().repeat(2).replace("\n", "\n\t")
  expect starts_in("panic: child:\n\t{quote}\nfatal error: b\n\n{goroutine}") == [0]
}

test "a panic in a marked error's message doesn't hide that error's frames" {
  expect starts_in("{marked_java_error}\npanic: a\n{java_frame}\npanic: b\n{goroutine}") == [0, 3]
}

test "the source line in Node's mark isn't a frame" {
  expect starts_in("a.js:1\n  at a.b(c)\n^\n\nError: {header}\n{node_frame}") == [0]
}

test "a mark above only another runtime's frames is still a start" {
  expect starts_in("{marked_java_error}\n{header}\n{python_stack}") == [0]
}

test "a header is chained only directly below Python's sentence" {
  above = "{header}\n{python_stack}\n\n{link}\n\n"
  expect starts_in("{above}{each("", "  + Exception Group ")}{header}") == [0]
  expect starts_in("{above}OSError: never raised\n{header}") == [0, 8]
  expect starts_in("OSError: never raised\n\n{link}\n\n{header}\n{python_stack}").is_empty()
}

test "a Python error's own line isn't a header, but a line of its message can be" {
  expect starts_in("{header}\n{python_stack}: {header}\n{python_stack}") == [0]
  expect starts_in("{header}\n{python_stack}: a\n{header}\n{python_stack}") == [0, 4]
  expect starts_in("{header}\n{python_stack}: a\nERROR: {header}\n{python_stack}") == [0, 4]
}

test "with no start, the first frame is found" {
  (text, wanted) = each(
    ("a.AError\nmore\n{java_frame}\n{java_frame}", some(2)),
    ("Error: a\n{node_frame}", 1),
    ("log\n{python_stack}", 1),
    ("log\n{goroutine}", 2),
    ("main.f()\n\ta.go:1", none),
    ("Error: a\n  at least one retry is left", none),
  )
  expect find(text.lines()) == Findings { first_frame: wanted }
}

test "a start that a Node error quotes doesn't count if its properties may follow" {
  (start, stack) = crashes[each(0..crashes.size)]
  quote = "child failed\n{header}\n{python_stack}\n{start}\n{stack}"
  nested = quote.replace("\n", "\n  ")
  top = each("{marked_node_error}\n{node_frame}", "a.js:1\nthrow e\n^\n\n[Error: a]")
  for text in [
    "{top} \{\n  [cause]: Error: {nested}\n  {node_frame} \{\n    token: 'secret'\n  }\n}",
    "{top} \{\n  old: Error: {nested}\n  {node_frame},\n  token: 'secret'\n}",
    "{top} \{\n  old: [Error: {nested}],\n  token: 'secret'\n}",
  ] {
    expect starts_in(text) == [0]
  }

  // From a mark of Node's own, the properties are read as properties.
  if start != marked_node_error {
    expect starts_in("{marked_node_error}\n{quote}\n{node_frame} \{\n  token: 'secret'\n}") == [0]
  }
}

test "a start in a cause with no frames doesn't count above its wrapper's properties" {
  error =
    "{marked_node_error}\n{node_frame}\nCaused by: Error: child failed\n{header}\n{python_stack}"
  expect starts_in("{error} \{\n  token: 'secret'\n}") == [0]
  expect starts_in(error) == [0, 7]
}

test "a start in or below a Node error counts if that error's properties don't follow" {
  (above, below) = each(
    ("{node_frame} \{\n  id: 7,\n  [cause]: Error: b", "  {node_frame}\n}"),
    ("{node_frame} \{\n  id: 7\n}", "  a,\n  b"),
    (node_frame, "Error: b\n{node_frame} \{\n  id: 7\n}"),
    ("{java_frame}\nNode.js v22.1.0", "Error: b\n{node_frame} \{\n  id: 7\n}"),
    (java_frame, node_frame),
  )
  first = "{marked_node_error}\n{above}\n"
  expect starts_in("{first}  {marked_java_error}\n  {java_frame}\n{below}")
    == [0, first.lines().size]
}

test "a crash below properties that were cut short is a start" {
  expect starts_in("Error: a\n{node_frame} \{\n  id: 7,\n{marked_java_error}\n  a,\n{java_frame}")
    == [3]
}
