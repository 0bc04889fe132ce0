// An error below a finished crash is another stack, and leaves that crash alone.

import ../stacktraces { parse }
import ./answers { expect_page, shop, summary_of }
import ./drawn { LogLine, Name, log_of, message_of, name_text }
import ./fixtures {
  flattened, java_mark, java_sample, node_closing, node_frame, node_mark, node_sample,
}

test "a Java error that's logged after a crash is another stack, and so is its cause" {
  output = """
    Exception in thread "main" java.lang.IllegalStateException: no price
    \tat com.acme.Shop.price(Shop.java:9)
    INFO: served /health
    \tat com.acme.Shop.main(Shop.java:3)
    shop started
    com.acme.Declined: card 7
    \tat com.acme.Bank.pay(Bank.java:6)
    Caused by: java.net.SocketTimeoutException: bank slow
    \t... 1 more
    """
  wanted = """
    java.lang.IllegalStateException: no price
     at com.acme.Shop.price (Shop.java:9)
     at com.acme.Shop.main (Shop.java:3)
    Also: com.acme.Declined: card 7
     at com.acme.Bank.pay (Bank.java:6)
    Also: java.net.SocketTimeoutException: bank slow
     at com.acme.Bank.pay (Bank.java:6)
    """
  expect expect_page(output, wanted) == 1
}

test "a Node error that's logged below a crash's closing line is another stack" {
  output = """
    /srv/shop/cart.js:2
      throw e;
      ^

    TypeError: no cart
        at total (/srv/shop/cart.js:2:6)

    Node.js v22.23.2
    shop started
    error: relation "carts" does not exist
        at query (/srv/shop/db.js:5:3)
    Caused by: Timeout
        at wait (/srv/shop/db.js:9:1)
    """
  wanted = """
    TypeError: no cart
     at total (/srv/shop/cart.js:2:6)
    Also: error: relation "carts" does not exist
     at query (/srv/shop/db.js:5:3)
    Also: Timeout
     at wait (/srv/shop/db.js:9:1)
    """
  expect expect_page(output, wanted) == 1
}

test "a later marked crash leaves the first's chain alone, and is among the other stacks" (
  name: Name,
  picks: List<u8>,
  has_frames: Bool,
  has_cause: Bool,
) {
  error = (
    ["{name_text(name)}: Refused"] + message_of(picks).filter(line => not line.starts_with("File "))
  ).join("\n")
  java_later = java_mark
    + error
    + (if has_frames { "\n\tat a.B.f(B.java:1)" } else { "" })
    + (if has_cause { "\nCaused by: a.C\n\tat a.C.f(C.java:1)" } else { "" })
  node_later = node_mark
    + (if has_frames { "{error}\n    at g (b.js:1:1)" } else { "[{name_text(name)}: Refused]" })
    + (if has_cause { " \{\n  [cause]: Error: c\n      at h (c.js:1:1)\n}" } else { "" })
  for (first, later) in [
    (java_sample, java_later[..]),
    ("a.AError\n\tat a.A.f(A.java:1)\nCaused by: java.lang.NullPointerException", java_later[..]),
    (node_sample, node_later[..]),
    ("Error: a\n    at f (a.js:1:1)", node_later[..]),
  ] {
    both = parse("{first}\n{later}")
    expect both.chain == parse(first).chain
    expect both.others == parse(first).others + parse(later).chain.reversed()
  }
}

const later_classes: List<Text> = [
  "com.acme.Declined", "org.cxf.Fault", "shop.Cart$refusal", "a.b", "a.BException",
]

test "no Java error that's logged below a crash changes it, whatever it's called" (
  later: List<(u8, Bool, Bool, List<LogLine>)>,
) {
  crash = each(
    java_sample,
    "a.AError\n\tat a.A.f(A.java:1)",
    "{java_mark}a.AError\n\tat a.A.f(A.java:1)\nCaused by: a.Null",
  )
  var text = "{crash}\n", wanted = parse(crash)
  for (class, has_message, has_cause, log) in later {
    error = later_classes[class % later_classes.size]
      + (if has_message { ": card 7" } else { "" })
      + "\n\tat a.B.g(B.java:1)\n"
      + (if has_cause { "Caused by: a.C: slow\n\t... 1 more\n" } else { "" })

    // These would be more of the stack above.
    above = log_of(log).lines().filter(line => {
      not ["Caused by", "Suppressed", "...", "at "].any(start => line.trim().starts_with(start))
    })

    text.add("{above.join("\n")}\n{error}")
    wanted.others.extend(parse(error).chain.reversed())
  }

  expect parse(text) == wanted
}

test "a line between two Java frames is passed over if it doesn't begin an error" {
  line = each(
    "INFO: served /health",
    "Declined: card 7",
    "10.0.0.1: connected",
    "loading...",
    "a.Pool is ready",
    "a.Declined: card 7\n",
    "a.Declined: card\nby the bank",
  )
  expect summary_of("a.AError\n\tat a.A.f(A.java:1)\n{line}\n\tat a.A.g(A.java:2)")
    == "java a.AError @ a.A.f a.A.g"
}

test "a class's name in a Java message doesn't begin another error" {
  rest = "a.B: b\na.Declined: c\n\tat a.A.g(A.java:2)"
  expect summary_of("{java_mark}{rest}") == "java a.B: b / a.Declined: c @ a.A.g"
  expect summary_of("a.AError\n\tat a.A.f(A.java:1)\nCaused by: {rest}")
    == "java a.B: b / a.Declined: c @ a.A.g < a.AError @ a.A.f"
}

// A child's crash, as its parent's message quotes it.
const node_child = "{node_mark}Error: inner\n    at child (c.js:1:1){node_closing}"

const finished_crashes: List<Text> = [
  node_sample,
  "{node_mark}TypeError: a\n{node_frame}{node_closing}",
  "TypeError: a\n{node_frame}{node_closing}",
  "{node_mark}[Error: a]{node_closing}",
  "[Error: a] \{\n  id: 7\n}{node_closing}",
  "{node_mark}a thrown string{node_closing}",
  "{node_mark}Error: a\n{node_frame}\nCaused by: Error: no frames{node_closing}",
  "{node_mark}Error: child failed\n{node_child}\n{node_frame}{node_closing}",
  "{node_mark}Error: bad source\n{node_mark}SyntaxError: b\n{node_frame}{node_closing}",
]

const later_errors: List<Text> = [
  "error: no such table",
  "Declined",
  "it broke again",
  "Not Found: b",
  "TypeError: b",
]

const later_endings: List<Text> = [
  "",
  "\nCaused by: Timeout\n    at h (c.js:1:1)",
  " \{\n  lastError: 'secret'\n}",
  " \{\n  id: 7,\n  [cause]: Error: c\n      at h (c.js:1:1)\n}",
]

test "every Node error that's logged below a finished crash is another stack" (
  later: List<(u8, u8, Bool)>,
) {
  crash = finished_crashes[each(0..finished_crashes.size)]
  var text = copy crash, wanted = parse(crash)
  for (name, ending, has_log) in later {
    error = later_errors[name % later_errors.size]
      + "\n    at g (b.js:1:1){later_endings[ending % later_endings.size]}\n"
    text.add(if has_log { "shop started\n{error}" } else { error })
    wanted.others.extend(parse(error).chain.reversed())
  }

  expect parse(text) == wanted
  expect parse(flattened(text)) == wanted
}

test "nothing below a finished Node crash changes it" (log: List<LogLine>, picks: List<u8>) {
  crash = finished_crashes[each(0..finished_crashes.size)]
  lines = (
    later_errors + later_endings + ["\n{node_frame}", "[cause]: 'late'", "[errors]: ["]
  ).join("\n").lines()
  below = picks.map(pick => "{lines[pick % lines.size]}\n").join("")

  // Above the first frame, only a mark keeps another runtime's header from deciding the style.
  first = if crash.starts_with("[") { "Declined\n{node_frame}" } else { "shop started" }
  both = parse("{crash}{first}\n{log_of(log)}{below}\n{node_frame}")
  expect both.chain == parse(crash).chain and both.others.starts_with(parse(crash).others)
}

test "a child's closing line in a message doesn't finish its parent's crash" {
  (top, after, end) =
    each(("", "", ""), (node_mark, "", node_closing), (node_mark, "exit code 1", node_closing))
  cause = " \{\n  [cause]: Error: c\n      at h (c.js:1:1)\n}"
  text = "{top}Error: child failed\n{node_child}{after}\n{node_frame}{cause}{end}"
  expect parse(text) == parse(text.replace("Node.js v22.23.2", ""))
  expect parse(text).chain.map(error => error.runs.size) == [1, 2]

  nested = "Error: child failed\n{node_child}{after}\n{node_frame}{cause}".replace("\n", "\n  ")
  wrapped = "{top}Error: a\n{node_frame} \{\n  [cause]: {nested}\n}{end}"
  expect parse(wrapped).chain.map(error => error.runs.size) == [1, 2, 1]
}
