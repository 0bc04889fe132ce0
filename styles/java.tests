import ./helpers { sketches }

const sample: Str = embed "../samples/java.txt"

fn chain_of(text: Str) -> List<Text> { sketches(parse(text.lines()).chain) }

test "a real trace has its causes in order, with their shared frames restored" {
  parsed = parse(sample.lines())
  expect sketches(parsed.chain)
      .map(text => text.replace("com.acme.shop.", "").replace("java.lang.", ""))
    == [
      "NumberFormatException: For input string: \"12.50\" @ NumberFormatException.forInputString Integer.parseInt Integer.parseInt Checkout.price Iterable.forEach Checkout.pay Checkout.main",
      "IllegalArgumentException: bad price / in row 7 @ Checkout.price Iterable.forEach Checkout.pay Checkout.main",
      "RuntimeException: checkout failed @ Checkout.main",
    ]
  expect sketches(parsed.others).map(text => text.replace("com.acme.shop.", "")) == [
    "java.lang.IllegalStateException: receipt not printed @ Checkout$Receipt.close Checkout.pay Checkout.main",
    "java.io.IOException: out of paper @ Checkout$Receipt.close Checkout.pay Checkout.main",
  ]
}

test "without indentation, the deepest cause is still the last one" {
  flat = parse(sample.replace("\t", "").lines())
  expect flat.chain[0].headline.starts_with("java.lang.NumberFormatException")
}

test "a uniformly indented trace reads the same" {
  expect parse(sample.replace("\n", "\n    ").lines()) == parse(sample.lines())
}

test "Logback's wording, after other log lines" {
  text = """
    12:00:01 INFO starting
    12:00:02 ERROR request failed
    a.OuterException: x
      at a.A.f(A.java:1) ~[shop.jar:1.0]
    12:00:02 INFO from another thread
      at app//a.A.g(A.java:2) [shop.jar:1.0]
    Caused by: a.Inner
      at a.B$$Lambda$7/0x01.run(Unknown Source)
      ... 1 common frames omitted
    """
  expect chain_of(text)
    == ["a.Inner @ a.B$$Lambda$7/0x01.run a.A.g", "a.OuterException: x @ a.A.f a.A.g"]
}

test "frames that the input lacks are counted, and not guessed" {
  text = """
    a.AError
      at a.A.f(A.java:1)
    Caused by: a.B
      at a.B.f(B.java:1)
      ... 12 more
    Caused by: a.C
      ... 5 more
    """
  expect chain_of(text) == ["a.C @ ?*5", "a.B @ a.B.f ?*12", "a.AError @ a.A.f"]
}

test "frames that Log4j filters out are counted, so that later counts still line up" {
  text = """
    a.AError
      at a.A.f(A.java:1)
      ... suppressed 5 lines
      at a.A.g(A.java:2)
    Caused by: a.B
      ... 3 more
    """
  expect chain_of(text) == ["a.B @ ?*2 a.A.g", "a.AError @ a.A.f ?*5 a.A.g"]
}

test "a circular reference isn't a deeper cause" {
  text = "a.AError\n\tat a.A.f(A.java:1)\nCaused by: a.B\n\t... 1 more\nCaused by: [CIRCULAR REFERENCE: a.AError]"
  expect chain_of(text) == ["a.B @ a.A.f", "a.AError @ a.A.f"]
}

test "a cause that was already printed under a suppressed exception is still the cause" {
  text = """
    a.QueryException: failed
      at a.A.main(A.java:9)
      Suppressed: a.CloseException: failed
        at a.A.close(A.java:8)
      Caused by: java.io.IOException: reset
        at a.A.read(A.java:2)
    Caused by: [CIRCULAR REFERENCE: java.io.IOException: reset]
    """
  expect chain_of(text)
    == ["java.io.IOException: reset @ a.A.read", "a.QueryException: failed @ a.A.main"]
  expect sketches(parse(text.lines()).others) == ["a.CloseException: failed @ a.A.close"]
}

test "a circular reference isn't a suppressed stack" {
  text = "a.AError\n\tat a.A.f(A.java:1)\n\tSuppressed: [CIRCULAR REFERENCE: a.AError]"
  expect parse(text.lines()).others.is_empty() and chain_of(text) == ["a.AError @ a.A.f"]
}

test "Jackson's position line is part of the message" {
  position = "at [Source: (String)\"x\"; line: 1] (through reference chain: a.Cart[\"id\"])"
  expect chain_of("a.JsonException: bad\n {position}\n\tat a.A.f(A.java:1)")
    == ["a.JsonException: bad / {position} @ a.A.f"]
}

test "a second trace doesn't join the first" {
  parsed =
    parse("a.AError\n\tat a.A.f(A.java:1)\n9:00 WARN a.BError: b\n\tat a.B.f(B.java:1)".lines())
  expect sketches(parsed.chain) == ["a.AError @ a.A.f"]
  expect sketches(parsed.others) == ["9:00 WARN a.BError: b @ a.B.f"]
}

test "another thread's crash of any name doesn't join a chain, even below a cause with no frames" {
  (cause, deepest) = each(("", "a.AError @ a.A.f"), ("\nCaused by: a.Null", "a.Null @"))
  second = "Exception in thread \"b\" a.Declined: b\n\tat a.B.f(B.java:1)\nCaused by: a.C"
  expect chain_of("a.AError\n\tat a.A.f(A.java:1){cause}\n{second}")[0] == deepest
}

test "a thread's label that lands on a frame doesn't end the trace" {
  text =
    "a.AError\n\tat a.A.f(A.java:1)\nException in thread \"b\" \tat a.A.g(A.java:2)\nCaused by: a.B"
  expect chain_of(text) == ["a.B @", "a.AError @ a.A.f a.A.g"]
}

expect chain_of("\tat a.A.f(A.java:1)") == ["(unknown error) @ a.A.f"]

test "a count that's out of range is ordinary text" {
  line = "... {each("0", "4294967296", "99999999999999999999")} more"
  expect chain_of("a.AError\n\t{line}") == ["a.AError / {line} @"]
}

expect chain_of("a.AError\n\t... 4294967295 more") == ["a.AError @ ?*4294967295"]

type Small = Int where 1 <= it <= 4

fn expanded(runs: [Run]) -> List<Text> {
  runs.flat_map(run => List<Text>.filled(run.times, run.frame?.function else "?"))
}

test "last_frames agrees with taking the end of a plain list" (
  sizes: List<Small>,
  a: Small,
  b: Small,
) {
  runs = List.filled_by(sizes.size, i => Run { ..Run.of("f{i}", ""), times: sizes[i] })
  all = expanded(runs)
  count = a * b
  wanted: List<Text> = if count <= all.size {
    copy all.last_items(count)
  } else {
    List.filled(count, "?")
  }

  expect expanded(last_frames(runs, count)) == wanted
}
