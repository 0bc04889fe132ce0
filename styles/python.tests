import ./helpers { sketches }

const sample: Str = embed "../samples/python.txt"
const group_sample: Str = embed "../samples/python_group.txt"
const link = "\n\nThe above exception was the direct cause of the following exception:\n\n"

fn chain_of(text: Str) -> List<Text> { sketches(parse(text.lines()).chain) }

fn traceback(function: Str, error: Str) -> Text {
  "Traceback (most recent call last):\n  File \"a.py\", line 1, in {function}\n    stop\n{error}"
}

test "a real traceback has its causes in order, with the innermost call first" {
  expect chain_of(sample) == [
    "json.decoder.JSONDecodeError: Expecting property name enclosed in double quotes: line 1 column 2 (char 1) @ raw_decode decode loads load load*9 cart",
    "KeyError: 'cart' @ cart <module>",
    "RuntimeError: checkout failed / in row 7 @ <module>",
  ]
}

test "a real traceback reads the same without indentation" {
  expect parse(sample.lines().map(line => line.trim())) == parse(sample.lines())
}

test "a group's first member continues the chain" {
  parsed = parse(group_sample.lines())
  expect sketches(parsed.chain) == [
    "KeyError: 'card' @ charge",
    "ValueError: no card @ charge attempt",
    "ExceptionGroup: tasks (3 sub-exceptions) @ run <module>",
    "RuntimeError: checkout failed @ <module>",
  ]
  expect sketches(parsed.others) == [
    "ExceptionGroup: inner (1 sub-exception) @",
    "OSError: no van @ ship attempt",
    "TypeError: bare @",
  ]
}

test "an indented group reads the same" {
  expect parse("    {group_sample.replace("\n", "\n    ")}".lines()) == parse(group_sample.lines())
}

test "a source line that starts with a bar isn't a group's" {
  expect chain_of(traceback("f", "    | flags\nE")) == ["E @ f"]
}

test "a message may quote a traceback" {
  expect chain_of(traceback("f", "Failed: " + traceback("g", "E")))
    == ["Failed: Traceback (most recent call last): / File \"a.py\", line 1, in g / stop / E @ f"]
}

test "a group's own cause comes before its members" {
  parsed = parse((traceback("f", "OSError: first") + link + group_sample).lines())
  expect parsed.chain.map(exception => exception.headline.cut(':').0)
    == ["OSError", "ExceptionGroup", "RuntimeError"]
  expect parsed.others.size == 5
}

test "a cause that was never raised has no frames" {
  expect chain_of(
    "starting\nOSError: disk" + link + "shop.Stop" + link + traceback("f", "KeyboardInterrupt")
  ) == ["OSError: disk @", "shop.Stop @", "KeyboardInterrupt @ f"]
}

test "a group that was never raised keeps its headline and its members" {
  group = """
    Error: logged
      | ExceptionGroup: attempts (2 sub-exceptions)
      +-+---------------- 1 ----------------
        | Traceback (most recent call last):
        |   File "a.py", line 1, in connect
        | OSError: refused
        +---------------- 2 ----------------
        | TimeoutError
        +------------------------------------
    """
  text = group + link + traceback("f", "OSError: all failed")
  parsed = parse(each(text, text.replace("\n", "\n    ")).lines())
  expect sketches(parsed.chain) == [
    "OSError: refused @ connect",
    "ExceptionGroup: attempts (2 sub-exceptions) @",
    "OSError: all failed @ f",
  ]
  expect sketches(parsed.others) == ["TimeoutError @"]
}

test "a second traceback doesn't join the first" {
  parsed = parse(
    "{traceback("f", "A: x")}\n{traceback("g", "B: y")}{link}{traceback("h", "C: z")}".lines()
  )
  expect sketches(parsed.chain) == ["A: x @ f"]
  expect sketches(parsed.others) == ["B: y @ g", "C: z @ h"]
}

test "a stray log line isn't taken for the error" {
  expect chain_of(traceback("f", "INFO:root:served /cart\nshop.DoesNotExist: 7"))
    == ["shop.DoesNotExist: 7 @ f"]
}

test "a syntax error's place is a frame" {
  expect chain_of("  File \"a.py\", line 1\n    def\n       ^\nSyntaxError: invalid syntax")
    == ["SyntaxError: invalid syntax @ "]
}

expect chain_of(traceback("f", "")) == ["(unknown error) @ f"]
expect chain_of(traceback("f", "  [Previous line repeated 1 more time]\nE")) == ["E @ f*2"]

test "a count that would make a run too long is ordinary text, and leaves the frames as they were" {
  frame = "  File \"a.py\", line 1, in f\n"
  (counts, wanted) = each(
    ("4294967293", "f*4294967295"),
    ("4294967294", "f f"),
    ("4294967294 3", "f*5"),
    ("3 4294967291 1", "f*6"),
  )
  repeats = counts.words().map(count => "  [Previous line repeated {count} more times]\n").join("")
  expect chain_of(traceback("f", "{frame}{repeats}E")) == ["E @ {wanted}"]
}

test "a count repeats only the latest frame of its own stack" {
  count = "  [Previous line repeated 2 more times]\n"
  expect chain_of(traceback("f", "{count}  File \"a.py\", line 2, in g\n{count}E"))
    == ["E @ g*3 f*3"]
  expect chain_of(
    traceback("f", "{count}E") + link + "Traceback (most recent call last):\n{count}{count}KeyError"
  ) == ["E @ f*3", "KeyError @ ?*4"]
}
