import ../../tests/fixtures { flattened }
import ../helpers { sketches }

const sample: Str = embed "../../samples/node.txt"
const nested_sample: Str = embed "../../samples/node_nested.txt"

fn chain_of(text: Str) -> List<Text> { sketches(parse(text.lines()).chain) }

test "a real error has its causes in order, with their shared frames restored" {
  loader = "Object.<anonymous> Module._compile Object..js Module.load Function._load wrapModuleLoad"
  entry = "Function.executeUserEntryPoint [as runMain] "
  expect chain_of(sample) == [
    "TypeError: Invalid URL @ new URL price cart pay {loader}",
    "Error: bad cart / in row 7 @ cart pay {loader} {entry}",
    "Error: checkout failed @ pay {loader} {entry}",
  ]
}

test "a real error reads the same, indented further or not at all" {
  expect parse(sample.lines().map(line => line.trim())) == parse(sample.lines())
  expect parse(sample.replace("\n", "\n    ").lines()) == parse(sample.lines())
}

test "an AggregateError's first member continues the chain, and other properties don't" {
  frames = "@ Object.<anonymous> Module._compile"
  parsed = parse(nested_sample.lines())
  expect sketches(parsed.chain) == [
    "Timeout [Error]: first / [cause]: 'str' {frames}",
    "AggregateError {frames}",
    "Error: fetch failed {frames}",
  ]
  expect sketches(parsed.others)
    == ["old: Error: stale {frames}", "Error: staler {frames}", "RangeError: second {frames}"]
}

test "errors without frames, whose properties are left out" {
  text = "[Error: a] \{\n  token: 'secret',\n  [cause]: [TypeError: b] \{\n    token: 'secret'\n  }\n}\n\nNode.js v22.1.0"
  expect chain_of(text) == ["TypeError: b @", "Error: a @"]
}

test "a cause that isn't an error is a line of the message" {
  value = each("undefined", "'late'", "[Error]", "[Circular *1]", "Response \{")
  expect chain_of("<ref *1> Error: a\n    at f (a.js:1:1) \{\n  [cause]: {value}\n}")
    == ["Error: a / [cause]: {value} @ f"]
}

test "shared frames that the cause doesn't have are counted, and not guessed" {
  text = """
    Error: a
        at f (a.js:1:1)
        ... 2 lines matching cause stack trace ...
        at i (a.js:4:1) \{
      [cause]: Timeout: b
          at f (a.js:1:1)
          at g (a.js:2:1)
          at h (a.js:3:1)
    """
  expect chain_of(text) == ["Timeout: b @ f g h", "Error: a @ f ?*2 i"]
  expect chain_of(text + "\n      at i (a.js:4:1)")[1] == "Error: a @ f g h i"
}

test "frames of every shape, after a message that starts like one" {
  text = """
    Error: a
      at least one is needed
      at 12:30:15
        at Array.map (<anonymous>)
        at async Promise.all (index 0)
    served /cart
        at async file:///srv/(shop)/a.mjs:1:1
    """
  expect chain_of(text)
    == ["Error: a / at least one is needed / at 12:30:15 @ Array.map Promise.all "]
}

test "a second trace doesn't join the first" {
  parsed = parse("Error: a\n    at f (a.js:1:1)\nError: b\n    at g (a.js:1:1)".lines())
  expect sketches(parsed.chain) == ["Error: a @ f"]
  expect sketches(parsed.others) == ["Error: b @ g"]
}

test "a later marked error, or the cause of a later one in brackets, doesn't join the first" {
  second = each(
    "a.js:2\nthrow e\n^\n\nDeclined: b\n    at g (a.js:2:1)",
    "[Error: b] \{\n  [cause]: Error: c\n      at g (a.js:2:1)\n}",
  )
  expect chain_of("Error: a\n    at f (a.js:1:1)\n{second}") == ["Error: a @ f"]
}

test "a plain label is a cause only if an error follows it" {
  text = "Error: a\ncause: unknown\n    at f (a.js:1:1)\nCaused by: Error: b\n    at g (a.js:1:1)"
  expect chain_of(text) == ["Error: b @ g", "Error: a / cause: unknown @ f"]
}

test "collapsed recursion is restored" {
  turn = "Error: a\n    at f (a.js:1:1)\n    at g (a.js:2:1)\n    ... collapsed"
  expect chain_of("{turn} 4 duplicate lines matching above 2 lines 2 times...")
    == ["Error: a @ f g f g f g"]
  expect chain_of("{turn} 3 duplicate lines matching above 1 lines 3 times...")
    == ["Error: a @ f g g g g"]
  expect chain_of("{turn} 2 duplicate lines matching above lines ...") == ["Error: a @ f g f g"]
  expect chain_of("{turn} 3 duplicate lines matching above lines ...") == ["Error: a @ f g ?*3"]
}

const with_frame = "Error: a\n    at f (a.js:1:1) \{\n  "

test "a cause loses the properties on its own line, and keeps its own cause" {
  label = each("[cause]", "cause")
  expect chain_of("{with_frame}{label}: [TypeError: b \{ c }] \{ token: 'secret' }{each("", ",")}")
    == ["TypeError: b \{ c } @", "Error: a @ f"]
  expect chain_of(
    with_frame + `[cause]: [Error: b] { id: 1, [cause]: [Error: c] { id: 2, [cause]: 'late' } }`
  ) == ["Error: c / [cause]: 'late' @", "Error: b @", "Error: a @ f"]
}

test "a cause with frames may have any name" {
  (error, wanted) = each(
    ("error: no such table", "error: no such table"),
    ("Not Found: b,\n  c", "Not Found: b, / c"),
    ("declined", "declined"),
  )
  expect chain_of("{with_frame}{each("[cause]", "cause")}: {error}\n      at g (a.js:2:1)\n}")
    == ["{wanted} @ g", "Error: a @ f"]
}

test "a cause with no frames may have any name, and a message of several lines" {
  (error, wanted) = each(
    ("[Declined: b]", "Declined: b"),
    (`[Declined] { token: 'secret' }`, "Declined"),
    ("[Error: b\n  c]", "Error: b / c"),
    ("[Declined: b\n  c] \{\n    token: 'secret'\n  }", "Declined: b / c"),
  )
  expect chain_of("{with_frame}{each("[cause]", "cause")}: {error},\n  token: 'secret'\n}")
    == ["{wanted} @", "Error: a @ f"]
}

test "a first member with no frames continues the chain" {
  members = each(
    "[\n    [Error: b] \{\n      token: 'secret'\n    },\n    [Error: c]\n  ]",
    "[ [Error: b], 'secret' ]",
  )
  expect chain_of("{with_frame}[errors]: {members}\n}") == ["Error: b @", "Error: a @ f"]
}

test "a cause that's an object loses its fields, however short they are" {
  (opening, rest) = each(
    (`{`, " token: 'secret' }"),
    ("[", " 'secret' ]"),
    (`Session {`, " token: 'secret' }"),
    (`Socket [Stream] {`, " token: 'secret' }"),
    (`Socket [Stream] {`, "\n    token: 'secret'\n  }"),
    (`[class Declined] {`, " token: 'secret' }"),
    (`[Object: null prototype] {`, " token: 'secret' }"),
  )
  expect chain_of("{with_frame}[cause]: {opening}{rest}\n}")
    == ["Error: a / [cause]: {opening} @ f"]
}

test "only an error's own inline cause is one, and it ends where its value does" {
  inline = each(
    `note: '[cause]: secret', [cause]: 'late'`,
    `note: 'a\' [cause]: secret', [cause]: 'late'`,
    `old: [Error: can't] { [cause]: 'x' }, token: 'secret', [cause]: 'late'`,
    `[cause]: 'late', [errors]: [ 'secret', [Error] { token: 'secret', [cause]: 'x' } ]`,
  )
  expect chain_of("{with_frame}[cause]: [Error: b] \{ {inline} }")
    == ["Error: b / [cause]: 'late' @", "Error: a @ f"]
}

test "of inline members, only the first continues the chain, with only its own cause" {
  members = `[errors]: [ [Error] { token: 'secret' }, [Error: d] { [cause]: 'x' } ]`
  expect chain_of("{with_frame}[cause]: [Error: b] \{ [cause]: 'late', {members} }")
    == ["Error @", "Error: b / [cause]: 'late' @", "Error: a @ f"]
}

test "a field that's called cause doesn't turn the rest into a message" {
  value = each("NaN", "Infinity", `Socket [Stream] { id: 1 }`)
  parsed = parse("{with_frame}a: \{\n    cause: {value}\n  },\n  token: 'secret'\n}".lines())
  expect sketches(parsed.chain + parsed.others) == ["Error: a @ f"]
}

test "properties aren't a message, even below frames of an unknown shape" {
  frame = each("at async Promise.all (index 0)", "at a.js:1")
  text = "{with_frame}[cause]: Error: b\n      {frame} \{\n    token: 'secret'\n  }\n}"
  expect chain_of(text) == ["Error: b / {frame} \{ @", "Error: a @ f"]
}

fn others_of(text: Str) -> List<Text> { sketches(parse(text.lines()).others) }

test "an error in a property doesn't bring along the properties above it" {
  above = each(
    "isAxiosError: true,\n  token: 'secret'",
    "note: 'got TypeError: secret'",
    "ValidationErrors: [\n    'secret'\n  ],\n  lastError: 'secret'",
    "lastError: [Error: secret\n  TypeError: secret]",
  )
  error = each("Error", "Declined: b", "Declined: b\n  c", "TypeError: b,\n  c")
  text = "{with_frame}{above},\n  old: {error}\n      at g (a.js:2:1)\n}"
  expect others_of(each(text, flattened(text))) == ["old: {error.replace("\n  ", " / ")} @ g"]
}

test "an error in a Map doesn't bring along its key" {
  key = each("'secret'", "'a: secret'", "7", `{ id: 'secret' }`)
  text = "{with_frame}jobs: Map(1) \{\n    {key} => Error: f => g\n        at g (a.js:2:1)\n  }\n}"
  expect others_of(text) == ["Error: f => g @ g"]
}

test "each member of a list has its own frames and its whole message, whatever its name" {
  text = """
    AggregateError
        at f (a.js:1:1) \{
      [errors]: [
        ZodError: [
          1,
          2
        ]
            at g (a.js:2:1),
        Declined: b
        c
            at h (a.js:3:1)
      ]
    }
    """
  expect chain_of(text) == ["ZodError: [ / 1, / 2 / ] @ g", "AggregateError @ f"]
  expect others_of(text) == ["Declined: b / c @ h"]
}

expect others_of("Error: a\nat f (a.js:1:1)\nserved /cart\nError: b\nat g (a.js:2:1)")
  == ["Error: b @ g"]

test "the cause of a member with no frames isn't the first member's" {
  text = """
    AggregateError
        at f (a.js:1:1) \{
      [errors]: [
        Error: first
            at g (a.js:2:1),
        [Error: second] \{
          [cause]: Error: aside
              at h (a.js:3:1)
        }
      ]
    }
    """
  expect chain_of(text) == ["Error: first @ g", "AggregateError @ f"]
  expect others_of(text) == ["Error: aside @ h"]
}

test "a first member of any name continues the chain, though its first line ends with a comma" {
  text = "{with_frame}[errors]: [\n    Declined: b,\n    c\n        at g (a.js:2:1)\n  ]\n}"
  expect chain_of(text) == ["Declined: b, / c @ g", "Error: a @ f"]
}

test "a first member continues the chain, though an error in a property comes before it" {
  text = """
    AggregateError
        at f (a.js:1:1) \{
      old: Error: aside
          at g (a.js:2:1),
      [errors]: [
        Error: first
            at h (a.js:3:1)
      ]
    }
    """
  expect chain_of(text) == ["Error: first @ h", "AggregateError @ f"]
}

test "with no indentation, a cause is still its owner's, and not that of an error in a property" {
  properties = each(",", " \{\n    [cause]: 'late'\n  },")
  text = "{with_frame}old: Error: aside\n      at g (a.js:2:1){properties}\n  [cause]: Error: b\n      at h (a.js:3:1)\n}"
  expect chain_of(flattened(text)) == ["Error: b @ h", "Error: a @ f"]
}
