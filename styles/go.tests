import ./helpers { sketches }

const sample: Str = embed "../samples/go.txt"

fn chain_of(text: Str) -> List<Text> { sketches(parse(text.lines()).chain) }

fn stack(functions: Str) -> Text {
  "goroutine 1 [running]:\n"
    + functions.words().map(name => "{name}(0x1, \{0x2})\n\ta.go:1 +0x2c\n").join("")
}

test "in a real crash, the first panic is the deepest, and has the frames below the second" {
  expect chain_of(sample) == [
    "panic: runtime error: index out of range [3] with length 0 [recovered] @ main.(*Cart).price main.pay main.main",
    "panic: checkout failed / in row 7 @ main.pay.func1 panic main.(*Cart).price main.pay main.main",
  ]
}

test "a recover handler's frames aren't the cause's" {
  expect chain_of("starting\n12:00 http: panic serving: boom\n" + stack("recover panic pay"))
    == ["12:00 http: panic serving: boom @ pay", "a deferred call @ recover panic pay"]
}

test "a panic that's thrown again still takes its place in the chain" {
  expect chain_of("panic: a [recovered, repanicked]\n\tpanic: b\n\n" + stack("h panic g panic f"))
    == [
      "panic: a [recovered, repanicked] @ f",
      "the same panic again @ g panic f",
      "panic: b @ h panic g panic f",
    ]
}

test "a fatal error in a panic's deferred call has its own frames, and not that panic's" {
  expect chain_of("fatal error: stack overflow\n" + stack("over panic pay"))
    == ["fatal error: stack overflow @ over panic pay"]
}

test "the last panic has the whole stack, however often an earlier one was thrown again" {
  text = "panic: a [recovered, repanicked]\n\tpanic: b\n\n" + stack("i panic h panic g panic f")
  expect chain_of(text).last() == "panic: b @ i panic h panic g panic f"
}

test "a panic whose start was elided doesn't get a later one's frames" {
  text = "panic: a\n\tpanic: b\n\n" + stack("g")
  expect chain_of(text + "...9 frames elided...\nf()\n\ta.go:1")
    == ["panic: a @ ?*9 f", "panic: b @ g ?*9 f"]
  expect parse((text + "...additional frames elided...").lines()).chain[0].runs.is_empty()
}

test "a stack overflow, with its elided frames and other stacks" {
  text = """
    runtime: goroutine stack exceeds 1000000000-byte limit
    fatal error: stack overflow

    runtime stack:
    runtime.throw(\{0x4ab278?, 0x200000001?})
      runtime/panic.go:1229 +0x48 fp=0x7f88 sp=0x7f58 pc=0x4775c8

    goroutine 1 gp=0x30e0 m=0 mp=0x556260 [running]:
    main.walk[...](0x3ffff74?)
      ./m.go:5 +0x2c fp=0x30a0 sp=0x3098 pc=0x48940c
    ...67108628 frames elided...
    main.main(...)
      ./m.go:11

    goroutine 2 gp=0x3080 m=nil [force gc (idle)]:
    runtime.gopark(0x0?)
      runtime/proc.go:462 +0xce
    exit status 2
    """
  parsed = parse(text.lines())
  expect sketches(parsed.chain)
    == ["fatal error: stack overflow @ main.walk[...] ?*67108628 main.main"]
  expect parsed.chain[0].runs[0] == Run.of("main.walk[...]", "./m.go:5")
  expect sketches(parsed.others) == [
    "runtime stack: @ runtime.throw",
    "goroutine 2 gp=0x3080 m=nil [force gc (idle)]: @ runtime.gopark",
  ]
}

expect chain_of("panic: a\n[signal SIGSEGV]\n" + stack("panic f"))
  == ["panic: a / [signal SIGSEGV] @ panic f"]

expect chain_of("panic: a\n\tpanic: b\n" + stack("f")) == ["panic: a @ f", "panic: b @ f"]

expect chain_of(stack("f") + "...additional frames elided...")
  == ["(unknown error) / ...additional frames elided... @ f"]

type Small = Int where 0 <= it <= 4
type Ending = panic | fatal | signal

// Each error happens in a deferred call of the one before it, some calls deep. Go names only the
// last if that isn't a panic, and prints only the two ends of a long stack.
test "each named error's stack starts where it happened, or else with missing frames" (
  depths: List<Small>,
  ending: Ending,
) {
  var frames: List<Text> = ["main"], names = List<Text>(), sizes = List<Int>()
  for at, depth in [0] + depths.first_items(4) {
    frames = List<Text>.filled(depth + 1, "f{at}") + (if at > 0 { ["panic"] } else { [] }) + frames
    names.push("panic: {at}")
    sizes.push(frames.size)
  }

  if ending is not :panic {
    names = [if ending is :fatal { "fatal error: x" } else { "SIGABRT: abort" }]
    sizes = [frames.size]
  }

  (kept, elided) = (5, frames.size - 10)
  printed = if elided > 0 {
    bottom = stack(frames.last_items(kept).join(" ")).cut('\n').1 else ""
    "{stack(frames[..kept].join(" "))}...{elided} frames elided...\n{bottom}"
  } else {
    stack(frames.join(" "))
  }

  text = names.join("\n\t") + (if ending is :signal { "\nPC=0x1\n" } else { "\n" }) + printed
  lines = text.lines()
  chain = parse(lines, mark_at(lines, 0)).chain
  expect chain.map(error => error.headline) == names
  for at, error in chain {
    // The frame that says where an earlier panic starts is the one just above it.
    is_hidden = elided > 0 and kept <= sizes[at] <= frames.size - kept
    expect error.runs[0].frame?.function
      == if is_hidden { none } else { frames[frames.size - sizes[at]] }
    expect error.runs.sum(run => run.times) == if is_hidden { elided + kept } else { sizes[at] }
  }
}
