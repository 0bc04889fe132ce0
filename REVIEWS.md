# Reviews
Bugs 1, 2, 11, 12 and 13 have since been fixed.

## 2027-01-09, at 56b1890
I gave pagetext real crashes from Java 17, Node 22, Python 3.11 and 3.13, and Go 1.26: wrapped
errors, child processes, workers, groups, repeated panics and stack overflows. I also tried a
restarted service's log below a crash, messages that resemble a trace, and the gaps that README.md
names. 740,000 spliced and damaged inputs, bare and in each log form and with hidden prefixes, caused
no panic, and their limits, counts and needed sizes held. CRLF changed no trace. 20 MB inputs took
from 0.2 to 1.9 seconds. I found no fault in hiding itself.

Below, the company prefixes are `com.acme` and `/srv/shop`, and the limit is 480, unless others are
given. The inputs are cut down from real output, except where they say handwritten.

### Bugs, worst first
**1. A Node error's properties, with their secrets, reach the page.** Rule 9 says that they never
do. There are two ways.

(a) A wrapper does `this.stack += "\nCaused by: " + cause.stack`, and the cause has no frames, like
any error that `fs.readFile` gives its callback.

```text
/srv/shop/config.js:3
  throw e;
  ^

ConfigError: no config
    at load (/srv/shop/config.js:3:31)
Caused by: Error: ENOENT: no such file or directory, open '/nope' {
  request: { authorization: 'Bearer SECRET' }
}
```

(b) `console.error` prints the error that `execFile` gives for a Python script that failed.

```text
Error: Command failed: python3 bad.py
Traceback (most recent call last):
  File "/srv/shop/bad.py", line 1, in f
ValueError: bad row

    at run (/srv/shop/job.js:4:9) {
  request: { authorization: 'Bearer SECRET' }
}
```

Neither page should have `request`. Both have ` | request: { authorization: 'Bearer SECRET' }`. For
(b), README.md says that the quoted trace is read and that Node's frames become message lines, but
not that its properties do.

**2. An error that's logged after the crash takes over its page.** In a collected log, a restarted
service's lines follow its crash. This gives the same page bare and as `compose`.

```text
Exception in thread "main" java.lang.IllegalStateException: no price
	at com.acme.Shop.price(Shop.java:9)
shop started
com.acme.Declined: card 7
	at com.acme.Bank.pay(Bank.java:6)
Caused by: java.net.SocketTimeoutException: bank slow
	... 1 more
```

The page should start with `no price`, since NOTES.md says that the first trace is summarized and the
rest are other stacks. It does if the later class has `Exception` in its name. But it gave this, with
a cause that the crash never had, and without `Declined` at all:

```text
java.net.SocketTimeoutException: bank slow
 at com.acme.Bank.pay (Bank.java:6)
Led to: java.lang.IllegalStateException: no price
 at com.acme.Shop.price (Shop.java:9)
 ... 1 frame shared with its cause
```

CXF's `org.apache.cxf.interceptor.Fault` does the same. So does Node, in handwritten logs, even below
a marked crash's closing `Node.js v22.23.2`. There, the frames of a later
`error: relation "carts" does not exist` were shown as the crash's own, and a later
`Caused by: Timeout` became the page's first line.

**3. A Python error whose module has a hyphen loses its type and its message.** Such a module is
loaded by name, as with `importlib.import_module("daily-report")`.

```text
Traceback (most recent call last):
  File "/srv/shop/daily-report.py", line 2, in run
daily-report.ReportError: no rows for today
```

The page should start with that last line (rule 3). It starts with `(unknown error)`, which NOTES.md
keeps for an error that was cut from the input. The error is neither shown nor counted.

**4. Log lines below a Go crash become a frame.** Bare or as `compose`:

```text
panic: no stock

goroutine 1 [running]:
main.pay()
	/srv/shop/main.go:7 +0x1d
starting shop (version 1.4.2)
listening on :8080
```

The stack has one frame. The page shows two, and the second is
` at starting shop  (listening on :8080)`.

**5. A Node crash that quotes a Node child's crash loses its own frames.** Let child.js be
`throw Object.assign(new Error("inner"), {k: 1})`, and let the parent call
`execFileSync("node", ["child.js"], {stdio: "pipe"})` without catching. The company's folder has both.
The page should show the parent's call under `Error: Command failed: node child.js`. It shows only
the child's frames there, and ends with `Also: }` and ` ... 10 frames`. Those are the parent's, so its
company frame is left out while four of Node's are shown. README.md allows that such frames "run on
into the quoted stack", but not that they go to an exception called `}`.

**6. A line of a message takes the place of the error.** Each of these should start its page with the
error's own first line, and have the rest as its message.
- In Node, an uncaught `new Error("payment failed\norder: 7\ncause: Timeout\nretry: no")` gives a page
  that starts with `Timeout`, which gets all the frames. README.md says that the lines between a marked
  error and its stack are its message, and NOTES.md excepts only `Caused by:` and `[cause]:`.
- In Python, `RuntimeError("version conflict in\n    +--- billing 1.2\n    |    +--- money 2.0\n    +--- cart 3.1\nPin one of them.")`
  gives a page that starts with `+--- money 2.0` and ends with `Also: Pin one of them.` The `billing`
  and `cart` lines are neither shown nor counted.

**7. A 4 MB Java crash gets no page.** A real job, 152 frames deep with lines of about 130 bytes,
adds 20,000 suppressed exceptions, one for each bad row. Each has one frame and `... 151 more`. It
should get a page with the default memory (rule 11), and does if the lines are 20 bytes shorter. It
got `the trace needs more memory than MaxMemory allows`.

**8. A Go prefix misses a package whose last part has a dot.** Go prints package
`acme.com/x/shop.v2`'s function as `acme.com/x/shop%2ev2.Pay`, and `gopkg.in/yaml.v3` has a name of
the same kind.

```text
panic: no stock

goroutine 1 [running]:
acme.com/x/shop%2ev2.Pay()
	/build/shop.v2/s.go:3 +0x25
main.main()
	/build/main.go:5 +0x1b2
```

With the company prefix `acme.com/x/shop.v2` and a limit of 40, it should need 81 bytes, to show `Pay`
(rule 3). It gave `panic: no stock` and ` ... 2 frames`. Hiding that package hides nothing either.

**9. A Python chain breaks at a message that quotes a traceback.** Raise
`RuntimeError("worker failed:\n" + traceback.format_exc())`, catch it as `e`, and raise
`SystemError("job lost") from e`. The page should have `Led to: SystemError: job lost`. It has
`Also: SystemError: job lost`, so the error that ended the program is outside the chain, and its
company frames come last.

**10. A Node message line that starts with `Node.js v` is dropped.** An uncaught
`new Error("can't start\nNode.js v24 or later is required")` should show or count its second line. The
page does neither, with room to spare.

### For the owner to decide
README.md or NOTES.md allows each of these, or doesn't say. I saw each, mostly on handwritten input,
and each could hurt.
- **A secret can be paged.** Every log line below a Python error is its message, so a restart's
  `connecting to postgres://shop:SECRET@db` is on the page, and outranks framework frames. A thrown
  Node object, such as `{ status: 401, token: 'SECRET' }`, is the first line.
- **A long first line gets no page.** A 600-byte SQL message needs 661 bytes, since it's never cut.
  README.md's sample caller then sends only that number.
- **A hidden wrapper can be a page's only frame.** With `com.acme.trace` hidden and a limit of 105,
  `Span.wrap` is shown and `Shop.price` below it isn't. The ticket says that a hidden frame gets no
  line. This is NOTES.md's open question.
- **An older crash can keep a log's page.** A later unmarked error comes under `Also:`. An
  `OutOfMemoryError` with no frames takes the next crash's frames as its own. And an older Python crash
  is shown as the cause of a later chain whose deepest cause was never raised.
- **A logged error can take the crash's place.** `Error: cache miss` above an unmarked crash starts
  the page. In bare text it does so even above a marked crash, if it has a frame.
- **A log line inside a Python stack can become the error.** Between two frames, as when `compose`
  merges the two streams, `INFO:     10.0.0.1:5 - "GET /health HTTP/1.1" 200 OK` starts the page. The
  frames below it and the real error become its message.
- **An unmarked Java error that quotes Python is lost.** Its first line is neither shown nor counted.
- **In the journal, another source's record can take a crash's indented lines.** The page was just
  `(unknown error)`.

## 2027-01-09, a second review, at 05af4ea
The code is the same as above, so those bugs stand, and these are numbered after them. The prefixes
and the limit are the same too, and the inputs are cut down from real output.

I had Java 17, Python 3.11 and Node 22 print 25,000 random errors, and compared each chain and its
frames with what the runtime knew. They had groups, suppressed and circular causes, recursion and
abbreviations. The only differences were two guesses that README.md and NOTES.md give: a Python
cause that was never raised, and a Java circle among equal first lines. I also tried inputs cut at
each line from either end, the same crash twice, labels before logged errors, threads that die
together, Go's traceback settings, and logs with CRLF, colors or the journal's changes to blanks.

The Go package gave the right page or an error at extreme limits and values of `MaxMemory`. 400,000
calls from 200 goroutines, some failing on purpose, got no wrong page and stayed under 15 MB.
100,000 goroutines in a dump took 1.2 seconds, and a 200 MB log took 2.2. A 400 MB log got
`ErrOutOfMemory`. 500 hidden prefixes took a 16 MB trace of `file://` frames from 0.4 to 6.6 seconds.

### Bugs, worst first
**11. A Node error's properties reach the page in two more ways.** Rule 9 says that they never do.

(a) The error has no frames, like any that `fs.readFile` gives its callback, and it's logged after a
label. This is `console.error("Error:", e)`, as bare text:

```text
Error: [Error: ENOENT: no such file or directory, open '/nope'] {
  request: { authorization: 'Bearer SECRET' }
}
```

The page should be the first line alone. It has every property, as in
` | request: { authorization: 'Bearer SECRET' }`. If the error has a cause with frames, a label such
as `load failed:` does it too, bare or as `compose`. Then the property above the cause takes the
error's place, as `Led to: request: { authorization: 'Bearer SECRET' },`, and `ENOENT` is lost.

(b) The input starts among the properties, as the tail of a log or a rotated file can. Bare or as
`compose`:

```text
  token: 'SECRET',
  [cause]: Error: bank slow
      at db (/srv/shop/pay.js:1:46)
}

Node.js v22.23.2
```

The page should end with `Led to: (unknown error)`, as it does if the cut is among the frames above,
or one line lower. It ends with `Led to: token: 'SECRET',`.

**12. From a log, a Go segfault is paged as `SIGQUIT: quit`.** With `GOTRACEBACK=crash`, which is how
Go is asked for a core dump, a crash in C code goes on to print each other thread. As `compose`:

```text
SIGSEGV: segmentation violation
PC=0x47e520 m=0 sigcode=1 addr=0x0

goroutine 1 [syscall]:
main.pay(...)
	/srv/shop/main.go:5

-----

SIGQUIT: quit
PC=0x47b801 m=6 sigcode=0

goroutine 0 [idle]:
runtime.futex()
	/go/src/runtime/sys_linux_amd64.s:569 +0x21
```

This is one crash, so the page should start with `SIGSEGV` and show `main.pay`, as the bare text's
does. It gave this, which reads as if someone had stopped the service:

```text
SIGQUIT: quit
 | PC=0x47b801 m=6 sigcode=0
 at runtime.futex (/go/src/runtime/sys_linux_amd64.s:569)
```

The real crash also gave 6 for `Starts`, like a crash loop. That follows README.md's rule that every
mark starts a crash, but "What a log can't settle" doesn't have it.

**13. Java threads that die together can get no page.** The JVM prints a thread's label and its trace
separately, so the labels pile up on one line:

```text
Exception in thread "pool-1-thread-1" Exception in thread "pool-1-thread-2" java.lang.IllegalStateException: no database
	at com.acme.Shop.price(Shop.java:4)
```

The page should start with `java.lang.IllegalStateException: no database`, since NOTES.md says that
thread names are dropped. It starts with `Exception in thread "pool-1-thread-2" java.lang.…`, and each
further thread adds 38 bytes or so to a line that's never cut. I had a pool of 32 threads wait on one
latch and then throw. As bare text, 9 of 20 runs got no page, but only an error such as
`the shortest summary needs 505 bytes`, and the other 11 started with labels. It happens as `compose`
too, less often.

**14. A Python task group loses the error from a process pool.** A task in an `asyncio.TaskGroup`
awaits `run_in_executor` on a `ProcessPoolExecutor`, and the worker raises. Python 3.11 prints:

```text
  + Exception Group Traceback (most recent call last):
  |   File "/srv/shop/job.py", line 6, in main
  | ExceptionGroup: unhandled errors in a TaskGroup (1 sub-exception)
  +-+---------------- 1 ----------------
    | concurrent.futures.process._RemoteTraceback:
"""
Traceback (most recent call last):
  File "/srv/shop/job.py", line 2, in price
ValueError: bad row
"""
    |
    | The above exception was the direct cause of the following exception:
    |
    | Traceback (most recent call last):
    |   File "/srv/shop/job.py", line 3, in job
    | ValueError: bad row
    +------------------------------------
```

The page should start with `ValueError: bad row` and show `price`, as it does for a pool's error
outside a group. It starts with `concurrent.futures.process._RemoteTraceback:` and ` | """`. The
`ValueError` is under `Also:`, the frame in `job` is neither shown nor counted, and the page ends with
`Also: (unknown error)`. With the real output's other frames, no frame of the `ValueError` was shown.
As `compose`, the page starts rightly, but loses the group as well as `job`. This is like bug 9, but
the quote is Python's own. The first line is also wrong for `traceback.print_exc()`, which boxes the
whole quote.

**15. In bare text, a later Go panic's message is dropped.** A handler recovers and logs
`debug.Stack()`, and later the program dies:

```text
2027/01/09 11:31:38 recovered: old
goroutine 1 [running]:
main.handle()
	/srv/shop/main.go:4 +0x3e
panic: no stock

goroutine 1 [running]:
main.pay(...)
	/srv/shop/main.go:5
```

NOTES.md says that a later trace is another stack, so `panic: no stock` should be under `Also:`, as
a later error is in the other three styles. The page has `Also: goroutine 1 [running]:` and
`main.pay`. The panic that ended the program is neither shown nor counted, with room to spare.

**16. A bracket in a Node message drops the rest of it.** In both of these, the lost lines should be
shown or counted, and the page does neither, with room to spare.
- With `Error.stackTraceLimit = 0`, an uncaught `new Error("bad rows [4, 7]\nthe import was rolled back")`
  gives just `Error: bad rows [4, 7`. So a marked error's first line loses its last byte too (rule 8).
- A cause that has frames, `new Error('bad reply\nbody [json] {\n  "error": "no funds"\n}')`, has its
  message end at `body [json] {`.

### For the owner to decide
README.md or NOTES.md allows each of these, or doesn't say. I saw each, and the last two on
handwritten input.
- **A Node syntax error's page doesn't say where it is.** Only the mark has its file and line, such as
  `/srv/shop/a.js:2`, and the mark is dropped. With `node:internal` hidden, the whole page was
  `SyntaxError: Unexpected number` and ` ... 8 frames`. A bad `import` is the same.
- **Python's cleanup can take a log's page.** A program dies of `TimeoutError: no database`, and on its
  way out prints `Exception ignored in: <function Pool.__del__ …>` with a traceback. That's the latest
  start, so the page has only its `AttributeError`.
- **Two common crashes aren't read.** Node's `FATAL ERROR: Reached heap limit` and faulthandler's
  `Fatal Python error: Segmentation fault` get `ErrNoTrace`. In a log, Node's leaves the page to an
  older crash, with no warning.
- **asyncio's debug mode gives `(unknown error)`.** In bare text, the `Object created at` frames above
  a task's traceback take the crash's place, and the real error is under `Also:`.
- **What's logged after a Node error is paged.** `console.error("failed", e, { token: "SECRET" })` puts
  the object on the last frame's line, and it's shown as part of that frame.
- **A folder prefix can match too much or too little.** A dot ends a word, so `/srv/shop` owns
  `/srv/shop.old`, and hiding `/srv/shop/node_modules/lodash` hides the package `lodash.merge`. Hiding
  `/srv/shop/node_modules` misses pnpm's packages, which are all in a second `node_modules` inside it.
- **With its indentation stripped, Python loses an error such as `Cart.DoesNotExist`.** Its name has no
  `Error`, `Exception` or `Throwable`, so the page starts with `(unknown error)`.
