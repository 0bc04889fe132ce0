# Reviews

## 2027-01-09, at 56b1890
I gave pagetext real crashes from Java 17, Node 22, Python 3.11 and 3.13, and Go 1.26: wrapped
errors, child processes, workers, groups, repeated panics and stack overflows. I also tried a
restarted service's log below a crash, messages that resemble a trace, and the gaps that README.md
names. 740,000 spliced and damaged inputs, bare and in each log form and with hidden prefixes, caused
no panic, and their limits, counts and needed sizes held. CRLF changed no trace. 20 MB inputs took
from 0.2 to 1.9 seconds. I found no fault in hiding itself.

Below, the company prefixes are `com.acme` and `/srv/shop`, and the limit is 480, unless others are
given. The inputs are cut down from real output, except where they say handwritten.

### Bugs, worst first
**1. A Node error's properties, with their secrets, reach the page.** Rule 9 says that they never
do. There are two ways.

(a) A wrapper does `this.stack += "\nCaused by: " + cause.stack`, and the cause has no frames, like
any error that `fs.readFile` gives its callback.

```text
/srv/shop/config.js:3
  throw e;
  ^

ConfigError: no config
    at load (/srv/shop/config.js:3:31)
Caused by: Error: ENOENT: no such file or directory, open '/nope' {
  request: { authorization: 'Bearer SECRET' }
}
```

(b) `console.error` prints the error that `execFile` gives for a Python script that failed.

```text
Error: Command failed: python3 bad.py
Traceback (most recent call last):
  File "/srv/shop/bad.py", line 1, in f
ValueError: bad row

    at run (/srv/shop/job.js:4:9) {
  request: { authorization: 'Bearer SECRET' }
}
```

Neither page should have `request`. Both have ` | request: { authorization: 'Bearer SECRET' }`. For
(b), README.md says that the quoted trace is read and that Node's frames become message lines, but
not that its properties do.

**2. An error that's logged after the crash takes over its page.** In a collected log, a restarted
service's lines follow its crash. This gives the same page bare and as `compose`.

```text
Exception in thread "main" java.lang.IllegalStateException: no price
	at com.acme.Shop.price(Shop.java:9)
shop started
com.acme.Declined: card 7
	at com.acme.Bank.pay(Bank.java:6)
Caused by: java.net.SocketTimeoutException: bank slow
	... 1 more
```

The page should start with `no price`, since NOTES.md says that the first trace is summarized and the
rest are other stacks. It does if the later class has `Exception` in its name. But it gave this, with
a cause that the crash never had, and without `Declined` at all:

```text
java.net.SocketTimeoutException: bank slow
 at com.acme.Bank.pay (Bank.java:6)
Led to: java.lang.IllegalStateException: no price
 at com.acme.Shop.price (Shop.java:9)
 ... 1 frame shared with its cause
```

CXF's `org.apache.cxf.interceptor.Fault` does the same. So does Node, in handwritten logs, even below
a marked crash's closing `Node.js v22.23.2`. There, the frames of a later
`error: relation "carts" does not exist` were shown as the crash's own, and a later
`Caused by: Timeout` became the page's first line.

**3. A Python error whose module has a hyphen loses its type and its message.** Such a module is
loaded by name, as with `importlib.import_module("daily-report")`.

```text
Traceback (most recent call last):
  File "/srv/shop/daily-report.py", line 2, in run
daily-report.ReportError: no rows for today
```

The page should start with that last line (rule 3). It starts with `(unknown error)`, which NOTES.md
keeps for an error that was cut from the input. The error is neither shown nor counted.

**4. Log lines below a Go crash become a frame.** Bare or as `compose`:

```text
panic: no stock

goroutine 1 [running]:
main.pay()
	/srv/shop/main.go:7 +0x1d
starting shop (version 1.4.2)
listening on :8080
```

The stack has one frame. The page shows two, and the second is
` at starting shop  (listening on :8080)`.

**5. A Node crash that quotes a Node child's crash loses its own frames.** Let child.js be
`throw Object.assign(new Error("inner"), {k: 1})`, and let the parent call
`execFileSync("node", ["child.js"], {stdio: "pipe"})` without catching. The company's folder has both.
The page should show the parent's call under `Error: Command failed: node child.js`. It shows only
the child's frames there, and ends with `Also: }` and ` ... 10 frames`. Those are the parent's, so its
company frame is left out while four of Node's are shown. README.md allows that such frames "run on
into the quoted stack", but not that they go to an exception called `}`.

**6. A line of a message takes the place of the error.** Each of these should start its page with the
error's own first line, and have the rest as its message.
- In Node, an uncaught `new Error("payment failed\norder: 7\ncause: Timeout\nretry: no")` gives a page
  that starts with `Timeout`, which gets all the frames. README.md says that the lines between a marked
  error and its stack are its message, and NOTES.md excepts only `Caused by:` and `[cause]:`.
- In Python, `RuntimeError("version conflict in\n    +--- billing 1.2\n    |    +--- money 2.0\n    +--- cart 3.1\nPin one of them.")`
  gives a page that starts with `+--- money 2.0` and ends with `Also: Pin one of them.` The `billing`
  and `cart` lines are neither shown nor counted.

**7. A 4 MB Java crash gets no page.** A real job, 152 frames deep with lines of about 130 bytes,
adds 20,000 suppressed exceptions, one for each bad row. Each has one frame and `... 151 more`. It
should get a page with the default memory (rule 11), and does if the lines are 20 bytes shorter. It
got `the trace needs more memory than MaxMemory allows`.

**8. A Go prefix misses a package whose last part has a dot.** Go prints package
`acme.com/x/shop.v2`'s function as `acme.com/x/shop%2ev2.Pay`, and `gopkg.in/yaml.v3` has a name of
the same kind.

```text
panic: no stock

goroutine 1 [running]:
acme.com/x/shop%2ev2.Pay()
	/build/shop.v2/s.go:3 +0x25
main.main()
	/build/main.go:5 +0x1b2
```

With the company prefix `acme.com/x/shop.v2` and a limit of 40, it should need 81 bytes, to show `Pay`
(rule 3). It gave `panic: no stock` and ` ... 2 frames`. Hiding that package hides nothing either.

**9. A Python chain breaks at a message that quotes a traceback.** Raise
`RuntimeError("worker failed:\n" + traceback.format_exc())`, catch it as `e`, and raise
`SystemError("job lost") from e`. The page should have `Led to: SystemError: job lost`. It has
`Also: SystemError: job lost`, so the error that ended the program is outside the chain, and its
company frames come last.

**10. A Node message line that starts with `Node.js v` is dropped.** An uncaught
`new Error("can't start\nNode.js v24 or later is required")` should show or count its second line. The
page does neither, with room to spare.

### For the owner to decide
README.md or NOTES.md allows each of these, or doesn't say. I saw each, mostly on handwritten input,
and each could hurt.
- **A secret can be paged.** Every log line below a Python error is its message, so a restart's
  `connecting to postgres://shop:SECRET@db` is on the page, and outranks framework frames. A thrown
  Node object, such as `{ status: 401, token: 'SECRET' }`, is the first line.
- **A long first line gets no page.** A 600-byte SQL message needs 661 bytes, since it's never cut.
  README.md's sample caller then sends only that number.
- **A hidden wrapper can be a page's only frame.** With `com.acme.trace` hidden and a limit of 105,
  `Span.wrap` is shown and `Shop.price` below it isn't. The ticket says that a hidden frame gets no
  line. This is NOTES.md's open question.
- **An older crash can keep a log's page.** A later unmarked error comes under `Also:`. An
  `OutOfMemoryError` with no frames takes the next crash's frames as its own. And an older Python crash
  is shown as the cause of a later chain whose deepest cause was never raised.
- **A logged error can take the crash's place.** `Error: cache miss` above an unmarked crash starts
  the page. In bare text it does so even above a marked crash, if it has a frame.
- **A log line inside a Python stack can become the error.** Between two frames, as when `compose`
  merges the two streams, `INFO:     10.0.0.1:5 - "GET /health HTTP/1.1" 200 OK` starts the page. The
  frames below it and the real error become its message.
- **An unmarked Java error that quotes Python is lost.** Its first line is neither shown nor counted.
- **In the journal, another source's record can take a crash's indented lines.** The page was just
  `(unknown error)`.
