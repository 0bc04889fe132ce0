# stacktraces

An engineer who is paged at night sees only the first few lines of a crash, and those are usually
framework code. This library rewrites a Java, Python, Node or Go stack trace to fit in a byte limit.
The page starts with the deepest cause, shows your company's frames ahead of any framework's, and
counts what it leaves out. Frames that were abbreviated as "... 12 more" are restored, and recursion
is folded. It's a Stet library with a Go package around it, and sending the page is up to you.

A page shows an error's message, so **a secret in a message is paged.** Read the
[known wrong answers](#known-wrong-answers) before you rely on it.

## Building it
You need Stet, Go 1.21 or later, and a C compiler for cgo. Run this at the top of the repository:

```sh
stet release stacktraces.stet --lib c -o hosts/go/lib
```

## Getting a page from Go
Your module has to point to hosts/go. From the top of the repository, this makes one that does:

```sh
library=$PWD/hosts/go
cd "$(mktemp -d)"
go mod init oncall
go mod edit -require stacktraces@v0.0.0 -replace stacktraces="$library"
```

Save this there as main.go, and run it with `go run .`:

```go
package main

import (
	"errors"
	"fmt"

	"stacktraces"
)

const crash = `Exception in thread "main" java.lang.IllegalStateException: no price
	at org.web.Router.handle(Router.java:31)
	at com.acme.Shop.main(Shop.java:15)
Caused by: java.net.SocketTimeoutException: Read timed out
	at java.net.Socket.read(Socket.java:966)
	at com.acme.Prices.find(Prices.java:8)
	... 2 more`

func main() {
	options := stacktraces.Options{CompanyPrefixes: []string{"com.acme", "/srv/shop"}}
	summary, err := stacktraces.Summarize([]byte(crash), 160, options)

	// If the limit is too small, the error has the size that will work.
	var tooSmall *stacktraces.TooSmallError
	if errors.As(err, &tooSmall) && tooSmall.Needed <= 480 {
		summary, err = stacktraces.Summarize([]byte(crash), tooSmall.Needed, options)
	}
	if err != nil {
		summary.Text = "crash: " + err.Error() // Still send a page.
	}
	fmt.Println(summary.Text)
}
```

```text
java.net.SocketTimeoutException: Read timed out
 at java.net.Socket.read (Socket.java:966)
 at com.acme.Prices.find (Prices.java:8)
 ... 4 frames, 1 cause
```

The company prefixes name your own code, by its packages for Java, its folders for Python and Node,
and either for Go. `Parse` takes the same input, and returns the whole chain with its frames
restored. Goroutines may call both at once. Each call may allocate 1 GiB, unless you set
`Options.MaxMemory`. A trace or a log of 20 MB takes about a second.

## Getting a page from pagetext
The command pagetext reads a crash from standard input. Its flags come first, and then the company
prefixes. Run these examples in hosts/go.

```sh
go run ./cmd/pagetext -limit 300 com.acme < ../../samples/java.txt
```

```text
java.lang.NumberFormatException: For input string: "12.50"
 ... 3 frames
 at com.acme.shop.Checkout.price (Checkout.java:8)
 ... 1 frame
 at com.acme.shop.Checkout.pay (Checkout.java:12)
 at com.acme.shop.Checkout.main (Checkout.java:15)
 ... 11 frames, 1 message line, 2 causes, 2 other stacks
```

The limit is 480 bytes unless you give one. With `-limit 160`, this example says that the shortest
summary needs 180 bytes.

To keep plumbing off the page, name it with a `-hide` for each prefix, or in Go with
`Options.HiddenPrefixes`. Its frames are then only counted.

```sh
go run ./cmd/pagetext -hide node:internal -hide /srv/shop/tracing /srv/shop <<'END'
TypeError: no cart
    at total (/srv/shop/cart.js:2:6)
    at wrap (/srv/shop/tracing/span.js:30:9)
    at Module._compile (node:internal/modules/cjs/loader:1781:14)
END
```

```text
TypeError: no cart
 at total (/srv/shop/cart.js:2:6)
 ... 2 frames
```

To get the latest crash in a collected log, name the log's form with `-log`, or in Go with
`Options.Log`. The forms are `cri`, `docker`, `journal` and `compose`.

```sh
go run ./cmd/pagetext -log compose /srv/shop <<'END'
shop-1  | Error: cache miss
shop-1  |     at lookup (/srv/shop/cache.js:4:9)
shop-1  | Traceback (most recent call last):
db-1    | LOG:  checkpoint complete
shop-1  |   File "/srv/shop/db.py", line 8, in connect
shop-1  | TimeoutError: no database
shop-1  | shutting down
END
```

```text
TimeoutError: no database
 | shutting down
 at connect (/srv/shop/db.py:8)
```

## Reading a page
A page starts with the error that began the failure, and goes on to the errors that it led to.

| Line | Meaning |
|-|-|
| The first | The deepest cause, or `(unknown error)` if that was cut from the input |
| `Led to: …` | A later exception in the chain |
| `Also: …` | A stack outside the chain |
| ` \| …` | More of a message |
| ` at …` | One frame. The innermost call is first, in every style |
| ` ... 11 frames, 2 causes` | What was left out here |
| ` ... 997 frames repeating the last 2` | Recursion. The 2 are the frames just above, shown or not |
| ` ... 3 frames shared with its cause` | They're the last 3 of that cause's stack |
| ` ... 12 frames not in the input` | The input counts them, but doesn't say what they were |

The minimum is the whole first line, the deepest cause's first company frame if it has one, and the
counts. If that won't fit, you get the size that's needed. Otherwise each of these lines is added if
it still fits and isn't a hidden frame, from the deepest cause outward:
1. Company frames, the recursions that they're in, and the headlines of their exceptions.
2. The rest of the deepest cause's message.
3. The chain's other frames and headlines.
4. Everything else.

## What's proved
The proofs start from the trace that `parse` gives. That a crash is found at all, and that its frames
and its deepest cause are read correctly, is only tested. So is which frames a company prefix or a
hidden prefix matches. The [known wrong answers](#known-wrong-answers) are mostly in those parts.

These hold of the exported `summarize`, for every input, form and prefix, unless the call panics or
runs out of memory, which Go gets as an error. summary/reading.stet says how a page is read, and
shares no code with what writes it.
- A summary is never longer than the limit.
- Its ` at` lines and the frame counts in its ` ...` lines add up to all the frames of the trace.
  Its counts of shown and omitted frames are those two totals.
- Its first line is exactly the deepest cause's. That cause's first company frame has a whole line,
  above any `Led to:` or `Also:`, and at its true depth in the stack.
- Each ` at` line is for one of the trace's frames, and none is for a hidden frame. The one exception
  is a single line for that first company frame.
- If the input parses, there's a needed size that doesn't depend on the limit. Any limit from there
  up gets a summary, and any lower one gets that size. It's never more than it takes to show the first
  line, that company frame and the counts. If the input doesn't parse, the parse error is returned.
- Its source and its count of starts are the trace's.

These are proved of the functions that fold and restore frames. It's only tested that they're given
the right stacks, and that the page says what they found, such as the 2 in `repeating the last 2`.
- Only frames that really repeat are folded, with the right count and the right length of cycle, and
  every other frame stays at its depth.
- Frames that are called shared are the same in both stacks, and none of them is a missing frame.
- Java's `... 12 more` becomes the last 12 frames of the enclosing stack, or 12 missing frames if
  that has too few.
- Node's abbreviations become as many frames as they count. Each is missing, or repeats the frames
  above (`collapsed`), or comes from the cause's stack (`lines matching`).

That Node's frames are restored whenever they can be, and in the cause's order, is only tested, as is
Python's `[Previous line repeated]`. Past three million restored frames in one input, or a million
that Node collapsed, the rest are counted as missing.

## What's checked on every call
- No headline, message line or frame has a line feed in it, so none can forge a line of the page.
  The proofs about the page's text rely on that. That Unicode's other line breaks become spaces is
  only tested.
- Indexes and sums are checked where they aren't proved.

## What's only tested
- **Parsing** is compared with what real Java, Python, Node and Go programs know of their own stacks,
  including which cause is the deepest and where frames are abbreviated. The tests skip a runtime
  that isn't installed. Logback's and Log4j's lines are tested only on handwritten samples, and Go's
  nested panics on one real sample and on drawn ones.
- **A marked crash** isn't changed by a log above it, and its error keeps its first line and its
  message. The tests draw logs, names and messages, and crash real Java, Node and Go programs.
- **A later error** leaves a finished Java or Node crash's chain alone, whether or not it's marked,
  and many thread labels are read as one. The tests draw the errors, their names and where the labels
  land.
- **A Go panic** keeps its first line and its stacks, whatever its indented message quotes. The tests
  draw quotes, and have a real Go program panic with each sample.
- **Node's properties** stay off the page. Node prints 5,000 random errors with secrets in their
  properties, and each is tried with and without its mark and its indentation, and quoted in a Go
  panic. With the mark, its chain has to be right too. Drawn properties are also checked never to
  change a trace. Node's errors are also tried after labels, cut at each line, quoting Python and
  with causes added to their stacks, both bare and in a log.
- **A log's crash** is the one that a model of the rules chooses. Two sources' lines are drawn, split
  at any byte and interleaved in each form. Each sample has to give its bare text's trace and page,
  below an older crash and among another source's lines. Real Node programs quote each runtime's
  start, and their properties have to stay off the page. A real Go segfault that prints every thread
  has to be one start.
- **No number** gets a crash refused with the default memory, and a line whose count is out of range
  is read as other text would be. The tests draw every style's counts at any line of each sample.
- **Beyond the minimum,** room is used and in the order above, recursion is found, and frames are shown
  under their own exceptions. The totals of message lines, causes and other stacks are right.
- **Hiding** gives a frame's room to the other lines and hides nothing else, and prefixes that match
  no frame change nothing. Drawn traces are compared with a slow model.
- **Damaged input** doesn't cause a panic, and forged counts of frames don't make a call slow.
- **The Go package** is tested by test/hosts.sh, including calls at the same time and very large
  traces and logs.

## Known wrong answers
A secret can reach the page:
- **A secret in a message is paged.** Every log line below a Python error is its message, such as a
  restart's `connecting to postgres://shop:SECRET@db`. A thrown Node object is shown with its fields.
- What's logged after a Node error, as by `console.error("failed", e, { token })`, lands on the last
  frame's line and is shown as part of that frame.
- Node's properties can be paged where the input is ambiguous. [Their rules](#nodes-properties) give
  the ways that are known, and that list may not be complete.

A crash can get no page:
- The first line is never cut, so a 600-byte SQL message gets only the needed size. The Go example
  above would then send just that number.
- A 4 MB Java crash with 20,000 suppressed exceptions, each sharing 151 long frames, gets
  `ErrOutOfMemory` with the default memory.
- Node's `FATAL ERROR: Reached heap limit` and Python's `Fatal Python error: Segmentation fault` get
  `ErrNoTrace`. In a log, Node's leaves the page to an older crash, with no warning.

A page can start with the wrong error:
- A line of a message can take the error's place. In Node that's one such as `cause: Timeout`, and
  in Python one such as `+--- billing 1.2`, which also loses lines of the message.
- A `Caused by:` that's added to a nested Node cause takes that cause's place in the chain, and the
  nested cause comes under `Also:`.
- A Python error whose module has a hyphen, such as `daily-report.ReportError`, becomes
  `(unknown error)`. So does one such as `Cart.DoesNotExist`, if the indentation was stripped.
- A Python task group's error from a process pool is paged as `_RemoteTraceback:`. The real error
  comes under `Also:`, and some frames are neither shown nor counted.
- In bare text, asyncio's debug mode gives `(unknown error)` for its `Object created at` frames, and
  the real error comes under `Also:`.
- A log line between two Python frames, such as `INFO: served /health`, becomes the error. The frames
  below it and the real error become its message.
- An unmarked Java error that quotes Python is lost. Its first line is neither shown nor counted.
- In bare text, a logged error that has a frame takes the page even from a marked crash below it.
- In a log, the traceback below Python's `Exception ignored in:` is the latest start, so an error
  during cleanup takes the page from the crash.
- In a log, an `OutOfMemoryError` with no frames takes the next crash's frames as its own. An older
  Python crash is shown as the cause of a later chain whose deepest cause was never raised.

A page can lose or misplace part of a crash:
- A Node crash that quotes a child's crash with properties gets the child's frames. Its own go to
  another stack called `}`.
- A Python chain breaks at a message that quotes a traceback, so the error that ended the program
  comes under `Also:`.
- In bare text, a Go panic below a logged stack loses its message, which isn't counted either. Its
  frames come under `Also: goroutine 1 [running]:`.
- Log lines below a Go crash can become a frame, as `starting shop (version 1.4.2)` does above
  `listening on :8080`.
- A line of a Node message that starts with `Node.js v` is neither shown nor counted.
- A bracket can end a Node message, and the rest isn't counted. With no frames, `bad rows [4, 7]` also
  loses its `]`, and a cause with frames ends at a line such as `body [json] {`.
- A Node syntax error's page doesn't say where it is, since only the mark has its file and line. A
  bad `import` is the same.

A prefix can match the wrong frames:
- A Go package whose last part has a dot, such as `acme.com/x/shop.v2`, isn't matched, because Go
  prints it as `shop%2ev2`.
- A dot ends a word, so `/srv/shop` matches `/srv/shop.old`, and a prefix for `lodash` matches
  `lodash.merge`. One for `node_modules` misses pnpm's packages, which are in a second one inside it.

## The fine rules
The rest of this file says how an input is read. NOTES.md has the rules that must always hold, and
the smaller ones that aren't here.

### Prefixes and hidden frames
A prefix matches whole words, so `com.acme` isn't `com.acmeish`. A folder doesn't cover the
`node_modules`, `site-packages`, `dist-packages` or `vendor` inside it. A `file://` URL counts as the
path it spells. `Summarize` refuses an empty prefix, with `ErrEmptyPrefix` or `ErrEmptyHiddenPrefix`,
and `Parse` ignores both kinds of prefix.

A hidden prefix matches a frame as a company prefix would. That frame is counted with whatever else
is left out there, in every stack and at any limit, and its room goes to the other lines. That
includes the company's frames, with one exception: **the deepest cause's first company frame is
always shown.** So a tracing wrapper of yours still gets that one line if none of your other frames
is above it, and on a short page it can be the only frame.

Headlines, message lines, and the lines for recursion and for shared or missing frames are never
hidden. It's the same for a collected log.

### The styles
Give it one crash, or [a collected log](#collected-logs) and its form. There may be log lines above
a crash, but any other prefix on every line has to be removed first. samples/ has real output of
each runtime.

| Style | Causes | Abbreviations | Other stacks |
|-|-|-|-|
| Java | `Caused by:` | `... 12 more`, `... 12 common frames omitted`, `... suppressed 12 lines` | `Suppressed:` |
| Python | "direct cause", "During handling", a group's first member | `[Previous line repeated 12 more times]` | A group's other members |
| Node | `[cause]:`, the first of `[errors]` | `... 12 lines matching cause stack trace`, `... collapsed 12 duplicate lines` | Errors in other properties |
| Go | A panic during another's deferred calls | `...12 frames elided...` | Other goroutines |

A line whose count is 0, or 2^32 or more, is ordinary text. So is `... 12 more` or `... 12 common
frames omitted` between Java's marked error and its first frame, `Caused by:` or `Suppressed:`,
since the outermost error has no stack to share. Elsewhere it's a count, even if it's only a
message's words.

### Where the trace starts
A runtime often marks where its crash begins.

| Style | The marked error |
|-|-|
| Java | What follows `Exception in thread "name" ` at the start of a line. Threads that die together put many such labels there, which are all dropped, and are one mark |
| Node | The first line that isn't blank after a file with a line number, a source line and a line of carets. Far along a line, Node prints only the blanks before those |
| Go | The line that names a signal, such as `SIGABRT: abort`, just above one that starts with `PC=` |

A mark counts if it comes before the input's first frame, and of several, the first counts. Nothing
above it is part of the trace. The error may have any name, and the lines between it and its stack
are its message. But a mark is passed over if there are frames below it and all are another runtime's.
In Java and Node, a mark below a trace starts another, whose exceptions are other stacks.

Without a mark, the input can't always tell a log line from the start of a message, so the error is
a guess among the lines above the first stack. The lines above the guess are skipped, and what looks
like [Node's properties](#nodes-properties) is never the guess.
- In Java and Node, it's the first line that starts with a name containing `Error`, `Exception` or
  `Throwable`. Failing that, it's the last line with such a name before a colon, or else the last line.
- In Go, it's the first line that starts with `panic: ` or `fatal error: `. Failing that, it's the
  last line that has `panic` in it, or else the last line.
- Python prints an error below its stack, so it needs a guess only for a deepest cause that was
  never raised and isn't a group. That's guessed as in Java.

So with no mark, a log line such as `Error: cache miss` takes the crash's place, and the real error
becomes a line of its message. A logged `Caused by:` line is taken for a cause. And an error with
another name, such as `Declined`, loses the start of a message that has several lines.

### An error below a crash
A restarted service logs more errors below its crash. They and their causes are other stacks. In Java
and Node, between two frames, a line that names an `Error`, `Exception` or `Throwable` begins one.
So do these, whatever the error is called:
- In Java, a line below a stack that starts with a class's name and package, followed by a colon or
  nothing, and has a frame directly below it. Other log lines between two frames are passed over.
- In Node, below a crash's closing `Node.js v22.23.2`, any line of text with a frame directly below
  it. No later cause joins that crash's chain. If the line doesn't start like an error, and one above
  it names one, they're read as one message.

A closing line is taken for a child's, quoted in a message, if it's indented or the next line that
isn't blank is a frame. So is one in a message or below a quoted line of carets, if another closing
line follows before any mark. A child's doesn't finish the crash.

Those rules can't settle everything:
- A Java error of another name runs on into the crash if it has no package, follows a logger's prefix
  or has a message of several lines. So does the cause of any later error that has no frames.
- Between two of a crash's frames, a log line such as `db.internal: connected` begins another error,
  which takes the remaining frames and causes. So does the last line of a later error's message, if
  it has that shape.
- Below a marked Java error with no frames, or a cause with a message and no frames, a later error
  is more of that message, even if it's marked.
- With no closing line, a later Node error of another name can run on into the one above. With one,
  it may lose the start of a message that has several lines.
- If a message goes on below a child's closing line, and the quoting error has no mark or no closing
  line of its own, the child is read as a finished crash. The quoting error's frames are another stack.

### A message that quotes a trace
Go indents each further line of a panic's message. So the blank or indented lines directly below an
unindented `panic: ` line are its message, even if they look like frames, marks or goroutines, and
that line itself is Go's. An indented `panic: ` line is a later panic. This holds if the unindented
one comes before the input's first frame, no mark that counts is above it, and an unindented line
such as `goroutine 1 [running]:` follows further down.

Elsewhere the input can't always settle whose trace it is, as with an unmarked Java error that quotes
Python, or a panic whose indentation was stripped. Then the quoted trace is the one that's read. If
it's Python's, its error starts the page. What becomes of the quoting error's own frames depends on
the quote:

| The quote | The quoting error's frames |
|-|-|
| Python's | They're message lines, and aren't counted as frames |
| Go's | A Go panic's are another stack, under `Also:`. Any other runtime's are neither shown nor counted |
| Java's or Node's | A Go panic's are neither shown nor counted, and nor are Node's below Java's. Others can run on into the quoted stack |

### Collected logs
A log is read as records of the form that you name.

| Form | A record | Its source |
|-|-|-|
| `cri` | `2027-01-09T03:14:07Z stderr F text` | `stderr` or `stdout` |
| `docker` | A JSON object on one line, with the strings `log` and `stream` | The stream |
| `journal` | `Jan 09 03:14:07 web1 shop[812]: text`, where `[812]` is optional | `web1 shop[812]` |
| `compose` | `shop-1  \| text` | `shop-1` |

With `P` for `F`, or a `log` that doesn't end in a line feed, a line goes on in its source's next
record. In the journal, a line that's indented by at least the width of the last record's prefix is
that source's next line. Any other line is skipped. An input with no record gets `ErrNoRecord`, and
an unknown form gets `ErrUnknownForm`.

Each source's lines are read apart. These start a crash, even below earlier frames:
- A runtime's mark. Node's begins at its file line. But `SIGQUIT: quit` isn't a start if the last
  line above it that isn't blank is `-----`, which is how `GOTRACEBACK=crash` prints other threads.
- An unindented `panic: ` or `fatal error: ` line, with an unindented `goroutine` line further down.
- The header of an outermost Python traceback or group, unless it's chained to the exception above.

A source's next start counts only once a frame has followed its last one. What a Go panic's indented
message quotes is neither a start nor a frame. The page is for the start whose line begins latest in
the input, whatever the times say. That crash runs to its source's end, and is read as if it were
the whole input. With no start, the source whose first frame comes latest is read whole, and with no
frame either, there's no trace.

A `Summary` and a `Trace` have the crash's `Source`, and how many `Starts` counted in the whole log,
so that a crash loop shows. Neither is on the page. With no form, they're empty and 0.

#### What a log can't settle
- Log lines below a Python error read as its message, as `shutting down` does in the example.
  That includes a Node error that's logged there, less its properties.
- A start that's quoted below frames, as in a Java cause's message, takes the page from the error
  that quotes it. So does one that an unmarked error quotes.
- An unmarked error doesn't start a crash, so an older crash keeps the page. Nor does a Python chain
  whose deepest cause was never raised, since all its headers are chained.
- A crash with no frames keeps its source's next start from counting.
- In the journal, an indented line belongs to the last record, even if that's another source's. So
  a record that falls between a crash's record and its indented lines takes them from the crash.
  journalctl doesn't print them in that order.

A start isn't counted where it's plainly inside a Node error whose properties follow, since they'd
be paged as its message. There are three such places:
- It's in a marked error's message, down to the end of the first Node stack there, and isn't Node's
  own mark.
- It's in a `Caused by:` with no frames that ends a stack.
- It's inside braces that still have Node's indentation, and it or a later line in them ends with a
  comma or an opening brace.

### Node's properties
Node prints an error's properties below its stack, and they often hold requests and their secrets.
They're left off the page. What's kept is a cause, the first of `[errors]` if there's no cause, and
an error with frames that's inside a property, with that property's name. A thrown value that isn't
an error, such as a string or an object, is the marked error and is shown as it's printed. With no
mark, a log line that's guessed to be part of the error is shown too.

The rules below give the known ways for properties to be paged, and **that list may not be complete.**
Random inputs have found others where several oddities meet, such as a `Caused by:` with no frames
that quotes Python and has lost its indentation.

The input can't always tell properties from a message. There, text that looks like them is left off,
and isn't counted. A line looks like a property if it starts with `name: `, `'`, `[` or `{`, or as
`Map(1)` or `Cart {` does. JSON's `"name": ` doesn't.

**After a label,** as `console.error("failed:", e)` prints it, an error in brackets is still read as
Node's if a property follows its `] {`, on that line or the next. The label is dropped, unless the
line is read as a message. With no message, the error's name has to start with a capital or be
`error`, since `[prod] {` is more likely a message's own words. Otherwise its properties can be shown.

**An input with no mark starts among properties** if its top has a `}` that closes nothing or a
`[cause]:` below a comma, or starts with an indented property that isn't the last. Its top is the first
line and the indented lines and braces that follow, or all of it if no line is indented. The lines
above the first cause or error there are skipped, and a cause leads to `(unknown error)`. A `}` doesn't
count directly above a frame, or in the plain message of an error that starts the input, but any other
message with such a brace can lose its start. A log line among the properties hides the cut. And if
the cut is inside a string, what's left of it is shown if it reads as an error.

**A `Caused by:` that was added to a stack** ends at its first line that ends with ` {` above a
property. Inside other properties, or with no indentation, a comma does the same. But braces that close
directly above a frame are its message. So a cause that has frames loses the rest of its message if
that prints an object on several lines, and then goes on. If the frames above such a cause were cut
off, it can be read as Java's, with the properties as its message.

**In a message,** whichever runtime's it is, properties begin below a Node frame that ends with ` {` or
a comma. They also begin where a line that looks like one follows:
- a ` {` or a comma further below a Node frame,
- the `] {` of an error in brackets, such as `[Error: late] {` or `[Declined] {`, or
- a bracket that opened above the message, and a comma.

They run to their closing brace, or else to the message's end. That covers a Node error that quotes
Python, one that's logged below a Python error, and one that another error quotes. Other braces are
shown. The limit is that a message's own `[status: 402] {` above `code: 7` loses those lines too,
and a line with `[id: 7] { total: 3 }` in it ends at the `]`. But a marked error's own first line is
always whole, so properties that it quotes on that line are shown.
