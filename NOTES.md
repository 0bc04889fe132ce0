# Notes

## Rules that must always hold
1. A summary is never longer than the limit.
2. The frames shown and the counts stated add up to the full trace.
3. Every summary starts with the deepest cause and shows its first company frame, even a hidden one.
4. If that minimum won't fit, I'm told the size that's needed. That size works, and no smaller one does.
5. Frames abbreviated as "12 more" come back as the right frames, or are counted as missing.
6. Only frames that really repeat are folded.
7. Log lines with no frames, above a crash whose start is marked, never change the parsed trace or
   the page, unless they hold a mark themselves.
8. A marked error's own first line is never lost, whatever its type is called and however many
   lines its message has.
9. A Node error's properties never reach the page, apart from its cause and the errors inside them.
   The exception is a marked error's own first line, which is kept whole even if it quotes them.
   README.md gives the limits, where the input can't tell them from a message.
10. Whatever a Go panic's indented message quotes, the page starts with the panic, all of the Go
    program's frames are shown or counted, and no quoted frame is.
11. A number in the input never gets a crash refused.
12. From a log, the page or the needed size is exactly what the chosen crash's bare text gives,
    however its lines were split into records.
13. No record's prefix, and nothing from another source, ever reaches the page.
14. Another source's lines that hold no start and no frame never change the answer, wherever they fall,
    unless that's between a journal's record and its indented lines, which belong to the last record.
15. A frame that a hidden prefix matches gets no ` at` line, apart from the one that rule 3 requires.
    No other kind of line is ever hidden.
16. If no hidden prefix matches a frame, the page or the needed size is what it is with none.
17. The parsed trace, its source and its number of starts are the same whatever is hidden.
18. Many thread labels before an error give the same page, or needed size, as one.
19. An error that's logged below a finished crash, in either of README.md's two ways, never changes
    that crash's chain or its frames, whatever it's called.

In a log, rules 1 to 11, 15, 16, 18 and 19 are about the crash that's chosen.

## Other rules
- The deepest cause's first line is never cut. If it won't fit, the needed size is returned.
- If the deepest cause has no company frame, the minimum is its first line and the counts.
- The full trace counts a shared frame once for each exception that has it, and includes the other stacks.
- If the whole trace is shorter than the minimum with its counts, the whole trace's size is what's needed.
  That's with its hidden frames counted, so hiding a very short frame can raise the needed size.
- A hidden company frame still gives its recursion and its exception's headline the company's rank.
- A short framework frame may use up room that was too small for one more company frame.
- A later cause's first line of over 100 bytes is split after its type, and the rest is a message line.
- Of several traces in one input, the first is summarized and the rest are other stacks.
- Frames whose error was cut from the input get the headline "(unknown error)".
- A mark with nothing after it, or with a frame where its error would be, isn't a mark.
- A mark that's passed over leaves its error to be read as if it had no mark.
- A `Caused by:` or `[cause]:` line between a marked error and its stack still starts a cause.
- An error with no frames is still a trace. With no mark, another runtime's frames, such as .NET's, are refused.
- A thrown Node value that isn't an error, such as a string or an object, is the marked error, as it's printed.
  So a thrown object's fields are shown.
- The frames below Node's `Emitted 'error' event at:` are at the bottom of the error's stack.
- A group (ExceptionGroup, AggregateError) continues to its first member only if it has no cause itself.
- A Node cause that isn't an error is a message line. An object or a list ends at its opening bracket.
  So is a bare `[Error]`, since Node prints the same for an error that's nested too deep.
- The message of a Node cause with no frames ends at its first line that ends with a bracket.
- Past a million in one input, Node's collapsed frames are counted as missing. Past three million,
  so are the frames that Java and Node share between stacks.
- A Java cause that's a `CIRCULAR REFERENCE` is the latest suppressed exception, or cause of one,
  with that first line. If there's none, the chain ends.
- Below a Java cause that has a message and no frames, a mark is more of that message.
- With its indentation stripped, a suppressed Java exception's cause joins the chain, and a Python
  group's members don't.
- An error inside a Node property is shown with the property's name, but not with a Map's key.
- With no mark, `[Cart] {` is a log's label and not a Node error, unless its name has `Error`, `Exception` or `Throwable` in it.
- Threads' labels are dropped from the start of any line of a Java trace, even a frame or a message's.
- Java's thread, module and jar names are dropped, as are Python's source lines and Go's arguments.
- Go's "created by" line counts as a frame. Frames that recovered a panic come under "a deferred call".
- A Go signal or fatal error has the whole stack, even if it interrupted a panic. If Go names that
  panic first, the panic is the deepest cause, and the fatal error is a line of its message.
- A Go panic that started among elided frames is given all of those, as missing.
- A `panic: ` line in a quote is a later panic. If the stack has no call of `panic` for it, both
  have the whole stack.
- In an indented message, `[recovered, repanicked]` is a repeat only at the end of the last line.
- Where a message quotes a Node error's properties, their braces are dropped too, except in a Go
  panic's indented message. A cause among them is kept as lines of that message.
- In a Go panic's indented message, what's below a line such as `[Cart] {` counts as Node's
  properties, down to the closing brace.
- Go before 1.21 elides frames without a count, so that line is kept as a message line and they aren't counted.
- A Python count that would repeat one frame 2^32 times or more in all is ordinary text.
- Log4j's `... suppressed 12 lines` is a count even directly below a marked error.
- An empty company prefix or hidden prefix is an error when summarizing. Parsing ignores both kinds.
- Bad UTF-8 becomes U+FFFD, color codes are dropped, and Unicode's line breaks and other ASCII
  controls apart from tabs become spaces.
- A `cri` time is RFC 3339's, with any fraction or offset. Only its shape is checked, as is a journal's.
- A journal's name may have spaces if it has a process id. A prefix's width is in bytes, and
  includes the last space even if the record left it out.
- Of a `docker` field that's given twice, the last counts. Half a surrogate pair with no other half
  becomes U+FFFD.
- A carriage return at the end of a record is part of its text. Alone, it needs no space before it.
- A line begins at its first record, even if that one's text is empty. A Go frame begins at its
  function's line.
- A mark that would be passed over is still a start. Nothing in a panic's indented message is one.
- A Python header is chained if the last line above it that isn't blank is one of Python's two
  sentences. An error's own line isn't a header, even if it ends with a header's words.
- A start doesn't count in a marked Node error's message if that error has properties, unless it's
  Node's own mark, or in a `Caused by:` with no frames that properties follow. Nor does one inside an
  error's indented properties, if it or a later line of them ends with a comma or an opening brace.
