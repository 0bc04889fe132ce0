# Notes

## Rules that must always hold
1. A summary is never longer than the limit.
2. The frames shown and the counts stated add up to the full trace.
3. Every summary starts with the deepest cause and shows its first company frame, even a hidden one.
   If that minimum won't fit, I'm told the size that's needed. That size works, and no smaller one does.
4. Frames abbreviated as "12 more" come back as the right frames, or are counted as missing.
5. Only frames that really repeat are folded.
6. A number in the input never gets a crash refused.
7. A marked error's own first line is never lost, whatever its type is called and however many lines
   its message has. Log lines with no frames above it never change the parsed trace or the page,
   unless they hold a mark themselves.
8. Threads' labels are dropped from the start of any line of a Java trace, even a frame or a
   message's, so many before an error give the same page, or needed size, as one.
9. A Node error's properties never reach the page, apart from its cause and the errors inside them.
   The exception is a marked error's own first line, which is kept whole even if it quotes them.
   README.md gives the known limits, where the input can't tell them from a message.
10. Whatever a Go panic's indented message quotes, the page starts with the panic, all of the Go
    program's frames are shown or counted, and no quoted frame is.
11. An error that's logged below a finished crash, in either of README.md's two ways, never changes
    that crash's chain or its frames, whatever it's called.
12. A frame that a hidden prefix matches gets no ` at` line, apart from the one that rule 3 requires.
    No other kind of line is ever hidden. Hiding never changes the parsed trace, its source or its
    number of starts, and if it matches no frame, it doesn't change the page or the needed size.
13. From a log, the page or the needed size is exactly what the chosen crash's bare text gives, however
    its lines were split into records. So the rules above are about that crash, and no record's
    prefix, and nothing from another source, ever reaches the page.
14. Another source's lines that hold no start and no frame never change the answer, wherever they fall,
    unless that's between a journal's record and its indented lines, which belong to the last record.

## Other rules
The page:
- The full trace counts a shared frame once for each exception that has it, and includes the other stacks.
- If the whole trace is shorter than the minimum with its counts, the whole trace's size is what's needed.
  That's with its hidden frames counted, so hiding a very short frame can raise the needed size.
- A hidden company frame still gives its recursion and its exception's headline the company's rank.
- A short framework frame may use up room that was too small for one more company frame.
- A later cause's first line of over 100 bytes is split after its type, and the rest is a message line.
- Java's module and jar names are dropped, as are Python's source lines and Go's arguments.

Any style:
- Of several traces in one input, the first is summarized and the rest are other stacks.
- An error with no frames is a trace. With no mark, another runtime's frames, such as .NET's, are refused.
- A mark with nothing after it, or with a frame where its error would be, isn't a mark.
- A mark that's passed over leaves its error to be read as if it had no mark. In a log, it's a start.
- A `Caused by:` or `[cause]:` line between a marked error and its stack starts a cause.
- Bad UTF-8 becomes U+FFFD, color codes are dropped, and ASCII controls other than tabs and line feeds
  become spaces.

Java and Python:
- A Java cause that's a `CIRCULAR REFERENCE` is the latest suppressed exception, or cause of one,
  with that first line. If there's none, the chain ends.
- With its indentation stripped, a suppressed Java exception's cause joins the chain, and a Python
  group's members don't.
- A Python group continues to its first member only if it has no cause itself.
- A Python count that would repeat one frame 2^32 times or more in all is ordinary text.

Node:
- The frames below `Emitted 'error' event at:` are at the bottom of the error's stack.
- A cause that isn't an error is a message line. An object or a list ends at its opening bracket.
  A bare `[Error]` is a message line too, since Node prints the same for an error that's nested too deep.
- The message of a cause with no frames ends at its first line that ends with a bracket.
- An error inside a Map is shown without its key.
- With no mark, `[Cart] {` is a log's label and not an error, unless its name has `Error`, `Exception`
  or `Throwable` in it. In a Go panic's indented message, what's below such a line counts as
  properties, down to the closing brace.
- Where a message quotes an error's properties, their braces are dropped too, except in a Go panic's
  indented message. A cause among them is kept as lines of that message.

Go:
- The "created by" line counts as a frame. Frames that recovered a panic come under "a deferred call".
- A signal or fatal error has the whole stack, even if it interrupted a panic. If Go names that
  panic first, the panic is the deepest cause, and the fatal error is a line of its message.
- A panic that started among elided frames is given all of those, as missing. Go before 1.21 elides
  frames without a count, so that line is kept as a message line and they aren't counted.
- If the stack has no call of `panic` for a later panic in a quote, both have the whole stack.
- In an indented message, `[recovered, repanicked]` is a repeat only at the end of the last line.

Logs:
- A `cri` time is RFC 3339's, with any fraction or offset. Only its shape is checked, as is a journal's.
- A journal's name may have spaces if it has a process id. A prefix's width is in bytes, and
  includes the last space even if the record left it out.
- Of a `docker` field that's given twice, the last counts. Half a surrogate pair with no other half
  becomes U+FFFD.
- A carriage return at the end of a record is part of its text. Alone, it needs no space before it.
- A line begins at its first record, even if that one's text is empty. A Go frame begins at its
  function's line.
- A Python header is chained if the last line above it that isn't blank is one of Python's two
  sentences. An error's own line isn't a header, even if it ends with a header's words.
