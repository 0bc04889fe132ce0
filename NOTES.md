# Notes

## Open questions
- **Does a mark count above only another runtime's frames?** A Java message may quote Node's three
  lines, or a Python service may log a JVM's `Exception in thread`. We pass that mark over, since
  believing it would turn the real frames and causes into message lines, against rules 2 and 3.
  The price is that a marked error with no frames, whose message quotes another runtime's, is read
  as if it had no mark.
- **Should a thrown object's fields be shown?** `throw { token }` has no message or frames, so its
  fields are all there is to page about. We show them, as rule 8 asks, though they may hold secrets.
  An object that's a cause loses its fields, since the page still has the error that it caused.

## Rules that must always hold
1. A summary is never longer than the limit.
2. The frames shown and the counts stated add up to the full trace.
3. Every summary starts with the deepest cause and shows its first company frame.
4. If that minimum won't fit, I'm told the size that's needed. That size works, and no smaller one does.
5. Frames abbreviated as "12 more" come back as the right frames, or are counted as missing.
6. Only frames that really repeat are folded.
7. Log lines with no frames, above a crash whose start is marked, never change the parsed trace or
   the page, unless they hold a mark themselves.
8. A marked error's own first line is never lost, whatever its type is called and however many
   lines its message has.
9. A Node error's properties never reach the page, apart from its cause and the errors inside them.

## Other rules
- The deepest cause's first line is never cut. If it won't fit, the needed size is returned.
- If the deepest cause has no company frame, the minimum is its first line and the counts.
- The full trace counts a shared frame once for each exception that has it, and includes the other stacks.
- If the whole trace is shorter than the minimum with its counts, the whole trace's size is what's needed.
- A short framework frame may use up room that was too small for one more company frame.
- A later cause's first line of over 100 bytes is split after its type, and the rest is a message line.
- Of several traces in one input, the first is summarized and the rest are other stacks.
- Frames whose error was cut from the input get the headline "(unknown error)".
- A mark with nothing after it, or with a frame where its error would be, isn't a mark.
- A `Caused by:` or `[cause]:` line between a marked error and its stack still starts a cause.
- An error with no frames is still a trace. With no mark, another runtime's frames, such as .NET's, are refused.
- A thrown Node value that isn't an error, such as a string or an object, is the marked error, as it's printed.
- A group (ExceptionGroup, AggregateError) continues to its first member only if it has no cause itself.
- A Node cause that isn't an error is a message line. An object or a list ends at its opening bracket.
- An error inside a Node property is shown with the property's name, but not with a Map's key.
- With no mark, `[Cart] {` is a log's label and not a Node error, unless its name has `Error`, `Exception` or `Throwable` in it.
- Java's thread, module and jar names are dropped, as are Python's source lines and Go's arguments.
- Go's "created by" line counts as a frame. Frames that recovered a panic come under "a deferred call".
- Go before 1.21 elides frames without a count, so that line is kept as a message line and they aren't counted.
- A count of frames that's 0, or 2^32 or more, is an error. So is an empty company prefix.
- Bad UTF-8 becomes U+FFFD, color codes are dropped, and other ASCII controls apart from tabs become spaces.
