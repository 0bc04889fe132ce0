# Notes

## Open questions
- **Which styles?** SPEC.md names none. We read what the JVM, Python, Node and Go print.
- **May a long message be cut?** We take "the deepest cause is kept" to mean its whole first line.
  So a 2 KB first line makes a 160-byte summary fail with the needed size, and isn't shortened.
- **What if the deepest cause has no company frame?** Then the minimum is its first line and the
  omission counts. Company frames of the other causes come next, before any framework frame.

## Rules that must always hold
1. A summary is never longer than the limit.
2. The frames shown and the counts stated add up to the full trace.
3. Every summary starts with the deepest cause and shows its first company frame.
4. If that minimum won't fit, I'm told the size that's needed. That size works, and no smaller one does.
5. Frames abbreviated as "12 more" come back as the right frames, or are counted as missing.
6. Only frames that really repeat are folded.

## Other rules
- The full trace counts a shared frame once for each exception that has it, and includes the other stacks.
- If the whole trace is shorter than the minimum with its counts, the whole trace's size is what's needed.
- A short framework frame may use up room that was too small for one more company frame.
- A later cause's first line of over 100 bytes is split after its type, and the rest is a message line.
- Of several traces in one input, the first is summarized and the rest are other stacks.
- Frames whose error was cut from the input get the headline "(unknown error)".
- An error with no frames is still a trace. Another runtime's frames, such as .NET's, are refused.
- A group (ExceptionGroup, AggregateError) continues to its first member only if it has no cause itself.
- A Node cause that isn't an error is a message line. Node's other properties are dropped, since they may hold secrets.
- Java's thread, module and jar names are dropped, as are Python's source lines and Go's arguments.
- Go's "created by" line counts as a frame. Frames that recovered a panic come under "a deferred call".
- Go before 1.21 elides frames without a count, so that line is kept as a message line and they aren't counted.
- A count of frames that's 0, or 2^32 or more, is an error. So is an empty company prefix.
- Bad UTF-8 becomes U+FFFD, color codes are dropped, and other ASCII controls apart from tabs become spaces.
