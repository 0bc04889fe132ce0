# Notes

## Open questions
- **Which styles?** SPEC.md names none. We read what the JVM, Python, Node and Go print.
- **May a long message be cut?** We take "the deepest cause is kept" to mean its whole first line.
  So a 2 KB first line makes a 160-byte summary fail with the needed size, and isn't shortened.
- **What if the deepest cause has no company frame?** Then the minimum is its first line and the
  omission counts. Company frames of the other causes come next, before any framework frame.

## Rules that must always hold
1. A summary is never longer than the limit.
2. The frames shown and the counts stated add up to the full trace.
3. Every summary starts with the deepest cause and shows its first company frame.
4. If that minimum won't fit, I'm told the size that's needed. That size works, and no smaller one does.
5. Frames abbreviated as "12 more" come back as the right frames, or are counted as missing.
6. Only frames that really repeat are folded.
