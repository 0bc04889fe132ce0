# stacktraces

A library that rewrites a stack trace to fit in a short page. SPEC.md describes it.
