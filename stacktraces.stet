// Reads stack traces, and rewrites them to fit in a short message.

pub module
