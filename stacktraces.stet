// Reads stack traces, and rewrites them to fit in a short message.

pub module

import ./model
import ./styles/java
import ./styles/scan

pub type Count = model.Count

pub type Style = model.Style
pub type Frame = model.Frame
pub type Run = model.Run
pub type Exception = model.Exception
pub type Trace = model.Trace
pub type ParseError = scan.ParseError

// Finds the stack trace in a crash's output, and restores the frames that it abbreviates.
export fn parse(output: [u8]) -> Trace fails ParseError {
  text = output.utf8_lossy()
  lines = text.lines()
  if not lines.any(java.is_telltale) { fail :no_trace }
  java.parse(lines)
}
