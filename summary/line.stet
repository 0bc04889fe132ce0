// The lines that a summary can have, and how much of the trace each one stands for.

import ../model { Frame }

pub data Repeat {
  // How many frames are folded. The last turn may be incomplete.
  frames: Int,
  // How many frames one turn of the cycle has. That turn comes just before the fold.
  period: Int,
}

pub type Line = frame(Frozen<Frame>) | repeat(Repeat) | missing(Int)

pub fn Line.frames(self) -> Int {
  match self {
    :frame(_) => 1
    :repeat(repeat) => repeat.frames
    :missing(count) => count
  }
}
