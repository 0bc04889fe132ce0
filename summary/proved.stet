// Rules that compare one call with another.

import ../model { Trace }
import ./company { Company }
import ./fit

// After a refusal, a limit is enough exactly when it's at least the size that was reported.
pub fn needed_size_is_exact(trace: Trace, company: Company, refused: Int, retry: Int) -> Bool {
  claim result

  needed = needed_size(trace, company, refused) else return true
  needed > refused and (needed_size(trace, company, retry) is none) == (retry >= needed)
}

fn needed_size(trace: Trace, company: Company, limit: Int) -> Int? {
  _ = fit.summarize(trace, company, limit) catch e { return e.needed }
  none
}
