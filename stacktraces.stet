// Reads stack traces, and rewrites them to fit in a short message.

pub module

import ./logs/latest
import ./logs/records
import ./model
import ./styles/any_style
import ./summary/company { Company }
import ./summary/fit
import ./summary/page
import ./summary/rules { keeps_hidden, keeps_minimum, minimum_size }

pub type OneLine = model.OneLine
pub type Count = model.Count
pub type Style = model.Style
pub type Frame = model.Frame
pub type Run = model.Run
pub type Exception = model.Exception
pub type Trace = model.Trace
pub type Form = records.Form
pub type ParseError = model.ParseError
pub type Prefix = company.Prefix
pub type Summary = page.Summary
pub type TooSmall = fit.TooSmall

// Finds the stack trace in a crash's output, and restores the frames that it abbreviates.
// With a form, the output is a collected log, and the trace is its latest crash's.
export fn parse(output: [u8], form: Form? = none) -> Trace fails ParseError {
  log_form = form else return any_style.parse(output)
  crash = latest.find(output, log_form)
  Trace { ..any_style.parse(crash.text), source: crash.source, starts: crash.starts }
}

// Rewrites a crash's output in at most `limit` bytes. The company's code is in the packages and
// folders that `company_prefixes` names, such as "com.acme" or "/srv/shop". Frames in those that
// `hidden_prefixes` names are only counted, apart from the deepest cause's first company frame.
export fn summarize(
  output: [u8],
  company_prefixes: [Prefix],
  limit: Int,
  form: Form? = none,
  hidden_prefixes: [Prefix] = [],
) -> Summary fails ParseError | TooSmall {
  claim if succeeds { result.text.size <= limit }

  // The other rules are about the trace that `parse` gives a caller for the same output.
  claim (parse(output, form) fails) == (fails ParseError(_))
  claim if parse(output, form) fails ParseError(cause) {
    fails ParseError(error) and error == cause
  }

  claim if parse(output, form) returns crash and succeeds { result.adds_up_to(crash.frame_count()) }
  claim if parse(output, form) returns crash and succeeds {
    result.source == crash.source and result.starts == crash.starts
  }

  claim if parse(output, form) returns crash and succeeds {
    company = Company { prefixes: company_prefixes, style: crash.style, hidden_prefixes }
    keeps_minimum(result.text, crash, fit.first_company_frame(crash, company))
  }

  claim if parse(output, form) returns crash and succeeds {
    company = Company { prefixes: company_prefixes, style: crash.style, hidden_prefixes }
    keeps_hidden(result.text, crash, company, fit.first_company_frame(crash, company))
  }

  claim if parse(output, form) returns crash and fails TooSmall { needed } {
    company = Company { prefixes: company_prefixes, style: crash.style, hidden_prefixes }
    limit < needed <= minimum_size(crash, fit.first_company_frame(crash, company))
  }

  claim if parse(output, form) returns crash {
    company = Company { prefixes: company_prefixes, style: crash.style, hidden_prefixes }
    needed = fit.needed_size(crash, company)
    if limit >= needed { succeeds } else { fails TooSmall(refusal) and refusal.needed == needed }
  }

  parsed = parse(output, form)
  company = Company { prefixes: company_prefixes, style: parsed.style, hidden_prefixes }
  summary = fit.summarize(parsed, company, limit)
  Summary { ..summary, source: parsed.source, starts: parsed.starts }
}
