// Collected logs: which crash has the page, and that it's the page of its bare text.

import ../logs/collector { collected, interleaved, pieces_of, source_name }
import ../model { Exception, Trace }
import ../stacktraces { Form, ParseError, Summary, TooSmall, parse, summarize }
import ./answers { as_compose, page, shop }
import ./fixtures { samples }

test "a cri log's streams are read apart, and a split line is joined" {
  log = """
    2027-01-09T03:14:07Z stderr F Exception in thread "main" java.lang.IllegalStateException: no price
    2027-01-09T03:14:07Z stdout F GET /cart 200
    2027-01-09T03:14:07Z stderr P \tat com.acme.Shop.pri
    2027-01-09T03:14:07Z stdout F Error: cache miss
    2027-01-09T03:14:07Z stderr F ce(Shop.java:9)
    2027-01-09T03:14:07Z stderr F \tat com.acme.Shop.main(Shop.java:15)
    """
  text = """
    java.lang.IllegalStateException: no price
     at com.acme.Shop.price (Shop.java:9)
     at com.acme.Shop.main (Shop.java:15)
    """
  expect summarize(log, shop, 480, :cri)
    == Summary { text, shown_frames: 2, omitted_frames: 0, source: "stderr", starts: 1 }
  expect summarize(log, shop, 91, :cri) fails TooSmall { needed: 92 }
}

test "a docker log's text is decoded, and a record that was cut is skipped" {
  log = """
    ime":"2027-01-09T03:14:06Z"}
    \{"log":"panic: no \\"caf\\u00e9\\" ","stream":"stderr","time":"2027-01-09T03:14:07Z"}
    \{"log":"in stock\\n","stream":"stderr"}
    \{"stream":"stderr","attrs":\{"log":"x"},"log":"\\n"}
    \{"log":"goroutine 1 [running]:\\n","stream":"stderr"}
    \{"log":"main.pay()\\n","stream":"stderr"}
    \{"log":"\\t/srv/shop/main.go:7 +0x1d","stream":"stderr"}
    """
  text = """
    panic: no "café" in stock
     at main.pay (/srv/shop/main.go:7)
    """
  expect summarize(log, shop, 480, :docker)
    == Summary { text, shown_frames: 1, omitted_frames: 0, source: "stderr", starts: 1 }
}

test "a journal's latest crash has the page, and alone is the full trace" {
  log = """
    Jan 09 03:14:07 web1 shop[812]: Traceback (most recent call last):
    Jan 09 03:14:07 web1 shop[812]:   File "/srv/shop/cart.py", line 3, in price
    Jan 09 03:14:07 web1 shop[812]: KeyError: 'price'
    -- Boot 5f2c --
    Jan 09 03:15:30 web1 shop[907]: Traceback (most recent call last):
                                      File "/srv/shop/db.py", line 8, in connect
                                    TimeoutError: no database
    Jan 09 03:15:30 web1 systemd[1]: shop.service: Failed with result 'exit-code'.
    """
  text = """
    TimeoutError: no database
     at connect (/srv/shop/db.py:8)
    """
  expect summarize(log, shop, 480, :journal)
    == Summary { text, shown_frames: 1, omitted_frames: 0, source: "web1 shop[907]", starts: 2 }
}

test "a compose log's crash starts at its mark, below a handled error" {
  log = """
    shop-1  | Error: cache miss
    shop-1  |     at lookup (/srv/shop/cache.js:4:9)
    shop-1  | /srv/shop/cart.js:2
    db-1    | LOG:  checkpoint complete
    shop-1  | cart.price
    shop-1  |      ^
    shop-1  |
    shop-1  | TypeError: no cart
    shop-1  |     at total (/srv/shop/cart.js:2:6) \{
    shop-1  |   token: 'hunter2'
    shop-1  | }
    build-1 | fatal error: cart.h: No such file or directory
    """
  text = """
    TypeError: no cart
     at total (/srv/shop/cart.js:2:6)
    """
  expect summarize(log, shop, 480, :compose)
    == Summary { text, shown_frames: 1, omitted_frames: 0, source: "shop-1", starts: 1 }
  expect summarize(log, shop, 480, :cri) fails ParseError(:no_record)

  bare = log.lines().filter_map(line => line.strip_prefix("shop-1  |")?.trim_prefix(" ")).join("\n")
  Summary { text: bare_text, source, starts, .. } = summarize(bare, shop, 480)
  expect bare_text.starts_with("Error: cache miss\n") and source == "" and starts == 0
}

test "the crash that started last has the page, whoever wrote last" {
  log = """
    api-1  | Exception in thread "main" java.lang.IllegalStateException: no price
    job-1  | Traceback (most recent call last):
    job-1  |   File "/srv/shop/job.py", line 2, in load
    job-1  | KeyError: 'price'
    job-1  |
    job-1  | During handling of the above exception, another exception occurred:
    job-1  |
    job-1  | Traceback (most recent call last):
    job-1  |   File "/srv/shop/job.py", line 4, in load
    job-1  | RuntimeError: import failed
    api-1  | \tat com.acme.Shop.price(Shop.java:9)
    """
  text = """
    KeyError: 'price'
     at load (/srv/shop/job.py:2)
    Led to: RuntimeError: import failed
     at load (/srv/shop/job.py:4)
    """
  expect summarize(log, shop, 480, :compose)
    == Summary { text, shown_frames: 2, omitted_frames: 0, source: "job-1", starts: 2 }
}

test "a start that's quoted above the first frame doesn't count" {
  log = """
    api-1  | Exception in thread "main" java.lang.RuntimeException: report failed
    api-1  | Traceback (most recent call last):
    api-1  | \tat com.acme.Report.run(Report.java:5)
    """
  text = """
    java.lang.RuntimeException: report failed
     | Traceback (most recent call last):
     at com.acme.Report.run (Report.java:5)
    """
  expect summarize(log, shop, 480, :compose)
    == Summary { text, shown_frames: 1, omitted_frames: 0, source: "api-1", starts: 1 }
}

test "with no start, the source whose first frame is latest has the page" {
  log = """
    api-1  | java.io.IOException: disk full
    api-1  | \tat com.acme.Store.save(Store.java:4)
    api-2  | java.lang.IllegalStateException: no price
    api-2  | \tat com.acme.Shop.price(Shop.java:9)
    api-1  | java.io.IOException: disk still full
    api-1  | \tat com.acme.Store.save(Store.java:4)
    """
  text = """
    java.lang.IllegalStateException: no price
     at com.acme.Shop.price (Shop.java:9)
    """
  expect summarize(log, shop, 480, :compose)
    == Summary { text, shown_frames: 1, omitted_frames: 0, source: "api-2", starts: 0 }
}

expect parse("", each(Form.all)) fails :no_record
expect parse("shop-1  | Error: cache miss", :compose) fails :no_trace

// None of these is a start or a frame, though some could finish one of another source's.
const noise: List<Text> = [
  "GET /cart 200",
  "",
  "Error: cache miss",
  "Caused by: a.LoggedError: x",
  "\t... 3 more",
  "fatal error: cart.h: No such file or directory",
  "During handling of the above exception, another exception occurred:",
  "    ^",
  "PC=0x10",
  "\ta.go:1\nwith carets two lines down,\nthat would be Node's mark",
  "}",
]

test "a crash in a log has its bare text's answer, below an older one and among another's lines" (
  older: u8,
  picks: List<u8>,
  sizes: List<u8>,
  turns: List<Bool>,
  limit: u8,
) {
  crash = samples[each(0..samples.size)].1.utf8_lossy().replace("checkout", "chéckout 😀")
  written = "{samples[older % samples.size].1.utf8_lossy()}{crash}"
  others = picks.map(pick => "{noise[pick % noise.size]}\n").join("")
  for form in Form.all {
    ours = pieces_of(written.lines(), 0, form, sizes)
    log = collected(interleaved(ours, pieces_of(others.lines(), 1, form, sizes), turns), form)
    source = source_name(form, 0)
    expect parse(log, form) == Trace { ..parse(crash), source, starts: 2 }

    bare = summarize(crash, shop, Int(limit) * 2) catch TooSmall(wanted) {
      expect summarize(log, shop, Int(limit) * 2, form) fails TooSmall(got) and got == wanted
      continue
    }

    expect summarize(log, shop, Int(limit) * 2, form) == Summary { ..bare, source, starts: 2 }
  }
}

test "where a log can't settle which crash is latest, the choice is README.md's" {
  python = "Traceback (most recent call last):\n  File \"a.py\", line 1, in f\nKeyError"
  mark = "Exception in thread \"main\" a.AError"
  java = "{mark}\n\tat a.A.f(A.java:1)"
  link = "The above exception was the direct cause of the following exception:"
  (written, wanted, starts) = each(
    ("{python}\nshutting down", "KeyError\n | shutting down\n", 1),
    ("{java}\nCaused by: a.B: child failed\n{python}", "KeyError\n", 2),
    ("a.BError: child failed\n{java}", "a.AError\n", 1),
    ("{java}\na.BError\n\tat a.B.f(B.java:1)", "a.AError\n", 1),
    ("{java}\nOSError\n\n{link}\n\n{python}", "a.AError\n", 1),
    ("{mark}\n{java.replace("AError", "BError")}", "a.AError\n", 1),
  )
  summary = summarize("a | {written.replace("\n", "\na | ")}", shop, 480, :compose)
  expect summary.text.starts_with(wanted) and summary.starts == starts
}

test "another source's record takes the journal's indented lines below it" {
  log = """
    Jan 09 03:14:07 web1 shop[812]: Exception in thread "main" a.AError
                                      at a.A.f(A.java:1)
    Jan 09 03:14:07 web1 cron[440]: job done
                                      at a.A.main(A.java:2)
    """
  expect summarize(log, shop, 480, :journal).text == "a.AError\n at a.A.f (A.java:1)"
}

test "the other threads of a Go crash don't take its page in a log" {
  output = """
    SIGSEGV: segmentation violation
    PC=0x47e520 m=0 sigcode=1 addr=0x0

    goroutine 1 [syscall]:
    main.pay(...)
    \t/srv/shop/main.go:5

    -----

    SIGQUIT: quit
    PC=0x47b801 m=6 sigcode=0

    goroutine 0 [idle]:
    runtime.futex()
    \t/go/src/runtime/sys_linux_amd64.s:569 +0x21
    """
  summary = summarize(as_compose(output), shop, 480, :compose)
  expect summary.text == """
    SIGSEGV: segmentation violation
     | PC=0x47e520 m=0 sigcode=1 addr=0x0
     at main.pay (/srv/shop/main.go:5)
    Also: goroutine 0 [idle]:
     at runtime.futex (/go/src/runtime/sys_linux_amd64.s:569)
    """
  expect summary.text == page(output) and summary.starts == 1

  stopped = summarize(as_compose(output.replace("-----\n", "")), shop, 480, :compose)
  expect stopped.text.starts_with("SIGQUIT: quit\n") and stopped.starts == 2
}
