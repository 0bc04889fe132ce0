import ../model { Exception, OneLine, Run }
import ./company { Prefix }

type Call = ours | also_ours | library | long_library | missing
type Turns = Int where 1 <= it <= 12
data Stretch { calls: List<Call>, turns: Turns }
data Plan { stretches: List<Stretch>, details: Turns, is_wordy: Bool }

table name_of(call: Call) -> Str {
  :ours         => "my.Cart.pay"
  :also_ours    => "my.a"
  :library      => "l.b"
  :long_library => "org.framework.web.servlet.Dispatcher.dispatch"
  :missing      => "?"
}

// The frames' names, one for each frame of the full stack.
fn Plan.names(self) -> List<Text> {
  var names = List<Text>()
  for stretch in @stretches.first_items(3) {
    for call in stretch.calls.first_items(4).repeat(stretch.turns / 4 + 1) {
      names.push(name_of(call))
    }
  }

  names
}

fn Plan.exception(self, name: Str) -> Exception {
  Exception {
    headline: if @is_wordy { "{name}: {"né ".repeat(20)}" } else { name },
    details: List<OneLine>.filled(@details / 5, "more"),
    runs: @names().map(each => if each == "?" { Run.missing(1) } else { Run.of(each, "") }),
  }
}

data Crash { deepest: Plan, causes: List<Plan>, others: List<Plan> }

fn Crash.chain(self) -> List<Plan> { [@deepest] + @causes.first_items(3) }

fn Crash.built(self) -> Trace {
  chain = @chain()
  Trace {
    style: :java,
    chain: List.filled_by(chain.size, at => chain[at].exception("E{at}")),
    others: @others.first_items(2).map(plan => plan.exception("Aside")),
  }
}

fn Crash.summary(self, limit: Int, hidden_prefixes: [Prefix] = []) -> Summary fails TooSmall {
  summarize(@built(), Company { prefixes: ["my"], style: :java, hidden_prefixes }, limit)
}

fn Crash.needed(self, hidden_prefixes: [Prefix] = []) -> Int {
  _ = @summary(0, hidden_prefixes) catch e { return e.needed }
  panic("no summary is empty")
}

// Adds up what a person would read in a summary: lines with this prefix, and counts of this noun.
fn read_back(text: Str, prefix: Str, noun: Str) -> Int {
  var total = 0
  for line in text.lines() {
    if line.starts_with(prefix) { total += 1 }
    counts = line.strip_prefix(" ... ") else continue
    for part in counts.split_text(", ") {
      (number, words) = part.cut(' ')
      if (words else "").starts_with(noun) { total += number.to_int() else panic("not a count") }
    }
  }

  total
}

test "the text fits, keeps the minimum and adds up to the full trace" (
  crash: Crash,
  extra: u8,
  scale: Turns,
) {
  limit = crash.needed() + Int(extra) * (scale / 4)
  summary = crash.summary(limit)
  text = summary.text
  expect text.size <= limit

  lines = text.lines()
  expect lines[0] == crash.deepest.exception("E0").headline
  if crash.deepest.names().first_where(name => name.starts_with("my.")) is some(name) {
    deepest_part = text.cut_text("\nLed to: ").0.cut_text("\nAlso: ").0
    expect deepest_part.lines().first_where(line => line.starts_with(" at my.")) == " at {name}"
  }

  plans = crash.chain() + crash.others.first_items(2)
  expect read_back(text, " at ", "frame") == plans.sum(plan => plan.names().size)
  expect read_back(text, " | ", "message line") == plans.sum(plan => plan.details / 5)
  expect read_back(text, "Led to: ", "cause") == crash.chain().size - 1
  expect read_back(text, "Also: ", "other stack") == crash.others.first_items(2).size
  expect summary.shown_frames == lines.count(line => line.starts_with(" at "))
}

test "each frame is shown in its own place, under its own exception" (crash: Crash, extra: u8) {
  chain = crash.chain()
  var names = chain[0].names(), at = 0
  for line in crash.summary(crash.needed() + Int(extra)).text.cut_text("\nAlso: ").0.lines() {
    if line.strip_prefix("Led to: E") is some(rest) {
      (names, at) = (chain[rest[0] - '0'].names(), 0)
    } else if line.strip_prefix(" at ") is some(name) {
      expect names[at] == name
    }

    at += read_back(line, " at ", "frame")
  }
}

test "the needed size is enough, and a byte less isn't" (crash: Crash) {
  needed = crash.needed()
  expect crash.summary(needed).text.size <= needed
  expect crash.summary(each(needed - 1, -1, Int.min_value())) fails TooSmall { needed }
}

// A plain version of the note for these counts of frames, message lines, causes and other stacks.
fn plain_note(counts: [Int]) -> Text {
  nouns: List<Text> = ["frame", "message line", "cause", "other stack"]
  var parts = List<Text>()
  for at, count in counts {
    if count > 0 { parts.push(count.with_noun(nouns[at])) }
  }

  if parts.is_empty() { "" } else { "\n ... {parts.join(", ")}" }
}

test "the needed size is just the deepest cause, its first company frame and the counts" (
  crash: Crash,
) {
  plans = crash.chain() + crash.others.first_items(2)
  var frames = plans.sum(plan => plan.names().size), details = plans.sum(plan => plan.details / 5)
  var shortest = crash.deepest.exception("E0").headline
  names = crash.deepest.names()
  if names.find_where(name => name.starts_with("my.")) is some(at) {
    shortest += plain_note([at, crash.deepest.details / 5]) + "\n at {names[at]}"
    frames -= at + 1
    details -= crash.deepest.details / 5
  }

  shortest += plain_note([
    frames,
    details,
    crash.chain().size - 1,
    crash.others.first_items(2).size,
  ])
  expect crash.needed() == min(shortest.size, crash.summary(Int.max_value()).text.size)
}

fn one_stack(names: Str, limit: Int) -> Text {
  deepest = Exception { headline: "Deep", runs: names.words().map(name => Run.of(name, "")) }
  summarize(
    Trace { style: :java, chain: [deepest] },
    Company { prefixes: ["my"], style: :java },
    limit,
  ).text
}

test "a trace that's shorter than its own notes is given whole" {
  expect one_stack("a", 10) == "Deep\n at a"
  expect one_stack("a", 9) fails TooSmall { needed: 10 }
}

test "a framework frame never takes the place of the first company frame" {
  expect one_stack("lib.Pool.get my.VeryLongClassName.pay", 45) fails TooSmall { needed: 46 }
  expect one_stack("lib.Pool.get my.VeryLongClassName.pay", 46)
    == "Deep\n ... 1 frame\n at my.VeryLongClassName.pay"
}

test "the company's other frames come before the framework's" {
  names = "lib.Pool.get lib.Pool.ask my.Cart.pay lib.Web.call my.Shop.open"
  expect one_stack(names, 70)
    == "Deep\n ... 2 frames\n at my.Cart.pay\n at lib.Web.call\n at my.Shop.open"
  expect one_stack(names, 64)
    == "Deep\n ... 2 frames\n at my.Cart.pay\n ... 1 frame\n at my.Shop.open"
}

// Each kind of line is longer than the kind before it, so it never fits where that one didn't.
test "room beyond the minimum goes to the company, the message, the framework and then the rest" {
  lines: List<OneLine> = [
    "my.{"a".repeat(100)}",
    "b".repeat(200),
    "lib.{"c".repeat(300)}",
    "d".repeat(400),
  ]
  [ours, message, framework, aside] = lines else panic("there are four")
  built = Trace {
    style: :java,
    chain: [
      Exception {
        headline: "Deep",
        details: [message],
        runs: [Run.of(framework, ""), Run.of("my.first", "")],
      },
      Exception { headline: "Outer", details: [aside], runs: [Run.of(ours, "")] },
    ],
  }

  var counts = List<Int>()
  for limit in 100..1200 {
    text = summarize(built, Company { prefixes: ["my"], style: :java }, limit).text
    shown = lines.filter(line => text.contains(line))
    expect lines.starts_with(shown)
    counts.push_unique(shown.size)
  }

  expect counts == [0, 1, 2, 3, 4]
}

// The page that shows just these lines, with one note for each stretch of the others.
fn plain_page(items: [Item], is_shown: [Bool]) -> Text {
  var page = "", counts = [0; 4]
  for at, item in items {
    if is_shown[at] {
      page += plain_note(counts) + item.line.text()
      counts = [0; 4]
    } else {
      match item.line {
        :detail(_) => counts[1] += 1
        :cause(_) => counts[2] += 1
        :other(_) => counts[3] += 1
        else => counts[0] += item.line.frames()
      }
    }
  }

  page + plain_note(counts)
}

// A slow model of the page, which takes its lines and their order from a trace with nothing hidden.
fn Crash.plain_summary(self, limit: Int, hidden_names: [Prefix]) -> Text fails TooSmall {
  items = outline(@built(), Company { prefixes: ["my"], style: :java })
  texts = items.map(item => item.line.text())
  required = List
    .filled_by(items.size, at => items[at].section == 0 and texts[at].starts_with("\n at my."))
    .find(true)
  var is_shown = List.filled_by(items.size, at => at == 0 or at == required)
  may_show = List.filled_by(
    items.size,
    at => is_shown[at] or not hidden_names.any(name => texts[at] == "\n at {name}"),
  )

  (whole, least) = (plain_page(items, may_show), plain_page(items, is_shown))
  if whole.size <= limit { return whole }
  if least.size > limit { fail TooSmall { needed: min(least.size, whole.size) } }

  for priority in Priority.all {
    for at, item in items {
      headline = items.find_where(first => first.section == item.section) else panic("it's one")
      if is_shown[at] or not may_show[at] or item.priority != priority { continue }
      is_shown[at] = at == headline or is_shown[headline]
      if plain_page(items, is_shown).size > limit { is_shown[at] = false }
    }
  }

  plain_page(items, is_shown)
}

test "hidden frames are counted, and their room goes to the other lines in the same order" (
  crash: Crash,
  calls: List<Call>,
  extra: u8,
) {
  hidden: List<Prefix> = calls.first_items(3).map(call => "{name_of(call)}")
  needed = crash.needed(hidden)
  expect crash.plain_summary(needed - 1, hidden) fails TooSmall { needed }
  expect crash.summary(needed - 1, hidden) fails TooSmall { needed }
  for limit in [needed, needed + extra, needed + Int(extra) * 4, Int.max_value()] {
    expect crash.summary(limit, hidden).text == crash.plain_summary(limit, hidden)
  }
}

test "hidden prefixes that match no frame change neither the page nor the needed size" (
  crash: Crash,
  extra: u8,
) {
  hidden: List<Prefix> = ["my.Car", "org.frame", "b", "E0", "Aside", "more"]
  needed = crash.needed()
  expect crash.needed(hidden) == needed
  expect crash.summary(needed + extra, hidden) == crash.summary(needed + extra)
}

test "a hidden frame is counted even if its line would be shorter than the count" {
  crash = Crash {
    deepest: Plan {
      stretches: [Stretch { calls: [:library], turns: 1 }],
      details: 1,
      is_wordy: false,
    },
    causes: [],
    others: [],
  }

  expect crash.summary(10).text == "E0\n at l.b"
  expect crash.summary(10, ["l"]) fails TooSmall { needed: 15 }
  expect crash.summary(15, ["l"]).text == "E0\n ... 1 frame"
}
