// Each source as "name=text", in the order that they first wrote.
fn sorted(form: Form, lines: [Str]) -> List<Text> {
  sort_by_source(lines.join("\n"), form)
    .map((name, source) => "{name.utf8_lossy()}={source.text.utf8_lossy()}")
}

const time = "2027-01-09T03:14:07Z"

test "a cri line goes on in its own stream's next record, or else ends" {
  expect sorted(:cri, [
    "{time} stderr P a ",
    "{time} stdout F b",
    "{time} stderr P",
    "{time} stderr F  c",
    "{time} stderr F",
    "{time} stdout P d",
  ]) == ["stderr=a  c\n\n", "stdout=b\nd"]
}

test "a line may be split in the middle of a character" {
  log = concat([time, " stderr P caf", [0xc3], "\n{time} stdout F x\n{time} stderr F ", [0xa9]])
  expect sort_by_source(log, :cri).value_at(0).text == "café\n".bytes
}

test "a line begins at its first record" {
  log = "cut\n{time} stderr P\n{time} stdout F b\n{time} stderr F a\n{time} stderr F c\n"
  expect sort_by_source(log, :cri).map((_, source) => source.origins) == [[2, 5], [3]]
}

test "a cri time may have a fraction and an offset" {
  end = each("Z", ".123456789Z", "+01:00", ".5-08:00")
  expect sorted(:cri, ["2027-01-09T03:14:07{end} stderr F a"]) == ["stderr=a\n"]
}

test "a journal's source is its host, its name and any process id" {
  source = each("web1 shop[812]", "web1 kernel", "web1 shop:v2[7]", "web1 my shop[7]")
  prefix = "Jan 09 03:14:07 {source}:"
  expect sorted(:journal, ["{prefix}  a: b[1]: c", prefix, "{prefix} "])
    == ["{source}= a: b[1]: c\n\n\n"]
}

test "a journal's indented line is the last record's source's, if it's indented enough" {
  indent = " ".repeat("Jan 09 03:14:07 web1 shop[812]: ".size)
  expect sorted(:journal, [
    "{indent}above any record",
    "Jan 09 03:14:07 web1 db: a",
    "Jan 09 03:14:07 web1 shop[812]:",
    "{indent}b",
    "{indent[1..]}too little",
    "{indent}",
    "{indent}  c",
  ]) == ["web1 db=a\n", "web1 shop[812]=\nb\n\n  c\n"]
}

test "a compose name ends at its padding, and its text may have bars" {
  expect sorted(:compose, ["shop-1 | a | b", "db-1   |", "shop-1     |   | c"])
    == ["shop-1=a | b\n  | c\n", "db-1=\n"]
}

test "a byte order mark isn't part of a name, and a carriage return is part of a text" {
  expect sorted(:compose, ["\u{feff}a | b\r", "a |\r"]) == ["a=b\r\n\r\n"]
  expect sorted(:journal, ["Jan 09 03:14:07 web1 a:\r"]) == ["web1 a=\r\n"]
}

test "a line that isn't a record of the log's form is skipped" {
  (form, line) = each(
    (Form.cri, ""),
    (:cri, "09T03:14:07Z stderr F a"),
    (:cri, "2027-01-09T03:14:07 stderr F a"),
    (:cri, "2027-01-09T03:14:07.Z stderr F a"),
    (:cri, "{time} stdin F a"),
    (:cri, "{time} stderr"),
    (:cri, "{time} stderr X a"),
    (:cri, "{time} stderr Fa"),
    (:journal, "-- Boot 5f2c --"),
    (:journal, "09 03:14:07 web1 shop[812]: a"),
    (:journal, "Jan 09 03:14:07 shop[812]: a: b"),
    (:journal, "Jan 09 03:14:07 web1 shop[812]:a"),
    (:journal, "Jan 09 03:14:07 web1 shop[812]:Error: a"),
    (:journal, "Jan 09 03:14:07 web1 shop[]: a"),
    (:journal, "Jan 09 03:14:07 web1 shop said Error: a"),
    (:compose, "Attaching to shop-1"),
    (:compose, "shop-1| a"),
    (:compose, "shop-1  |a"),
    (:compose, "  | a"),
    (:compose, "two words | a"),
  )
  expect sorted(form, [line]).is_empty()
}
