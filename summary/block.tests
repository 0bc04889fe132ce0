import ../model { Frame }
import ./line { Line }

fn frame(name: Str, section: Int, priority: Priority) -> Item {
  Item { line: :frame(Frozen.of(Frame { function: name, location: "" })), section, priority }
}

fn background(line: Line, section: Int) -> Item { Item { line, section, priority: :background } }

fn sample() -> List<Item> {
  [
    Item { line: :deepest("Deep"), section: 0, priority: :company },
    background(:detail("why"), 0),
    frame("lib.a", 0, :framework),
    frame("my.b", 0, :company),
    background(:missing(20), 0),
    Item {
      line: :cause("Outer, with a message that is far too long"),
      section: 1,
      priority: :company,
    },
    frame("my.c", 1, :company),
    background(:other("Aside"), 2),
  ]
}

fn text_of(blocks: [Block]) -> Text { blocks.map(block => block.line + block.note).join("") }

fn with_company(spare: Size) -> Text {
  var room = spare
  items = sample()
  text_of(Block.new(items).split(:company, edit room))
}

expect with_company(0) == "Deep\n ... 23 frames, 1 message line, 1 cause, 1 other stack"

test "a line is shown as soon as it fits, with the note that it adds" {
  expect with_company(21) == with_company(0)
  expect with_company(22)
    == "Deep\n ... 1 frame, 1 message line\n at my.b\n ... 21 frames, 1 cause, 1 other stack"
}

test "a frame isn't shown without its headline" {
  expect with_company(60) == with_company(22)
  expect with_company(200).ends_with(
    "\n ... 20 frames\nLed to: Outer, with a message that is far too long\n at my.c\n ... 1 other stack"
  )
}
