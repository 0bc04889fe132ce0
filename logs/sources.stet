// What each writer of a collected log wrote, with the records' prefixes taken off.

pub data Source {
  // These are bytes, since a record may end in the middle of a character.
  text: List<u8> = [],
  // For each line of the text, the line of the log where it begins.
  origins: List<Int> = [],
  is_mid_line: Bool = false,
}

// Each source, by its name.
pub type Sources = Map<List<u8>, Source>

// Adds text from this line of the log. Unless it ends with a line feed, its last line goes on.
pub fn Source.add(edit self, piece: [u8], origin: Int) {
  is_ended = piece.ends_with("\n")
  begun = Int(not @is_mid_line) + piece.count(byte => byte == '\n') - Int(is_ended)
  @origins.grow_by(begun, origin)
  @text.extend(piece)
  @is_mid_line = not is_ended
}
