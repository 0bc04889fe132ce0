// What the readers of all styles need to know about a line of text.

import ../model { Count }

const blanks = ascii_set(" \t")

pub fn indent_of(line: Str) -> Int { line.bytes.skip(0, blanks) }

pub fn is_number(text: Str) -> Bool { not text.is_empty() and text.bytes.all(b => b.is_digit()) }

// Such as "/srv/my shop/cart.js:3" or "[eval]:1", but not a message or a time that ends that way.
pub fn is_file_and_line(line: Str) -> Bool {
  (file, number) = line.cut_last(':')
  first_word = file.cut(' ').0
  is_number(number else "")
    and not is_number(file.split(':').last() else "")
    and not file.is_empty()
    and not file.contains(": ")
    and (first_word == file or first_word.has('/') or first_word.has('\\'))
}

// Reads the number in a line such as "... 12 more". Returns none for a line of another shape, or
// with a number that no runtime would print, since that's only someone's words.
pub fn count_between(line: Str, before: Str, after: Str) -> Count? {
  digits = try (try line.strip_prefix(before)).strip_suffix(after)
  if is_number(digits) { Count.of(try digits.to_int()) } else { none }
}

pub fn is_quote(byte: u8) -> Bool { byte is '\'' | '"' | '`' }

pub fn is_name_byte(b: u8) -> Bool { b.is_letter() or b.is_digit() or b == '_' or b >= 0x80 }

// Whether a line starts as "java.io.IOException: …", "TypeError" or "Error [ERR_X]: …" does.
pub fn starts_with_error(line: Str) -> Bool {
  name = line.cut(':').0.cut_text(" [").0
  name.bytes.all(b => is_name_byte(b) or b is '.' | '$')
    and ["Exception", "Error", "Throwable"].any(word => name.contains(word))
}

// Like starts_with_error, but it also finds an error that follows a logger's prefix.
pub fn mentions_error(line: Str) -> Bool {
  starts_with_error(line)
    or line.words().any(word => word.ends_with(":") and starts_with_error(word))
}
