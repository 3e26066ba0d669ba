// A table is UTF-16 if it starts with that byte order mark, else UTF-8 if it's valid, else Latin-1.

// Returns the file's text without copying it, if it's UTF-8. UTF-16's marks are never valid there.
pub fn as_utf8(file: [u8]) -> Str? { (try file.utf8()).trim_prefix("\u{feff}") }

// Returns the text of a file that isn't UTF-8.
pub fn decode(file: [u8]) -> Text {
  if file.strip_prefix([0xff, 0xfe]) is some(rest) { return from_utf16(rest, at => rest.le16(at)) }
  if file.strip_prefix([0xfe, 0xff]) is some(rest) { return from_utf16(rest, at => rest.be16(at)) }
  Text.from_latin1(file)
}

// Half a unit at the end becomes U+FFFD. Dropping it would hide that a number was cut short.
fn from_utf16(bytes: [u8], unit_at: fn(Int) -> u16?) -> Text {
  Text.from_utf16(List.filled_by(bytes.size.ceil_div(2), index => unit_at(2 * index) else 0xfffd))
}
