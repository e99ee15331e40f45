// How a text that came from outside is written in a sentence, so that it can't pass for more of the
// sentence or for another line of a log, or turn the rest of the line backward.

part of wording

fn escaped(text: Str) -> Text {
  claim is_plain_line(result), read_back(result) == some(text.bytes)

  var written = ""
  for c in text.chars {
    invariant read_back(written) is some(done) and done + _rest.bytes == text.bytes

    piece = escaped_char(c)
    proof readings_join(written, piece)
    written.add(piece)
  }

  written
}

fn escaped_char(c: Char) -> Text {
  claim is_plain_line(result), read_back(result) == some(utf8_of(Int(c)))

  match c {
    '"' => `\"`
    '\\' => `\\`
    '\n' => `\n`
    '\r' => `\r`
    '\t' => `\t`
    _ if is_written_by_number(c) => "\\u\{{Int(c).hex(1)}}"
    else => {
      proof plain_bytes_read_back(utf8_of(Int(c)))
      "{c}"
    }
  }
}

fn is_written_by_number(c: Char) -> Bool {
  match c {
    // Control characters and line breaks.
    '\u{0}'..='\u{1f}' | '\u{7f}'..='\u{9f}' | '\u{2028}' | '\u{2029}' => true
    // Marks that set the direction of the text around them.
    '\u{61c}' | '\u{200e}' | '\u{200f}' | '\u{202a}'..='\u{202e}' | '\u{2066}'..='\u{2069}' => true
    // Spaces with no width. U+200C and U+200D are left out, since ordinary writing needs them.
    '\u{200b}' | '\u{2060}' | '\u{feff}' => true
    else => false
  }
}

// Whether a text has no line break of any kind, no other control character, and no hidden mark.
internal spec fn is_plain_line(text: [u8]) -> Bool {
  opaque
  is_utf8(text) and every code in utf8_chars(text) {
    code >= 0x20
      and not (0x7f <= code <= 0x9f)
      and code != 0x2028
      and code != 0x2029
      and not is_hidden_mark(code)
  }
}

// Whether a character sets the direction of the text around it, or is a space with no width.
spec fn is_hidden_mark(code: Int) -> Bool {
  sets_direction = code is 0x61c | 0x200e | 0x200f | 0x202a..=0x202e | 0x2066..=0x2069
  sets_direction or code is 0x200b | 0x2060 | 0xfeff
}

// The text that a reader gets by undoing the escapes. It's none if there's a broken escape, or a
// bare quote, which would seem to end the text. If texts read back, no two are written alike.
internal spec fn read_back(written: [u8]) -> [u8]? {
  decreases written.size

  if written.size == 0 { return [] }
  (bytes, size) = try read_first(written)
  bytes + try read_back(written[size..])
}

// What the first byte or escape stands for, and how long it is.
spec fn read_first(written: [u8]) -> ([u8], Int)? {
  claim if result is some((_, size)) { 0 < size <= written.size }

  first = try written.first()
  if first == '"' { return none }
  if first != '\\' { return ([first], 1) }
  second = try written.get(1)
  match second {
    '"' | '\\' => ([second], 2)
    'n' => (['\n'], 2)
    'r' => (['\r'], 2)
    't' => (['\t'], 2)
    'u' => {
      end = try written.find_where(byte => byte == '}')
      if end < 4 or written[2] != '{' { return none }
      code = value_of_digits(written[3..end], 16)
      if code > 0x10_ffff { return none }
      (utf8_of(code), end + 1)
    }
    else => none
  }
}

// Whether this is the opening, then something that reads back as the text, and then the closing.
internal spec fn is_written_between(
  written: [u8],
  opening: [u8],
  text: [u8],
  closing: [u8],
) -> Bool {
  end = written.size - closing.size
  opening.size <= end
    and written[..opening.size] == opening
    and read_back(written[opening.size..end]) == some(text)
    and written[end..] == closing
}
