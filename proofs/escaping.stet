// Why a text that's built from pieces is a plain line, and reads back, if each piece does.

part of wording

// A decision and a reason each have five parts.
proof fn parts_make_a_plain_line(a: [u8], b: [u8], c: [u8], d: [u8], e: [u8]) {
  require is_plain_line(a), is_plain_line(b), is_plain_line(c), is_plain_line(d), is_plain_line(e)
  claim is_plain_line(a + b + c + d + e)
}

proof fn printable_ascii_is_plain(text: [u8]) {
  require every byte in text { ' ' <= byte <= '~' }
  decreases text.size
  claim is_plain_line(text)

  if text.size > 0 { printable_ascii_is_plain(text[1..]) }
}

proof fn readings_join(a: [u8], b: [u8]) {
  decreases a.size
  claim if read_back(a) is some(x) and read_back(b) is some(y) { read_back(a + b) == some(x + y) }

  if read_first(a) is some((_, size)) {
    first_ignores_what_follows(a, b)
    readings_join(a[size..], b)
  }
}

proof fn first_ignores_what_follows(a: [u8], b: [u8]) {
  require read_first(a) is not none
  claim read_first(a + b) == read_first(a)
}

proof fn plain_bytes_read_back(bytes: [u8]) {
  require every byte in bytes { byte != '"' and byte != '\\' }
  decreases bytes.size
  claim read_back(bytes) == some(bytes)

  if bytes.size > 0 { plain_bytes_read_back(bytes[1..]) }
}
