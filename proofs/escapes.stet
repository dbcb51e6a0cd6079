// How a name or a prefix is spelled in a header, and why a name reads back.

part of escapes

// Whether a step may have this byte, as flattening writes it.
pub spec fn is_step_byte(byte: u8) -> Bool { byte is 'a'..='z' | '0'..='9' | '-' | '%' }

pub spec fn escaped_prefix(prefix: [u8]) -> [u8] {
  opaque

  claim result.size >= prefix.size
    and every byte in result { is_step_byte(byte) or byte is '.' | '_' }

  last = prefix.last() else return []
  before = escaped_prefix(prefix[..prefix.size - 1])
  before + if last is '.' | '_' { [last] } else { byte_spelling(last.lower_ascii()) }
}

pub spec fn name_spelling(name: [u8]) -> [u8] {
  opaque

  claim result.size > 0 and every byte in result { is_step_byte(byte) }

  first = name.first() else return ['%']
  is_digits = every byte in name { '0' <= byte <= '9' }
  (if is_digits { escape_of(first) } else { byte_spelling(first) }) + escaped(name[1..])
}

spec fn escaped(bytes: [u8]) -> [u8] {
  claim every byte in result { is_step_byte(byte) }

  bytes.flat_map(byte => byte_spelling(byte))
}

spec fn byte_spelling(byte: u8) -> [u8] {
  claim result.size > 0 and every written in result { is_step_byte(written) }

  if byte is 'a'..='z' | '0'..='9' | '-' { [byte] } else { escape_of(byte) }
}

spec fn escape_of(byte: u8) -> [u8] {
  claim result.size == 3
    and result[0] == '%'
    and is_step_byte(result[1])
    and is_step_byte(result[2])
  claim digit_of(result[1]) == byte / 16 and digit_of(result[2]) == byte % 16

  digits = "0123456789abcdef"
  ['%', digits[byte / 16], digits[byte % 16]]
}

// The bytes that a step stands for, or none if it has a stray character or a broken escape.
spec fn unescaped(word: [u8]) -> [u8]? {
  decreases word.size

  first = word.first() else return []
  if first != '%' {
    return if is_read_unescaped(first) { [first] + (try unescaped(word[1..])) } else { none }
  }

  if word.size < 3 or digit_of(word[1]) >= 16 or digit_of(word[2]) >= 16 { return none }
  [u8(16 * digit_of(word[1]) + digit_of(word[2]))] + (try unescaped(word[3..]))
}

proof fn name_reads_back(name: [u8]) {
  require name.size > 0
  claim unescaped(name_spelling(name)) == name

  bytes_read_back(name[1..])
}

// No name is spelled as an index is.
pub proof fn name_is_not_digits(name: [u8]) {
  claim any byte in name_spelling(name) { not ('0' <= byte <= '9') }
}

proof fn bytes_read_back(bytes: [u8]) {
  decreases bytes.size
  claim unescaped(escaped(bytes)) == bytes

  first = bytes.first() else return
  bytes_read_back(bytes[1..])
  flat_map_join([first], bytes[1..], byte => byte_spelling(byte))
  prove escaped(bytes) == byte_spelling(first) + escaped(bytes[1..])
}
