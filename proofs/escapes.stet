// The spelling of a name or a prefix in a header, as the claims in escapes.stet use it.

part of escapes

pub spec fn prefix_spelling(prefix: [u8]) -> [u8] {
  prefix.flat_map(byte => if byte == '.' { ['.'] } else { byte_spelling(byte.lower_ascii()) })
}

pub spec fn name_spelling(name: [u8]) -> [u8] {
  first = name.first() else return ['%']
  is_digits = every byte in name { '0' <= byte <= '9' }
  (if is_digits { escape_of(first) } else { byte_spelling(first) }) + escaped(name[1..])
}

spec fn escaped(bytes: [u8]) -> [u8] { bytes.flat_map(byte => byte_spelling(byte)) }

spec fn byte_spelling(byte: u8) -> [u8] {
  if byte is 'a'..='z' | '0'..='9' | '-' | '_' { [byte] } else { escape_of(byte) }
}

spec fn escape_of(byte: u8) -> [u8] {
  digits = "0123456789abcdef"
  ['%', digits[byte / 16], digits[byte % 16]]
}
