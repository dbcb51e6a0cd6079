// Writes a byte as two lower-case hex digits, for the escapes in names and in values.

pub fn add_hex(edit text: Text, byte: u8) {
  text.push(hex_digit(byte / 16))
  text.push(hex_digit(byte % 16))
}

fn hex_digit(value: u8) -> Ascii {
  require value < 16

  if value < 10 { '0' + value } else { 'a' + (value - 10) }
}
