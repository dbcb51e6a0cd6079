// What a value that's written as text may hold.

part of values

pub spec fn has_no_controls(text: [u8]) -> Bool {
  every byte in text { byte >= 0x20 }
}

pub spec fn has_no_outer_spaces(text: [u8]) -> Bool { text.first() != ' ' and text.last() != ' ' }

pub spec fn is_printable(text: [u8]) -> Bool {
  every byte in text { 0x20 <= byte <= 0x7e }
}
