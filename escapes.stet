// Spells names and prefixes with only the characters that a message header's name keeps.
//
// A name's capitals are escaped too, since a header's name may come back in any case: `orderId` is
// written as `order%49d`. So are its underscores, since some servers treat `_` and `-` as one.

part proofs/escapes

import ./hex { add_hex }
import ./problems { KeyFault }

// Unlike a name, a prefix is never read back, so it can lose its capitals, and keep its dots and
// underscores.
pub fn escape_prefix(prefix: [u8]) -> Text {
  claim result.bytes == escaped_prefix(prefix)

  var key = ""
  for byte in prefix {
    if byte is '.' | '_' { key.push(byte) } else { add_byte(edit key, byte.lower_ascii()) }
  }

  key
}

pub fn add_name(edit key: Text, name: [u8]) {
  claim key.bytes == old key.bytes + name_spelling(name)

  first = name.first() else return key.push('%')

  // Digits alone would be read as an index.
  if name.all(byte => byte.is_digit()) {
    add_escape(edit key, first)
  } else {
    add_byte(edit key, first)
  }

  for byte in name[1..] { add_byte(edit key, byte) }
}

fn add_byte(edit key: Text, byte: u8) {
  claim key.bytes == old key.bytes + byte_spelling(byte)

  if is_written_unescaped(byte) { key.push(byte) } else { add_escape(edit key, byte) }
}

fn add_escape(edit key: Text, byte: u8) {
  claim key.bytes == old key.bytes + escape_of(byte)

  key.push('%')
  add_hex(edit key, byte)
}

fn is_written_unescaped(byte: u8) -> Bool { byte is 'a'..='z' | '0'..='9' | '-' }

// No name is written with a plain `_`, but keys that are already stored may have one.
fn is_read_unescaped(byte: u8) -> Bool { is_written_unescaped(byte) or byte == '_' }

// Reads one step of a key whose capitals have been lowered.
pub fn read_name(word: [u8]) -> Text fails KeyFault {
  claim every written: Text {
    if word == name_spelling(written) { succeeds and result == written }
  }

  prove every written: Text {
    if written.size > 0 and word == name_spelling(written) { unescaped(word) == written.bytes }
  } by {
    if written.size > 0 { name_reads_back(written) }
  }

  if word == ['%'] { return "" }

  var name = List<u8>(), at: Size = 0
  while at < word.size {
    decreases word.size - at
    invariant if unescaped(word) is some(all) {
      unescaped(word[at..]) is some(rest) and all == name + rest
    }

    if word[at] == '%' {
      name.push(read_escape(word, at) else fail :bad_escape)
      at += 3
    } else if is_read_unescaped(word[at]) {
      name.push(word[at])
      at += 1
    } else {
      fail :bad_character
    }
  }

  name.into_text() else fail :not_utf8
}

fn read_escape(word: [u8], at: Size) -> u8? {
  high = try (try word.get(at + 1)).to_digit(16)
  low = try (try word.get(at + 2)).to_digit(16)
  u8(16 * high + low)
}
