// Writes one value as text, for a store that holds nothing else, and reads it back.
//
// A value is JSON, which `for_headers` keeps to printable ASCII. With `bare_text`, a text goes
// without its quotes wherever it safely can.

part proofs/values

import json { Tree }
import ./hex { add_hex }
import ./options { Options }

// Why a value can't be kept as text. Its size alone makes it unreadable if it reaches 1 GiB as it's
// written, even as a bare text. It's also unreadable if it's JSON that can't be read without
// changing it, or if it isn't JSON and `bare_text` is off.
pub table ValueFault | description: Str {
  unreadable         | "can't be read as JSON"
  too_deep           | "is too deep (see max_value_depth)"
}

pub fn write_value(value: Tree, options: Options) -> Text fails ValueFault {
  claim if succeeds and options.for_headers { is_printable(result) }

  // Whatever the options, no text can end its line and begin another setting, or be trimmed.
  claim if succeeds and value is :text(_) { has_no_controls(result) }
  claim if succeeds and value is :text(_) { has_no_outer_spaces(result) }

  if options.bare_text and value is :text(text) and can_go_bare(text, options) { return text }

  if not value.is_within(json.max_size, options.max_value_depth) {
    fail if is_deeper(value, options.max_value_depth) { :too_deep } else { :unreadable }
  }

  if not options.for_headers { return value.json() }

  printable_json(value.json(), json.max_size) else fail :unreadable
}

fn can_go_bare(text: Str, options: Options) -> Bool {
  if text.size > json.max_size { return false }

  // In a file of lines, what follows a line break would be another setting.
  if text.bytes.any(byte => byte < ' ') { return false }
  if options.for_headers and text.bytes.any(byte => byte > '~') { return false }

  // HTTP and many readers of settings trim a value.
  if text.starts_with(" ") or text.ends_with(" ") { return false }

  // A text that's JSON itself would come back as some other value, or be refused.
  _ = parse_value(text, options) catch error { return error.cause is :not_json }
  false
}

// This stops after `levels`, so a deeper value takes no more stack.
fn is_deeper(value: Tree, levels: Size) -> Bool {
  inner: [Tree] = match value {
    :list(items) => items
    :object(members) => members.values
    else => return false
  }

  levels == 0 or inner.any(child => is_deeper(child, levels - 1))
}

// Returns the same JSON in printable ASCII, or none if that takes more than `max_size` bytes. The
// source mustn't have tabs or line breaks between its values, since only strings can hold escapes.
fn printable_json(source: Str, max_size: Size) -> Text? {
  claim if result is some(written) { is_printable(written) and written.size <= max_size }
  claim if result is some(written) and has_no_outer_spaces(source) { has_no_outer_spaces(written) }

  var text = ""
  for char in source.chars {
    invariant _rest.size <= source.size and _rest.bytes == source.bytes[source.size - _rest.size..]
    invariant text.is_empty() == (_rest.size == source.size)
    invariant if text.bytes.first() == ' ' { source.bytes.first() == ' ' }
    invariant if _rest.is_empty() and text.bytes.last() == ' ' { source.bytes.last() == ' ' }

    if char is ' '..='~' { text.push(u8(Int(char))) } else { add_json_escape(edit text, char) }
    if text.size > max_size { return none }
  }

  text
}

// JSON escapes UTF-16 units, so a character above U+FFFF takes a surrogate pair.
pub fn add_json_escape(edit text: Text, char: Char) {
  claim (old text.bytes).is_prefix_of(text.bytes) and text.size > old text.size
  claim text.bytes[old text.size] == '\\' and text.bytes.last() != ' '

  code = Int(char)
  if code <= 0xffff { return add_unit(edit text, u16(code)) }

  add_unit(edit text, u16(0xd800 + (code - 0x10000) / 0x400))
  add_unit(edit text, u16(0xdc00 + code % 0x400))
}

fn add_unit(edit text: Text, unit: u16) {
  text.add(`\u`)
  add_hex(edit text, u8(unit / 256))
  add_hex(edit text, u8(unit % 256))
}

pub fn read_value(text: Str, options: Options) -> Tree fails ValueFault {
  claim if text.size >= 1 << 30 { fails :unreadable }

  // The parser has this limit too, but doesn't count a byte-order mark.
  if text.size > json.max_size { fail :unreadable }

  value = parse_value(text, options).tree() catch error {
    if options.bare_text and error.cause is :not_json { return :text(text) }
    fail if error.cause is :too_deep { :too_deep } else { :unreadable }
  }

  // The json package reads half a surrogate pair as U+FFFD. That would change the value, and let
  // two different values at one key pass for a repeat.
  if json.has_lone_surrogate(text) { fail :unreadable }

  value
}

fn parse_value(text: Str, options: Options) -> json.Doc fails json.Error {
  // The parser has to apply the limit, since making a Tree takes stack for each level.
  json.parse_with(text, json.Options { max_depth: options.max_value_depth })
}
