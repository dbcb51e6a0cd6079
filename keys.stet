// Spells a path through a document as a key, and reads it back.
//
// A name is written as it is unless it could be misread. Then it goes in double quotes, and each
// quote inside it is doubled: `hosts."example.com".ports[0]`. The empty key is the whole document.

import ./options { Options }

// One level of a path: a member of an object, or an item of a list.
pub type Step = name(Text) | index(Size)

// Why a key can't be read. Guessing at one could put its value in the wrong place.
pub table KeyFault | description: Str {
  empty_name       | "has an empty name that isn't in quotes"
  unclosed_quote   | "has a quote that's never closed"
  no_separator     | "has no separator after a quoted name or an index"
  bad_index        | "has an index that isn't a whole number without leading zeros"
  unclosed_bracket | "has a bracket that's never closed"
  huge_index       | "has an index that's too large for any list"
  too_deep         | "has more levels than max_depth allows"
}

pub fn write_key(path: [Step], options: Options) -> Text {
  var key = ""
  for step in path { add_step(edit key, step, options) }
  key
}

// No step is spelled as nothing, so only the first one finds the key empty.
pub fn add_step(edit key: Text, step: Step, options: Options) {
  if step is :index(index) and options.index_style is :brackets {
    key.push('[')
    key.add_int(index)
    key.push(']')
    return
  }

  if not key.is_empty() { key.add(options.separator) }
  match step {
    :index(index) => key.add_int(index)
    :name(name) if needs_quotes(name, options) => add_quoted(edit key, name)
    :name(name) => key.add(name)
  }
}

fn needs_quotes(name: Str, options: Options) -> Bool {
  if name.is_empty() or name[0] == '"' or is_bare_index(name, options) { return true }

  // A separator can also begin inside the name and end after it, as "__" does after "a_".
  bare_end(name + options.separator, 0, options) < name.size
}

fn add_quoted(edit key: Text, name: Str) {
  key.push('"')
  key.add(name.replace("\"", "\"\""))
  key.push('"')
}

pub fn read_key(key: Str, options: Options) -> List<Step> fails KeyFault {
  var path = List<Step>(), at: Size = 0
  while at < key.size {
    if path.size == options.max_depth { fail :too_deep }
    (step, end) = read_step(key, at, options)
    path.push(step)
    at = end
  }

  path
}

// Like the readers below, this returns what it read and where that ends.
fn read_step(key: Str, at: Size, options: Options) -> (Step, Size) fails KeyFault {
  if opens_bracket(key, at, options) { return read_bracketed(key, at) }
  if at > 0 and not key.bytes[at..].starts_with(options.separator) { fail :no_separator }

  start = if at == 0 { 0 } else { at + options.separator.size }
  if key.get(start) == '"' { read_quoted(key, start) } else { read_bare(key, start, options) }
}

fn read_bracketed(key: Str, start: Size) -> (Step, Size) fails KeyFault {
  size = key.bytes[start + 1..].find(']') else fail :unclosed_bracket
  (:index(read_index(key.bytes[start + 1..start + 1 + size])), start + size + 2)
}

fn read_quoted(key: Str, start: Size) -> (Step, Size) fails KeyFault {
  var name = "", at = start + 1
  loop {
    size = key.bytes[at..].find('"') else fail :unclosed_quote
    name.add(key[at..at + size])
    at += size + 1
    if key.get(at) != '"' { return (:name(name), at) }

    name.push('"')
    at += 1
  }
}

fn read_bare(key: Str, start: Size, options: Options) -> (Step, Size) fails KeyFault {
  end = bare_end(key, start, options)
  if end == start { fail :empty_name }

  word = key[start..end]
  (if is_bare_index(word, options) { :index(read_index(word)) } else { :name(word) }, end)
}

// A leading zero is refused because `codes.007` is as likely to be a name that lacks its quotes.
fn read_index(digits: [u8]) -> Size fails KeyFault {
  if digits.is_empty() or not digits.all(byte => byte.is_digit()) { fail :bad_index }
  if digits[0] == '0' and digits.size > 1 { fail :bad_index }

  index = digits.parse_digits(10) else fail :huge_index
  Size.of(index) else fail :huge_index
}

fn is_bare_index(word: [u8], options: Options) -> Bool {
  options.index_style is :separated and word.all(byte => byte.is_digit())
}

// Returns where the unquoted name or index that begins at `start` ends.
fn bare_end(key: [u8], start: Size, options: Options) -> Size {
  for at in start..key.size {
    if opens_bracket(key, at, options) or key[at..].starts_with(options.separator) { return at }
  }

  key.size
}

fn opens_bracket(key: [u8], at: Size, options: Options) -> Bool {
  options.index_style is :brackets and key[at] == '['
}
