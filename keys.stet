// Spells a path through a document as a key, and reads it back.
//
// A name is written as it is unless it could be misread. Then it goes in double quotes, and each
// quote inside it is doubled: `hosts."example.com".ports[0]`. Every key begins with the prefix,
// which may be empty, and which alone is the whole document.
//
// With `for_headers`, a name is spelled as escapes.stet says, and never quoted.

part proofs/keys

import ./escapes
import ./options { Options }
import ./problems { KeyFault }

// One level of a path: a member of an object, or an item of a list.
pub type Step = name(Text) | index(Size)

pub fn write_key(path: [Step], options: Options) -> Text {
  claim result.bytes == key_spelling(path, options)

  var key = write_prefix(options)
  for step in path { add_step(edit key, step, options) }

  key
}

// Returns the prefix as every key begins with it. By itself, it's the whole document's key.
pub fn write_prefix(options: Options) -> Text {
  claim result.bytes == prefix_spelling(options)

  // Each step brings its own separator, so `app.` means `app`.
  given: Str = options.prefix
  prefix = if given == options.joiner() { given } else { given.trim_suffix(options.joiner()) }
  if not options.for_headers { return prefix }

  // Without any prefix, a member could pose as a header such as `host`.
  if prefix.is_empty() { "doc" } else { escapes.escape_prefix(prefix) }
}

// No step is spelled as nothing, so only the first one can find the key empty.
pub fn add_step(edit key: Text, step: Step, options: Options) {
  claim key.bytes == old key.bytes + step_spelling(step, old key.size == 0, options)

  if step is :index(index) and options.has_brackets() {
    key.push('[')
    key.add_int(index)
    key.push(']')
    return
  }

  if not key.is_empty() { key.add(options.joiner()) }
  match step {
    :index(index) => key.add_int(index)
    :name(name) if options.for_headers => escapes.add_name(edit key, name)
    :name(name) if needs_quotes(name, options) => add_quoted(edit key, name)
    :name(name) => key.add(name)
  }
}

// How many bytes `add_step` adds. The separator may be long, so it's counted and not written.
pub fn step_size(step: Step, is_first: Bool, options: Options) -> Int {
  claim result == step_spelling(step, is_first, options).size

  var alone = ""
  add_step(edit alone, step, options)
  is_bracketed = step is :index(_) and options.has_brackets()
  if is_first or is_bracketed { alone.size } else { options.joiner().size + alone.size }
}

fn needs_quotes(name: Str, options: Options) -> Bool {
  claim result == not is_plain(name, options)

  if name.is_empty() or name[0] == '"' or is_separated_index(name, options) { return true }

  for at in 0..name.size {
    if opens_bracket(name, at, options) or begins_separator(name, at, options.joiner()) {
      return true
    }
  }

  false
}

// A separator can also begin inside a name and end in the one after it, as "__" does after "a_".
// Joining the two would be simpler, but `step_size` would then copy the separator for each name.
fn begins_separator(name: [u8], at: Size, separator: [u8]) -> Bool {
  require at < name.size
  claim result == appears_at(name + separator, separator, at)

  inside = min(name.size - at, separator.size)
  name[at..].starts_with(separator[..inside]) and separator.starts_with(separator[inside..])
}

fn add_quoted(edit key: Text, name: Str) {
  claim key.bytes == old key.bytes + ['"'] + doubled(name) + ['"']

  key.push('"')
  key.add(name.replace("\"", "\"\""))
  key.push('"')
}

// Whether the key belongs to the document, and not to something else in its store. The caller
// writes `prefix` once for all its pairs, since it may be far longer than their keys.
pub fn is_mine(key: Str, prefix: Str, options: Options) -> Bool {
  proved require prefix.bytes == prefix_spelling(options)
  claim result == is_mine_spec(key, options)

  // Whoever writes a prefix such as `APP_` means all the keys that begin with it.
  spec given = whole_prefix_spelling(options)
  claim if ends_in_separator(options) and key.size >= given.size {
    if is_same_key(key.bytes[..given.size], given, options) { result }
  }

  if prefix.is_empty() { return true }

  has_prefix = if options.for_headers {
    key.starts_with_no_case_ascii(prefix)
  } else {
    key.starts_with(prefix)
  }

  has_prefix and (key.size == prefix.size or opens_step(key, prefix.size, options))
}

// Reads the steps of one of the document's keys, which follow its first `prefix_size` bytes.
pub fn read_key(key: Str, prefix_size: Size, options: Options) -> List<Step> fails KeyFault {
  spec is_after_prefix = prefix_size == prefix_spelling(options).size
  claim never panics
  claim terminates
  claim if succeeds { result.size <= options.max_depth }
  claim every written: List<Step> {
    if is_after_prefix
        and is_same_key(key, key_spelling(written, options), options)
        and written.size <= options.max_depth {
      succeeds and result == written
    }
  }

  if options.for_headers { return read_steps(key.lower_ascii(), prefix_size, options) }

  read_steps(key, prefix_size, options)
}

fn read_steps(key: Str, prefix_size: Size, options: Options) -> List<Step> fails KeyFault {
  spec is_after_prefix = prefix_size == prefix_spelling(options).size
  claim if succeeds { result.size <= options.max_depth }
  claim every written: List<Step> {
    if is_after_prefix
        and key.bytes == key_spelling(written, options)
        and written.size <= options.max_depth {
      succeeds and result == written
    }
  }

  var path = List<Step>(), at = prefix_size
  while at < key.size {
    decreases key.size - at
    invariant every written: List<Step> {
      if is_after_prefix and key.bytes == key_spelling(written, options) {
        path.size <= written.size
          and path == written[..path.size]
          and at == key_spelling(path, options).size
      }
    }

    prove every written: List<Step> {
      if is_after_prefix and key.bytes == key_spelling(written, options) {
        path.size < written.size
          and stands_at(key, at, step_spelling(written[path.size], at == 0, options), options)
      }
    } by {
      if path.size < written.size { step_stands(written, path.size, options) }
    }

    if path.size == options.max_depth { fail :too_deep }
    (step, end) = read_step(key, at, options)
    path.push(step)
    at = end
  }

  path
}

// Like the readers below, this returns what it read and where that ends.
fn read_step(key: Str, at: Size, options: Options) -> (Step, Size) fails KeyFault {
  require at < key.size
  claim if succeeds { at < result.1 <= key.size }

  // An index is read only from its own spelling, so a huge one is never taken for a smaller one.
  claim if succeeds and result.0 is :index(_) {
    key.bytes[at..result.1] == step_spelling(result.0, at == 0, options)
  }

  claim every step: Step {
    if stands_at(key, at, step_spelling(step, at == 0, options), options) {
      succeeds and result.0 == step and result.1 == at + step_spelling(step, at == 0, options).size
    }
  }

  if opens_bracket(key, at, options) { return read_bracketed(key, at) }
  if at > 0 and not key.bytes[at..].starts_with(options.joiner()) { fail :no_separator }

  start = if at == 0 { 0 } else { at + options.joiner().size }

  // What follows a closing quote is never another quote, so a quoted name ends where it should.
  prove every name: Text {
    if stands_at(key, start, ['"'] + doubled(name) + ['"'], options) {
      quoted_name(key, start + 1) is some(found)
        and found.0 == name.bytes
        and found.1 == start + doubled(name).size + 2
    }
  } by {
    if stands_at(key, start, ['"'] + doubled(name) + ['"'], options) {
      quoted_reads_back(key, start + 1, name)
    }
  }

  is_quoted = key.get(start) == '"' and not options.for_headers
  if is_quoted { read_quoted(key, start) } else { read_unquoted(key, start, options) }
}

fn read_bracketed(key: Str, start: Size) -> (Step, Size) fails KeyFault {
  require start < key.size
  claim if succeeds { start < result.1 <= key.size }
  claim if succeeds {
    result.0 is :index(index) and key.bytes[start + 1..result.1] == decimal(index) + [']']
  }

  claim every index: Size {
    if appears_at(key, ['['] + decimal(index) + [']'], start) {
      succeeds and result.0 == :index(index) and result.1 == start + decimal(index).size + 2
    }
  }

  size = key.bytes[start + 1..].find(']') else fail :unclosed_bracket
  (:index(read_index(key.bytes[start + 1..start + 1 + size])), start + size + 2)
}

fn read_quoted(key: Str, start: Size) -> (Step, Size) fails KeyFault {
  require start < key.size and key[start] == '"'
  claim if succeeds { start < result.1 <= key.size and result.0 is :name(_) }
  claim if quoted_name(key, start + 1) is some(found) {
    succeeds and result.0 is :name(text) and text.bytes == found.0 and result.1 == found.1
  }

  var name = "", at = start + 1
  loop {
    decreases key.size - at
    invariant start < at <= key.size and key.is_boundary(at)
    invariant if quoted_name(key, start + 1) is some(found) {
      quoted_name(key, at) is some(rest) and found.0 == name.bytes + rest.0 and found.1 == rest.1
    }

    size = key.bytes[at..].find('"') else fail :unclosed_quote
    name.add(key[at..at + size])
    at += size + 1
    if key.get(at) != '"' { return (:name(name), at) }

    name.push('"')
    at += 1
  }
}

fn read_unquoted(key: Str, start: Size, options: Options) -> (Step, Size) fails KeyFault {
  require start <= key.size and key.is_boundary(start)
  claim if succeeds { start < result.1 <= key.size }
  claim if succeeds and result.0 is :index(index) {
    not options.has_brackets() and key.bytes[start..result.1] == decimal(index)
  }

  claim every name: Text {
    if not options.for_headers
        and is_plain(name, options)
        and stands_at(key, start, name, options) {
      succeeds and result.0 == :name(name) and result.1 == start + name.size
    }
  }

  claim every name: Text {
    if options.for_headers and stands_at(key, start, escapes.name_spelling(name), options) {
      succeeds and result.0 == :name(name) and result.1 == start + escapes.name_spelling(name).size
    }
  }

  claim every index: Size {
    if not options.has_brackets() and stands_at(key, start, decimal(index), options) {
      succeeds and result.0 == :index(index) and result.1 == start + decimal(index).size
    }
  }

  end = unquoted_end(key, start, options)
  if end == start { fail :empty_name }

  word = key[start..end]
  prove every name: Text {
    if options.for_headers and stands_at(key, start, escapes.name_spelling(name), options) {
      word.bytes == escapes.name_spelling(name) and not is_digits(word)
    }
  } by {
    escapes.name_is_not_digits(name)
  }

  if is_separated_index(word, options) { return (:index(read_index(word)), end) }

  (:name(if options.for_headers { escapes.read_name(word) } else { word }), end)
}

// A leading zero is refused because `codes.007` is as likely to be a name that lacks its quotes.
fn read_index(digits: [u8]) -> Size fails KeyFault {
  claim if succeeds { digits == decimal(result) }
  claim every index: Size {
    if digits == decimal(index) { succeeds and result == index }
  }

  if digits.is_empty() or not digits.all(byte => byte.is_digit()) { fail :bad_index }
  if digits[0] == '0' and digits.size > 1 { fail :bad_index }

  proof one_decimal(digits)
  index = digits.parse_digits(10) else fail :huge_index
  Size.of(index) else fail :huge_index
}

fn is_separated_index(word: [u8], options: Options) -> Bool {
  not options.has_brackets() and word.all(byte => byte.is_digit())
}

// Returns where the unquoted name or index that begins at `start` ends.
fn unquoted_end(key: [u8], start: Size, options: Options) -> Size {
  require start <= key.size
  claim start <= result <= key.size and (result == key.size or starts_step(key, result, options))
  claim every at in start..result { not starts_step(key, at, options) }

  for at in start..key.size {
    if opens_step(key, at, options) { return at }
  }

  key.size
}

fn opens_step(key: [u8], at: Size, options: Options) -> Bool {
  require at < key.size

  opens_bracket(key, at, options) or key[at..].starts_with(options.joiner())
}

fn opens_bracket(key: [u8], at: Size, options: Options) -> Bool {
  require at < key.size

  options.has_brackets() and key[at] == '['
}
