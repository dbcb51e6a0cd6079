// Spells a path through a document as a key.
//
// A name is written as it is unless it could be misread. Then it goes in double quotes, and each
// quote inside it is doubled: `hosts."example.com".ports[0]`. The empty key is the whole document.

import ./options { Options }

// One level of a path: a member of an object, or an item of a list.
pub type Step = name(Text) | index(Size)

pub fn write_key(path: [Step], options: Options) -> Text {
  var key = ""
  for step in path { add_step(edit key, step, options) }
  key
}

// No step is spelled as nothing, so only the first one finds the key empty.
pub fn add_step(edit key: Text, step: Step, options: Options) {
  if step is :index(index) and options.index_style is :brackets {
    key.push('[')
    key.add_int(index)
    key.push(']')
    return
  }

  if not key.is_empty() { key.add(options.separator) }
  match step {
    :index(index) => key.add_int(index)
    :name(name) if needs_quotes(name, options) => add_quoted(edit key, name)
    :name(name) => key.add(name)
  }
}

fn needs_quotes(name: Str, options: Options) -> Bool {
  if name.is_empty() or name[0] == '"' or is_bare_index(name, options) { return true }

  // A separator can also begin inside the name and end after it, as "__" does after "a_".
  bare_end(name + options.separator, 0, options) < name.size
}

fn add_quoted(edit key: Text, name: Str) {
  key.push('"')
  key.add(name.replace("\"", "\"\""))
  key.push('"')
}

fn is_bare_index(word: [u8], options: Options) -> Bool {
  options.index_style is :separated and word.all(byte => byte.is_digit())
}

// Returns where the unquoted name or index that begins at `start` ends.
fn bare_end(key: [u8], start: Size, options: Options) -> Size {
  for at in start..key.size {
    if opens_bracket(key, at, options) or key[at..].starts_with(options.separator) { return at }
  }

  key.size
}

fn opens_bracket(key: [u8], at: Size, options: Options) -> Bool {
  options.index_style is :brackets and key[at] == '['
}
