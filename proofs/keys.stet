// The spelling of a key, as the claims in keys.stet use it, and the proof that it reads back.

part of keys

// No name or index is ever misread.
pub proof fn key_reads_back(path: [Step], options: Options) {
  require path.size <= options.max_depth
  claim read_key(write_key(path, options), write_prefix(options).size, options) == path
}

pub spec fn is_header_key(key: [u8]) -> Bool {
  key.size > 0 and every byte in key { byte is 'a'..='z' | '0'..='9' | '-' | '_' | '.' | '%' }
}

pub spec fn has_no_underscore_after_prefix(key: [u8], options: Options) -> Bool {
  every at in prefix_spelling(options).size..key.size { key[at] != '_' }
}

// The prefix as every key begins with it. By itself, it's the whole document's key.
pub spec fn prefix_spelling(options: Options) -> [u8] {
  claim if options.for_headers { is_header_key(result) }

  left_off = if ends_in_separator(options) { options.joiner().size } else { 0 }
  kept = options.prefix.bytes[..options.prefix.size - left_off]
  if not options.for_headers { return kept }
  if kept.is_empty() { "doc".bytes } else { escapes.escaped_prefix(kept) }
}

// Whether the prefix is some text followed by the separator.
spec fn ends_in_separator(options: Options) -> Bool {
  at = options.prefix.size - options.joiner().size
  at > 0 and appears_at(options.prefix, options.joiner(), at)
}

// The prefix as it would stand in a key if no separator were left off.
spec fn whole_prefix_spelling(options: Options) -> [u8] {
  if options.for_headers { escapes.escaped_prefix(options.prefix) } else { options.prefix.bytes }
}

// In headers, keys that differ only in the case of their ASCII letters are the same.
pub spec fn is_same_key(a: [u8], b: [u8], options: Options) -> Bool {
  if options.for_headers { a.lower_ascii() == b.lower_ascii() } else { a == b }
}

// What `is_mine` has to answer. Without a prefix every key is mine. With one, a key is the prefix
// alone, or goes on with a step.
pub spec fn is_mine_spec(key: [u8], options: Options) -> Bool {
  prefix = prefix_spelling(options)
  if prefix.is_empty() { return true }

  key.size >= prefix.size
    and is_same_key(key[..prefix.size], prefix, options)
    and (key.size == prefix.size or starts_step(key, prefix.size, options))
}

pub spec fn key_spelling(path: [Step], options: Options) -> [u8] {
  claim result.size >= prefix_spelling(options).size + path.size
  claim if options.for_headers { is_header_key(result) }
  claim if options.for_headers { has_no_underscore_after_prefix(result, options) }

  last = path.last() else return prefix_spelling(options)
  before = key_spelling(path[..path.size - 1], options)
  before + step_spelling(last, before.is_empty(), options)
}

spec fn step_spelling(step: Step, is_first: Bool, options: Options) -> [u8] {
  claim result.size > 0
  claim if options.for_headers { is_header_key(result) }

  if step is :index(index) and options.has_brackets() { return ['['] + decimal(index) + [']'] }

  if is_first { word(step, options) } else { options.joiner().bytes + word(step, options) }
}

// A step that isn't in brackets, without the separator before it.
spec fn word(step: Step, options: Options) -> [u8] {
  claim result.size > 0

  match step {
    :index(index) => decimal(index)
    :name(name) if options.for_headers => escapes.name_spelling(name)
    :name(name) => if is_plain(name, options) { name.bytes } else { ['"'] + doubled(name) + ['"'] }
  }
}

spec fn is_plain(name: [u8], options: Options) -> Bool {
  name.size > 0
    and name[0] != '"'
    and (options.has_brackets() or not is_digits(name))
    and every at in 0..name.size { not starts_step(name + options.joiner().bytes, at, options) }
}

spec fn is_digits(text: [u8]) -> Bool {
  every byte in text { '0' <= byte <= '9' }
}

spec fn doubled(name: [u8]) -> [u8] { name.replace(['"'], ['"', '"']) }

spec fn starts_step(key: [u8], at: Int, options: Options) -> Bool {
  (options.has_brackets() and key.get(at) == '[') or appears_at(key, options.joiner(), at)
}

// Whether `text` is at `at`, followed by another step or by the end of the key.
spec fn stands_at(key: [u8], at: Int, text: [u8], options: Options) -> Bool {
  appears_at(key, text, at)
    and (at + text.size == key.size or starts_step(key, at + text.size, options))
}

// The quoted name whose contents begin at `at`, and where its closing quote ends.
spec fn quoted_name(key: [u8], at: Int) -> ([u8], Int)? {
  decreases key.size - at

  if not (0 <= at <= key.size) { return none }
  quote = at + (try key[at..].find('"'))
  if key.get(quote + 1) != '"' { return (key[at..quote], quote + 1) }
  rest = try quoted_name(key, quote + 2)
  (key[at..quote] + ['"'] + rest.0, rest.1)
}

proof fn quoted_reads_back(key: [u8], at: Int, name: [u8]) {
  decreases name.size
  require appears_at(key, doubled(name), at)
  require key.get(at + doubled(name).size) == '"', key.get(at + doubled(name).size + 1) != '"'
  claim quoted_name(key, at) is some(found)
    and found.0 == name
    and found.1 == at + doubled(name).size + 1

  if name.find_bytes(['"']) is some(quote) {
    spec rest = name[quote + 1..]
    prove every i in 0..quote { name[i] != '"' } by { prove not appears_at(name, ['"'], i) }
    quoted_reads_back(key, at + quote + 2, rest)
  } else {
    prove every i in 0..name.size { name[i] != '"' } by { prove not appears_at(name, ['"'], i) }
  }
}

// In a path's key, each step stands just after the steps before it.
proof fn step_stands(path: [Step], count: Int, options: Options) {
  decreases path.size
  require 0 <= count < path.size
  claim stands_at(
    key_spelling(path, options),
    key_spelling(path[..count], options).size,
    step_spelling(path[count], key_spelling(path[..count], options).is_empty(), options),
    options,
  )

  spec before = path[..path.size - 1]
  if count < before.size { step_stands(before, count, options) }
}

pub proof fn written_key_is_mine(key: [u8], path: [Step], options: Options) {
  require is_same_key(key, key_spelling(path, options), options)
  claim is_mine_spec(key, options)

  prefix_comes_first(path, options)
}

proof fn prefix_comes_first(path: [Step], options: Options) {
  decreases path.size
  claim prefix_spelling(options).is_empty()
    or stands_at(key_spelling(path, options), 0, prefix_spelling(options), options)

  if path.size > 0 { prefix_comes_first(path[..path.size - 1], options) }
}

pub proof fn key_grows_with_path(path: [Step], depth: Int, options: Options) {
  require 0 <= depth <= path.size
  decreases path.size
  claim key_spelling(path[..depth], options).size <= key_spelling(path, options).size

  if depth < path.size { key_grows_with_path(path[..path.size - 1], depth, options) }
}
