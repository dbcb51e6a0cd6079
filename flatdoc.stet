// Turns a nested document into flat pairs of keys and values, and back.

pub module

// Keys come from outside, so no index, slice or sum may be left to a test at run time.
must only panic explicitly

import json { Tree }
import ./flattening { are_pairs_of, key_bytes_of, leaves_of }
import ./groups { is_consistent }
import ./keys { has_no_underscore_after_prefix, is_header_key }
import ./nesting { entries_of, is_acceptable, is_nesting }
import ./options as settings
import ./problems
import ./survey { are_reported, size_of_gaps, size_of_keys }
import ./values { is_printable }

pub type Options = settings.Options
pub type Separator = settings.Separator
pub type IndexStyle = settings.IndexStyle
pub type Depth = settings.Depth

pub type Problems = problems.Problems
pub type BadKey = problems.BadKey
pub type KeyFault = problems.KeyFault
pub type BadValue = problems.BadValue
pub type ValueFault = values.ValueFault
pub type Contradiction = problems.Contradiction
pub type Gap = problems.Gap

// A key and the value at it. The value is null, a Bool, a number, a text, `[]` or `{}`, except at
// the depth limit, where it's all that lies below.
pub type Pair = (Text, Tree)

// A key and its value as JSON, for a store that holds only text.
pub type TextPair = (Text, Text)

// Returns the document's pairs, in the document's order. `{}` has none, and any other document
// without members or items has one, whose key is just the prefix.
pub fn flatten(document: Tree, options: Options = Options {}) -> List<Pair> {
  claim terminates
  claim never panics except ["deep recursion"]

  // There's one pair for each leaf, in order, with the key of that leaf's path.
  claim are_pairs_of(result, leaves_of(document, options), options)

  // A key has only characters that a header's name keeps, whatever the document and the prefix.
  claim if options.for_headers {
    every pair in result { is_header_key(pair.0) }
  }

  // A server that treats `_` and `-` as one can't rename a member.
  claim if options.for_headers {
    every pair in result { has_no_underscore_after_prefix(pair.0, options) }
  }

  flattening.flatten(document, options)
}

// Returns the total size, in UTF-8 bytes, of the keys that `flatten` would write, counted up to
// 2^56. It doesn't write them, so ask this first of a document that you don't trust.
pub fn key_bytes(document: Tree, options: Options = Options {}) -> Size {
  claim terminates
  claim never panics except ["deep recursion"]
  claim result == min(key_bytes_of(leaves_of(document, options), options), 1 << 56)

  flattening.key_bytes(document, options)
}

// Rebuilds a document from pairs in any order, or fails with all that's wrong with them. An
// object's members come in the order in which the pairs first mention them. With a prefix, the
// pairs that aren't under it are skipped.
pub fn restore(pairs: [Pair], options: Options = Options {}) -> Tree fails Problems {
  spec entries = entries_of(pairs, options)
  claim terminates
  claim never panics except ["deep recursion", "deep values"]

  // Pairs are accepted exactly when every key under the prefix can be read, no two contradict each
  // other, and the allowance covers the gaps of all lists together.
  claim succeeds == is_acceptable(pairs, options)

  // The document has just what the pairs give, and null for each missing item.
  claim if succeeds { is_nesting(result, entries, 0) }

  // A refusal gives a reason, and any two keys that contradict each other are in one report.
  claim if fails found {
    not found.is_empty() and are_reported(entries, 0, found.contradictions)
  }

  // No contradiction is reported unless there is one.
  claim if fails found and is_consistent(entries, 0) { found.contradictions.is_empty() }

  // The gaps' places are together no longer than the keys.
  claim if fails found { size_of_gaps(found.gaps) <= size_of_keys(entries, options) }

  nesting.restore(pairs, options, [])
}

// Like `flatten`, but writes each value as JSON, so that `1` and `"1"` stay apart. It fails instead
// of writing a value that couldn't be read back: one of 1 GiB, or deeper than `max_value_depth`.
// With `bare_text`, a text goes without its quotes wherever it safely can.
pub fn flatten_to_text(document: Tree, options: Options = Options {}) -> List<TextPair>
    fails BadValue {
  claim if succeeds and options.for_headers {
    every pair in result { is_header_key(pair.0) and is_printable(pair.1) }
  }

  claim if succeeds and options.for_headers {
    every pair in result { has_no_underscore_after_prefix(pair.0, options) }
  }

  var pairs = List<TextPair>()
  for (key, value) in take flatten(document, options) {
    text = values.write_value(value, options) catch fault { fail BadValue { key, fault } }
    pairs.push((key, text))
  }

  pairs
}

// Like `restore`, but reads each value as JSON, and refuses one that's deeper than
// `max_value_depth`. With `bare_text`, a value that isn't JSON is a text, just as it's given.
pub fn restore_from_text(pairs: [TextPair], options: Options = Options {}) -> Tree fails Problems {
  // No value of mine that reaches 1 GiB is accepted, whatever it holds.
  claim if succeeds {
    every (key, text) in pairs {
      if keys.is_mine_spec(key, options) { text.size < 1 << 30 }
    }
  }

  prefix = keys.write_prefix(options)
  var parsed = List<Pair>(), bad_values = List<BadValue>()
  for at, (key, text) in pairs {
    invariant every pair in pairs[..at] {
      if bad_values.is_empty() and keys.is_mine_spec(pair.0, options) { pair.1.size < 1 << 30 }
    }

    // A value that isn't mine mustn't be read or reported, so this can't be left to
    // `nesting.restore`, which gets the values once they're read.
    if not keys.is_mine(key, prefix, options) { continue }

    value = values.read_value(text, options) catch fault {
      bad_values.push(BadValue { key, fault })
      Tree.null  // No document is returned now, but the key still has to be checked.
    }

    parsed.push((key, value))
  }

  nesting.restore(parsed, options, bad_values)
}
