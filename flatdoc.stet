// Turns a nested document into flat pairs of keys and values, and back.

pub module

import json { Tree }
import ./keys
import ./nesting
import ./options as settings
import ./problems

pub type Options = settings.Options
pub type Separator = settings.Separator
pub type IndexStyle = settings.IndexStyle
pub type Depth = settings.Depth

pub type Problems = problems.Problems
pub type BadKey = problems.BadKey
pub type KeyFault = keys.KeyFault
pub type Contradiction = problems.Contradiction
pub type Gap = problems.Gap

// A key and the value at it. The value is null, a Bool, a number, a text, `[]` or `{}`, except at
// the depth limit, where it's all that lies below.
pub type Pair = (Text, Tree)

// Returns the document's pairs, in the document's order. `{}` has none, and any other document
// without members or items has one, whose key is empty.
pub fn flatten(document: Tree, options: Options = Options {}) -> List<Pair> {
  var pairs = List<Pair>(), key = ""
  if document is :object(members) and members.names.is_empty() { return pairs }

  add_pairs(edit pairs, edit key, document, options.max_depth, options)
  pairs
}

// Rebuilds a document from pairs in any order, or fails with all that's wrong with them. An
// object's members come in the order in which the pairs first mention them.
pub fn restore(pairs: [Pair], options: Options = Options {}) -> Tree fails Problems {
  nesting.restore(pairs, options)
}

// Adds the pairs of `value`, which is at `key`, and leaves `key` as it was.
fn add_pairs(edit pairs: List<Pair>, edit key: Text, value: Tree, levels: Size, options: Options) {
  key_size = key.size
  match value {
    :list(items) if levels > 0 and not items.is_empty() => {
      for index, item in items {
        keys.add_step(edit key, :index(index), options)
        add_pairs(edit pairs, edit key, item, levels - 1, options)
        key.truncate(key_size)
      }
    }
    :object(members) if levels > 0 and not members.names.is_empty() => {
      for at, name in members.names {
        keys.add_step(edit key, :name(name), options)
        add_pairs(edit pairs, edit key, members.values[at], levels - 1, options)
        key.truncate(key_size)
      }
    }
    else => pairs.push((key, value))
  }
}
