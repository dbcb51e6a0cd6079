// The rules that take more than one call to state, and the harms that `restore` must never do.

part proofs/contents, proofs/order, proofs/round_trip

import json { Tree }
import ./flatdoc { Options, Pair, Problems, flatten, key_bytes, restore }
import ./flattening { Leaf, children, first_leaves, leaves, step_to }
import ./groups { Entry, below, is_consistent, missing_items, next_steps }
import ./keys { Step }
import ./nesting { entries_of, is_nesting, my_pairs }
import ./options { deepest }
import ./values

// Any document comes back as it was, whatever the options.
pub fn round_trip(document: Tree, options: Options) -> Tree fails Problems {
  claim succeeds and is_same(result, document)

  pairs = flatten(document, options)
  proof pairs_stand_for(document, pairs, options)
  restored = restore(pairs, options)
  proof nesting_is_unique(restored, document, entries_of(pairs, options), 0)
  restored
}

// It also comes back from a store that changed its keys' case, if they're headers, and that has any
// other pairs anywhere among them.
pub fn round_trip_among_others(
  document: Tree,
  copies: [Pair],
  store: [Pair],
  options: Options,
) -> ProofOnly<Bool> {
  claim result

  pairs = flatten(document, options)
  found = restored(store, options)
  spec is_stored =
    are_copies(copies, pairs, options) and my_pairs(store, options) == my_pairs(copies, options)
  proof if is_stored {
    pairs_stand_for(document, copies, options)

    // The store has the same entries as the copies, since only my pairs give any.
    prove entries_of(store, options) == entries_of(copies, options) by {
      others_are_skipped(copies, options)

      // The same goes for the store, whose pairs of mine are those of the copies.
      others_are_skipped(store, options)
    }

    if found is some(tree) {
      nesting_is_unique(tree, document, entries_of(store, options), 0)
    }
  }

  proof_only(not is_stored or (found is some(tree) and is_same(tree, document)))
}

pub spec fn are_copies(copies: [Pair], pairs: [Pair], options: Options) -> Bool {
  copies.size == pairs.size and every at, (key, value) in pairs {
    keys.is_same_key(copies[at].0, key, options) and copies[at].1 == value
  }
}

// A caller who asks first is told the size of the very keys that `flatten` then writes.
pub proof fn key_bytes_is_exact(document: Tree, options: Options) {
  claim key_bytes(document, options)
    == min(flatten(document, options).sum(pair => pair.0.size), 1 << 56)
}

// These claims don't use the definitions of a nesting, a contradiction or a missing item, so a slip
// in one of those can't hide here.
pub fn restore_does_no_harm(pairs: [Pair], options: Options) -> Tree fails Problems {
  // No pair of mine is dropped or overwritten: following its key leads to its value.
  claim if succeeds {
    every (key, value) in pairs {
      if keys.is_mine_spec(key, options) {
        keys.read_key(key, keys.prefix_spelling(options).size, options) returns path
          and value_at(result, path) == value
      }
    }
  }

  // However large the indexes, the document has no more than the values, a container for each step
  // of each key, and the allowed nulls. A container weighs 2.
  claim if succeeds {
    result.weight()
      <= 2 + weight_of(entries_of(pairs, options), 0) + min(options.max_missing_items, 10_000_000)
  }

  document = restore(pairs, options)
  spec entries = entries_of(pairs, options)
  proof pairs_are_entries(pairs, options)
  prove every entry in entries { value_at(document, entry.path) == entry.value } by {
    is_found(document, entries, 0, entry)
  }

  proof if not entries.is_empty() { weight_is_bounded(document, entries, 0) }
  document
}

pub spec fn value_at(tree: Tree, path: [Step]) -> Tree? {
  decreases path.size

  step = path.first() else return tree
  match step {
    :name(name) => value_at(try tree.member_named(name), path[1..])
    :index(index) => if tree is :list(items) {
      value_at(try items.get(index), path[1..])
    } else {
      none
    }
  }
}

pub spec fn weight_of(entries: [Entry], depth: Int) -> Int {
  entries.sum(entry => entry.value.weight() + 2 * max(entry.path.size - depth, 0))
}

// Reordering or repeating pairs changes neither the verdict nor the document, apart from the order
// of its objects' members.
pub fn order_is_ignored(pairs: [Pair], shuffled: [Pair], options: Options) -> ProofOnly<Bool> {
  claim if have_same_items(pairs, shuffled) { result }

  first = restored(pairs, options)
  second = restored(shuffled, options)
  proof if have_same_items(pairs, shuffled) {
    verdicts_agree(pairs, shuffled, options)
    if first is some(a) and second is some(b) {
      nestings_agree(a, b, entries_of(pairs, options), entries_of(shuffled, options), 0)
    }
  }

  proof_only(
    if first is some(a) and second is some(b) {
      is_alike(a, b)
    } else {
      first is none and second is none
    }
  )
}

fn restored(pairs: [Pair], options: Options) -> Tree? {
  restore(pairs, options) catch _ { none }
}

// Turning `bare_text` on doesn't change a value that could be read without it.
pub fn bare_text_reads_as_before(text: Str, options: Options) -> ProofOnly<Bool> {
  claim result

  before = value_of(text, Options { ..options, bare_text: false })
  after = value_of(text, Options { ..options, bare_text: true })
  proof_only(before is none or identical(before, after))
}

// Wherever `bare_text` changes how a value is written, it's a text, which is written as its own
// characters and comes back.
pub fn bare_text_comes_back(value: Tree, options: Options) -> Bool {
  claim result

  bare = Options { ..options, bare_text: true }
  written = text_of(value, bare)
  if written == text_of(value, Options { ..options, bare_text: false }) { return true }

  value is :text(text)
    and written == text
    and value_of(text, bare) is some(:text(found))
    and found == text
}

fn text_of(value: Tree, options: Options) -> Text? {
  values.write_value(value, options) catch _ { none }
}

fn value_of(text: Str, options: Options) -> Tree? {
  values.read_value(text, options) catch _ { none }
}

pub spec fn have_same_items<T: Exact>(xs: [T], ys: [T]) -> Bool {
  (every x in xs { ys.has(x) }) and every y in ys { xs.has(y) }
}

// Like `is_same`, but members may be in any order.
pub spec fn is_alike(a: Tree, b: Tree) -> Bool {
  match (a, b) {
    (:list(xs), :list(ys)) => xs.size == ys.size
      and every at in 0..xs.size { is_alike(xs[at], ys[at]) }
    (:object(xs), :object(ys)) => have_same_items(xs.names, ys.names)
      and every i, name in xs.names {
        every j, other in ys.names {
          if name == other { is_alike(xs.values[i], ys.values[j]) }
        }
      }
    else => a == b
  }
}

// The same values, items and members, in the same order. A claim can't use `==` for this, since
// that also compares the hash table that the json package keeps in each object.
pub spec fn is_same(a: Tree, b: Tree) -> Bool {
  match (a, b) {
    (:list(xs), :list(ys)) => xs.size == ys.size
      and every at in 0..xs.size { is_same(xs[at], ys[at]) }
    (:object(xs), :object(ys)) => xs.names == ys.names
      and every at in 0..xs.values.size { is_same(xs.values[at], ys.values[at]) }
    else => a == b
  }
}
