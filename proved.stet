// The rules that take more than one call to state.

part proofs/round_trip

import json { Tree }
import ./flatdoc { Options, Pair, Problems, flatten, restore }
import ./flattening { Leaf, children, first_leaves, leaves, step_to }
import ./groups { Entry, below, is_consistent, missing_items, next_steps }
import ./keys { Step }
import ./nesting { entries_of, is_nesting }
import ./options { deepest }

// Any document comes back as it was, whatever the options.
pub fn round_trip(document: Tree, options: Options) -> Tree fails Problems {
  claim succeeds and is_same(result, document)

  pairs = flatten(document, options)
  proof pairs_stand_for(document, pairs, options)
  restored = restore(pairs, options)
  proof nesting_is_unique(restored, document, entries_of(pairs, options), 0)
  restored
}

// The same values, items and members, in the same order. A claim can't use `==` for this, since
// that also compares the hash table that the json package keeps in each object.
pub spec fn is_same(a: Tree, b: Tree) -> Bool {
  match (a, b) {
    (:list(xs), :list(ys)) => xs.size == ys.size
      and every at in 0..xs.size { is_same(xs[at], ys[at]) }
    (:object(xs), :object(ys)) => xs.names == ys.names
      and every at in 0..xs.values.size { is_same(xs.values[at], ys.values[at]) }
    else => a == b
  }
}
