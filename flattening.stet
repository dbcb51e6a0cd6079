// Walks a document, and writes a pair for each of its leaves, or just measures their keys.

part proofs/flattening

import json { Tree }
import ./keys { Step, key_spelling }
import ./options { Options }

// The keys' bytes are counted up to here, which is far more than any machine holds.
const max_count = 1 << 56

pub fn flatten(document: Tree, options: Options) -> List<(Text, Tree)> {
  claim are_pairs_of(result, leaves_of(document, options), options)

  if has_no_pairs(document) { return [] }

  var pairs = List<(Text, Tree)>(), key = keys.write_prefix(options)
  add_pairs(edit pairs, edit key, proof_only([]), document, options.max_depth, options)
  pairs
}

fn has_no_pairs(document: Tree) -> Bool {
  document is :object(members) and members.names.is_empty()
}

// Adds the pairs of `value`, which is at `key`, and leaves `key` as it was.
fn add_pairs(
  edit pairs: List<(Text, Tree)>,
  edit key: Text,
  place: ProofOnly<List<Step>>,
  value: Tree,
  levels: Size,
  options: Options,
) {
  proved require key.bytes == key_spelling(place, options)
  claim key == old key
  claim (old pairs).is_prefix_of(pairs)
  claim are_pairs_of(pairs[old pairs.size..], leaves(value, place, levels), options)

  key_size = key.size
  match value {
    :list(items) if levels > 0 and not items.is_empty() => {
      for index, item in items {
        invariant key == old key and (old pairs).is_prefix_of(pairs)
        invariant are_pairs_of(
          pairs[old pairs.size..],
          first_leaves(value, place, levels, index),
          options,
        )

        keys.add_step(edit key, :index(index), options)
        add_pairs(
          edit pairs,
          edit key,
          proof_only(place + [Step.index(index)]),
          item,
          levels - 1,
          options,
        )
        key.truncate(key_size)
      }
    }
    :object(members) if levels > 0 and not members.names.is_empty() => {
      for at, name in members.names {
        invariant key == old key and (old pairs).is_prefix_of(pairs)
        invariant are_pairs_of(
          pairs[old pairs.size..],
          first_leaves(value, place, levels, at),
          options,
        )

        keys.add_step(edit key, :name(name), options)
        add_pairs(
          edit pairs,
          edit key,
          proof_only(place + [Step.name(name)]),
          members.values[at],
          levels - 1,
          options,
        )
        key.truncate(key_size)
      }
    }
    else => pairs.push((key, value))
  }
}

pub fn key_bytes(document: Tree, options: Options) -> Size {
  claim result == min(key_bytes_of(leaves_of(document, options), options), max_count)

  if has_no_pairs(document) { return 0 }

  prefix = keys.write_prefix(options)
  key_bytes_below(prefix.size, proof_only([]), document, options.max_depth, options)
}

// The size of the keys that `add_pairs` writes for `value`, if its own key has `key_size` bytes.
fn key_bytes_below(
  key_size: Size,
  place: ProofOnly<List<Step>>,
  value: Tree,
  levels: Size,
  options: Options,
) -> Size {
  proved require key_size == min(key_spelling(place, options).size, max_count)
  claim result == min(key_bytes_of(leaves(value, place, levels), options), max_count)

  inner: [Tree] = match value {
    :list(items) => items
    :object(members) => members.values
    else => return key_size
  }

  if levels == 0 or inner.is_empty() { return key_size }

  var total: Size = 0
  for at, child in inner {
    invariant total == min(key_bytes_of(first_leaves(value, place, levels, at), options), max_count)

    step: Step = if value is :object(members) { :name(members.names[at]) } else { :index(at) }
    child_key_size = min(key_size + keys.step_size(step, key_size == 0, options), max_count)
    more = key_bytes_below(child_key_size, proof_only(place + [step]), child, levels - 1, options)
    total = min(total + more, max_count)
  }

  total
}
