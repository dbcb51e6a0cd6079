// Why a document comes back: its pairs are read as its leaves, it's a nesting of those, and there's
// only one.

part of proved

proof fn pairs_stand_for(document: Tree, pairs: [Pair], options: Options) {
  require are_stored_leaves(pairs, flattening.leaves_of(document, options), options)

  spec entries = entries_of(pairs, options)
  claim nesting.is_acceptable(pairs, options) and is_nesting(document, entries, 0)

  pairs_read_back(pairs, flattening.leaves_of(document, options), options)
  if not pairs.is_empty() { leaves_nest(entries, document, [], options.max_depth) }
}

// Like `are_pairs_of`, but a header's key may be in any case.
spec fn are_stored_leaves(pairs: [Pair], all: [Leaf], options: Options) -> Bool {
  pairs.size == all.size and every at, leaf in all {
    keys.is_same_key(pairs[at].0, keys.key_spelling(leaf.path, options), options)
      and pairs[at].1 == leaf.value
  }
}

proof fn others_are_skipped(pairs: [Pair], options: Options) {
  decreases pairs.size
  claim entries_of(pairs, options) == entries_of(my_pairs(pairs, options), options)

  last = pairs.last() else return
  before = pairs[..pairs.size - 1]
  others_are_skipped(before, options)
  prove my_pairs(pairs, options)
    == my_pairs(before, options) + if keys.is_mine_spec(last.0, options) { [last] } else { [] }
}

spec fn are_entries_of(entries: [Entry], all: [Leaf]) -> Bool {
  entries.size == all.size and every at, leaf in all {
    entries[at].path == leaf.path and entries[at].value == leaf.value
  }
}

proof fn pairs_read_back(pairs: [Pair], all: [Leaf], options: Options) {
  require are_stored_leaves(pairs, all, options)
  require every leaf in all { leaf.path.size <= options.max_depth }
  decreases pairs.size
  claim are_entries_of(entries_of(pairs, options), all)

  if pairs.size > 0 {
    last = pairs.size - 1
    pairs_read_back(pairs[..last], all[..last], options)
    keys.written_key_is_mine(pairs[last].0, all[last].path, options)
  }
}

proof fn leaves_nest(entries: [Entry], tree: Tree, place: [Step], levels: Int) {
  require levels >= 0,
    place.size + levels <= deepest,
    are_entries_of(entries, leaves(tree, place, levels))
  decreases levels

  spec depth = place.size
  claim is_nesting(tree, entries, depth)
  claim is_consistent(entries, depth) and missing_items(entries, depth) == 0

  steps = next_steps(entries, depth)
  if levels > 0 and not children(tree).is_empty() {
    leaves_divide(entries, tree, place, levels, children(tree).size)
    prove every at, step in steps {
      is_nesting(children(tree)[at], below(entries, depth, step), depth + 1)
        and is_consistent(below(entries, depth, step), depth + 1)
        and missing_items(below(entries, depth, step), depth + 1) == 0
    } by {
      leaves_nest(below(entries, depth, step), children(tree)[at], place + [step], levels - 1)
    }

    prove groups.all_agree(entries, depth)
    groups.consistent_by_branch(entries, depth)
  }
}

// Dividing the leaves by their next step gives each child its own.
proof fn leaves_divide(entries: [Entry], tree: Tree, place: [Step], levels: Int, count: Int) {
  require levels > 0, 0 <= count <= children(tree).size
  require are_entries_of(entries, first_leaves(tree, place, levels, count))
  decreases count

  spec steps = next_steps(entries, place.size)
  claim steps.size == count and every at in 0..count { steps[at] == step_to(tree, at) }
  claim every at in 0..count {
    are_entries_of(
      below(entries, place.size, step_to(tree, at)),
      leaves(children(tree)[at], place + [step_to(tree, at)], levels - 1),
    )
  }

  if count > 0 {
    step = step_to(tree, count - 1)
    cut = first_leaves(tree, place, levels, count - 1).size
    leaves_divide(entries[..cut], tree, place, levels, count - 1)
    new_branch(entries[..cut], entries[cut..], place.size, step)
  }
}

proof fn new_branch(front: [Entry], back: [Entry], depth: Int, step: Step) {
  require back.size > 0, every entry in back { entry.path.get(depth) == step }
  require not next_steps(front, depth).has(step)
  decreases back.size
  claim next_steps(front + back, depth) == next_steps(front, depth) + [step]
  claim every other: Step {
    below(front + back, depth, other)
      == if other == step { back } else { below(front, depth, other) }
  }

  if back.size > 1 { new_branch(front, back[..back.size - 1], depth, step) }
}

proof fn nesting_is_unique(a: Tree, b: Tree, entries: [Entry], depth: Int) {
  require is_nesting(a, entries, depth), is_nesting(b, entries, depth)
  decreases deepest - depth
  claim is_same(a, b)

  if a == b {
    same_as_itself(a)
    return
  }

  if depth >= deepest { return }
  steps = next_steps(entries, depth)
  if a is :list(xs) and b is :list(ys) {
    prove every at in 0..xs.size { is_same(xs[at], ys[at]) } by {
      if steps.has(:index(at)) {
        nesting_is_unique(xs[at], ys[at], below(entries, depth, :index(at)), depth + 1)
      }
    }
  }

  if a is :object(xs) and b is :object(ys) {
    prove every at in 0..steps.size { is_same(xs.values[at], ys.values[at]) } by {
      nesting_is_unique(xs.values[at], ys.values[at], below(entries, depth, steps[at]), depth + 1)
    }
  }
}

proof fn same_as_itself(tree: Tree) {
  decreases tree.weight()
  claim is_same(tree, tree)

  prove every child in children(tree) { is_same(child, child) } by { same_as_itself(child) }
}
