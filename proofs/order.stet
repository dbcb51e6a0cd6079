// Why the order of pairs doesn't matter: each branch of a group gets the same entries.

part of proved

proof fn verdicts_agree(xs: [Pair], ys: [Pair], options: Options) {
  require have_same_items(xs, ys)
  claim have_same_items(entries_of(xs, options), entries_of(ys, options))
  claim nesting.is_acceptable(xs, options) == nesting.is_acceptable(ys, options)

  entries_are_pairs(xs, options)
  entries_are_pairs(ys, options)
  counts_agree(entries_of(xs, options), entries_of(ys, options), 0)
}

proof fn entries_are_pairs(pairs: [Pair], options: Options) {
  decreases pairs.size

  spec entries = entries_of(pairs, options)
  claim every entry in entries {
    any pair in pairs { entries_of([pair], options) == [entry] }
  }

  claim every pair in pairs {
    if entries_of([pair], options).first() is some(entry) { entries.has(entry) }
  }

  claim (entries.size == my_pairs(pairs, options).size) == every pair in pairs {
    if keys.is_mine_spec(pair.0, options) { entries_of([pair], options).size == 1 }
  }

  if pairs.last() is some(last) { entries_are_pairs(pairs[..pairs.size - 1], options) }
}

proof fn branches_agree(xs: [Entry], ys: [Entry], depth: Int) {
  require have_same_items(xs, ys)
  claim have_same_items(next_steps(xs, depth), next_steps(ys, depth))
  claim groups.size_for(next_steps(xs, depth)) == groups.size_for(next_steps(ys, depth))
  claim every step: Step {
    have_same_items(below(xs, depth, step), below(ys, depth, step))
  }
}

proof fn counts_agree(xs: [Entry], ys: [Entry], depth: Int) {
  require have_same_items(xs, ys)
  decreases deepest - depth
  claim missing_items(xs, depth) == missing_items(ys, depth)

  if depth >= deepest { return }
  branches_agree(xs, ys, depth)
  steps = next_steps(xs, depth)
  prove every step in steps {
    missing_items(below(xs, depth, step), depth + 1)
      == missing_items(below(ys, depth, step), depth + 1)
  } by {
    counts_agree(below(xs, depth, step), below(ys, depth, step), depth + 1)
  }

  prove is_permutation(steps, next_steps(ys, depth))
  permutation_sum(
    steps,
    next_steps(ys, depth),
    step => missing_items(below(ys, depth, step), depth + 1),
  )
}

proof fn nestings_agree(a: Tree, b: Tree, xs: [Entry], ys: [Entry], depth: Int) {
  require have_same_items(xs, ys),
    is_consistent(xs, depth),
    is_nesting(a, xs, depth),
    is_nesting(b, ys, depth)
  decreases deepest - depth
  claim is_alike(a, b)

  branches_agree(xs, ys, depth)
  groups.consistent_by_branch(xs, depth)
  steps = next_steps(xs, depth)
  if steps.is_empty() and not xs.is_empty() {
    like_itself(a)
    return
  }

  if depth >= deepest { return }
  if a is :list(these) and b is :list(those) {
    prove every at in 0..these.size { is_alike(these[at], those[at]) } by {
      if steps.has(:index(at)) {
        nestings_agree(
          these[at],
          those[at],
          below(xs, depth, :index(at)),
          below(ys, depth, :index(at)),
          depth + 1,
        )
      }
    }
  }

  if a is :object(these) and b is :object(those) {
    prove have_same_items(these.names, those.names)
    prove every i, name in these.names {
      every j, other in those.names {
        if name == other { is_alike(these.values[i], those.values[j]) }
      }
    } by {
      nestings_agree(
        these.values[i],
        those.values[j],
        below(xs, depth, steps[i]),
        below(ys, depth, steps[i]),
        depth + 1,
      )
    }
  }
}

proof fn like_itself(tree: Tree) {
  decreases tree.weight()
  claim is_alike(tree, tree)

  prove every child in children(tree) { is_alike(child, child) } by { like_itself(child) }
}
