// Why a restored document has each pair's value, and little else.

part of proved

proof fn pairs_are_entries(pairs: [Pair], options: Options) {
  require entries_of(pairs, options).size == my_pairs(pairs, options).size
  decreases pairs.size

  spec entries = entries_of(pairs, options)
  claim every (key, value) in pairs {
    if keys.is_mine_spec(key, options) {
      keys.read_key(key, keys.prefix_spelling(options).size, options) returns path
        and any entry in entries { entry.path == path and entry.value == value }
    }
  }

  if pairs.size > 0 { pairs_are_entries(pairs[..pairs.size - 1], options) }
}

proof fn is_found(tree: Tree, group: [Entry], depth: Int, entry: Entry) {
  require is_nesting(tree, group, depth),
    is_consistent(group, depth),
    group.has(entry),
    0 <= depth <= entry.path.size
  decreases entry.path.size - depth
  claim value_at(tree, entry.path[depth..]) == entry.value

  groups.consistent_by_branch(group, depth)
  step = entry.path.get(depth) else return
  inner = below(group, depth, step)
  if tree is :list(items) and step is :index(index) {
    is_found(items[index], inner, depth + 1, entry)
  }

  if tree is :object(fields) and next_steps(group, depth).find(step) is some(at) {
    is_found(fields.values[at], inner, depth + 1, entry)
  }
}

proof fn weight_is_bounded(tree: Tree, group: [Entry], depth: Int) {
  require is_nesting(tree, group, depth), is_consistent(group, depth), not group.is_empty()
  decreases deepest - depth
  claim tree.weight() <= weight_of(group, depth) + missing_items(group, depth)

  steps = next_steps(group, depth)
  if steps.is_empty() { return }

  groups.consistent_by_branch(group, depth)
  branches_weigh_less(group, depth)
  if tree is :list(items) {
    prove every step in steps {
      step is :index(index) and items[index].weight() <= most_below(group, depth, step)
    } by {
      if step is :index(index) {
        weight_is_bounded(items[index], below(group, depth, step), depth + 1)
      }
    }

    list_weight(items, steps, step => most_below(group, depth, step))
  }

  if tree is :object(fields) {
    prove every at, step in steps {
      fields.values[at].weight() <= most_below(group, depth, step)
    } by {
      weight_is_bounded(fields.values[at], below(group, depth, step), depth + 1)
    }

    prove fields.values.sum(value => value.weight())
      <= steps.sum(step => most_below(group, depth, step))
  }
}

proof fn branches_weigh_less(group: [Entry], depth: Int) {
  spec steps = next_steps(group, depth)

  require not steps.is_empty(), depth < deepest

  claim 2
      + steps.sum(step => most_below(group, depth, step))
      + max(groups.size_for(steps) - steps.size, 0)
    <= weight_of(group, depth) + missing_items(group, depth)

  prove every step in steps {
    weight_of(below(group, depth, step), depth + 1) + 2
      <= weight_of(below(group, depth, step), depth)
  } by {
    one_level_up(below(group, depth, step), depth)
  }

  groups.sum_by_branch(
    group,
    depth,
    steps,
    entry => entry.value.weight() + 2 * max(entry.path.size - depth, 0),
  )
  prove steps.sum(step => weight_of(below(group, depth, step), depth)) <= weight_of(group, depth)
  prove steps.sum(step => weight_of(below(group, depth, step), depth + 1)) + 2
    <= weight_of(group, depth)
  spec missing = steps.sum(step => missing_items(below(group, depth, step), depth + 1))
  prove missing_items(group, depth) == max(groups.size_for(steps) - steps.size, 0) + missing
  prove steps.sum(step => most_below(group, depth, step))
    == steps.sum(step => weight_of(below(group, depth, step), depth + 1)) + missing
}

spec fn most_below(group: [Entry], depth: Int, step: Step) -> Int {
  weight_of(below(group, depth, step), depth + 1)
    + missing_items(below(group, depth, step), depth + 1)
}

proof fn one_level_up(group: [Entry], depth: Int) {
  require every entry in group { entry.path.size > depth }
  claim weight_of(group, depth + 1) + 2 * group.size == weight_of(group, depth)
}

proof fn list_weight(items: [Tree], steps: [Step], most: fn(Step) -> Int) {
  require every j in 0..steps.size {
    every i in 0..j { steps[i] != steps[j] }
  }

  require every step in steps {
    step is :index(index) and index < items.size and items[index].weight() <= most(step)
  }

  require every index, item in items {
    item is :null or any step in steps { step is :index(given) and given == index }
  }

  decreases steps.size
  claim items.sum(item => item.weight()) <= steps.sum(most) + items.size - steps.size

  if steps.last() is some(:index(index)) {
    list_weight(items.with_item_at(index, :null), steps[..steps.size - 1], most)
  }
}
