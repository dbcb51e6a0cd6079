// Which document some entries stand for.

part of nesting

pub spec fn my_pairs(pairs: [(Text, Tree)], options: Options) -> [(Text, Tree)] {
  pairs.filter(pair => keys.is_mine_spec(pair.0, options))
}

// Those of my pairs whose keys can be read, with their paths.
pub spec fn entries_of(pairs: [(Text, Tree)], options: Options) -> [Entry] {
  claim result.size <= my_pairs(pairs, options).size

  // An entry borrows straight from `pairs`. If the pair is given a name first, that borrow dangles
  // when `stet test --coverage` runs this function.
  if pairs.is_empty() { return [] }
  last = pairs.size - 1
  earlier = entries_of(pairs[..last], options)
  if not keys.is_mine_spec(pairs[last].0, options) { return earlier }

  prefix_size = keys.prefix_spelling(options).size
  path = keys.read_key(pairs[last].0, prefix_size, options) catch _ { return earlier }
  earlier + [Entry { key: pairs[last].0, path, value: pairs[last].1 }]
}

// All my keys can be read, no two contradict each other, and the allowance covers all the gaps.
pub spec fn is_acceptable(pairs: [(Text, Tree)], options: Options) -> Bool {
  entries = entries_of(pairs, options)
  entries.size == my_pairs(pairs, options).size
    and is_consistent(entries, 0)
    and missing_items(entries, 0) <= min(options.max_missing_items, 10_000_000)
}

// Whether `tree` has just what the group's entries put at their place, with null for any missing
// item, and with members in the order in which they're first mentioned.
pub spec fn is_nesting(tree: Tree, group: [Entry], depth: Int) -> Bool {
  decreases deepest - depth

  steps = next_steps(group, depth)
  if steps.is_empty() and not group.is_empty() { return tree == group[0].value }
  if depth >= deepest { return tree is :object(fields) and fields.names.is_empty() }

  if groups.size_for(steps) > 0 {
    tree is :list(items) and items.size == groups.size_for(steps) and every index, item in items {
      if steps.has(:index(index)) {
        is_nesting(item, below(group, depth, :index(index)), depth + 1)
      } else {
        item is :null
      }
    }
  } else {
    tree is :object(fields) and fields.names.size == steps.size and every at, step in steps {
      step == :name(fields.names[at])
        and is_nesting(fields.values[at], below(group, depth, step), depth + 1)
    }
  }
}

spec fn can_nest(group: [Entry], depth: Int, fills_gaps: Bool) -> Bool {
  is_consistent(group, depth) and (fills_gaps or missing_items(group, depth) == 0)
}

spec fn have_distinct_steps(children: [Child]) -> Bool {
  every j in 0..children.size {
    every i in 0..j { children[i].step != children[j].step }
  }
}
