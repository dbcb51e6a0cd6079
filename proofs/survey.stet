// What a survey's reports say.

part of survey

// Whenever two entries contradict each other, one report names both.
pub spec fn are_reported(group: [Entry], depth: Int, reports: [Contradiction]) -> Bool {
  every x in group {
    every y in group {
      if contradict(x, y, depth) { are_named_together(x, y, reports) }
    }
  }
}

pub spec fn are_named_together(x: Entry, y: Entry, reports: [Contradiction]) -> Bool {
  any report in reports { names(report, x.key) and names(report, y.key) }
}

pub spec fn names(report: Contradiction, key: Str) -> Bool {
  report.as_value.has(key) or report.as_list.has(key) or report.as_object.has(key)
}

// The bytes in the gaps' places, and one more for each gap.
pub spec fn size_of_gaps(gaps: [Gap]) -> Int { gaps.sum(gap => gap.place.size + 1) }

// The same for the entries' keys, as `flatten` would spell them.
pub spec fn size_of_keys(group: [Entry], options: Options) -> Int {
  group.sum(entry => keys.key_spelling(entry.path, options).size + 1)
}

proof fn keys_by_branch(group: [Entry], depth: Int, options: Options) {
  spec steps = groups.next_steps(group, depth)
  claim steps.sum(step => size_of_keys(below(group, depth, step), options))
    <= size_of_keys(group, options)

  groups.sum_by_branch(
    group,
    depth,
    steps,
    entry => keys.key_spelling(entry.path, options).size + 1,
  )
}

proof fn reported_by_branch(group: [Entry], depth: Int, reports: [Contradiction]) {
  require groups.all_agree(group, depth)
  require every step in groups.next_steps(group, depth) {
    are_reported(below(group, depth, step), depth + 1, reports)
  }

  claim are_reported(group, depth, reports)
}
