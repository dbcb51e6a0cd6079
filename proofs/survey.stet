// What a survey's reports say.

part of survey

// Whenever two entries contradict each other, one report names both.
pub spec fn are_reported(group: [Entry], depth: Int, reports: [Contradiction]) -> Bool {
  every x in group {
    every y in group {
      if contradict(x, y, depth) { are_named_together(x, y, reports) }
    }
  }
}

pub spec fn are_named_together(x: Entry, y: Entry, reports: [Contradiction]) -> Bool {
  any report in reports { names(report, x.key) and names(report, y.key) }
}

pub spec fn names(report: Contradiction, key: Str) -> Bool {
  report.as_value.has(key) or report.as_list.has(key) or report.as_object.has(key)
}

proof fn reported_by_branch(group: [Entry], depth: Int, reports: [Contradiction]) {
  require groups.all_agree(group, depth)
  require every step in groups.next_steps(group, depth) {
    are_reported(below(group, depth, step), depth + 1, reports)
  }

  claim are_reported(group, depth, reports)

  prove every x in group {
    every y in group {
      if contradict(x, y, depth) { are_named_together(x, y, reports) }
    }
  } by {
    if x.path.get(depth) is some(step) and y.path.get(depth) == step {
      inner = below(group, depth, step)
      prove inner.has(x) and inner.has(y) and are_reported(inner, depth + 1, reports)
    }
  }
}
