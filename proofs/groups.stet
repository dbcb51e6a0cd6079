// What it means for entries to contradict one another, and how that follows a group's branches.

part of groups

// Whether two entries whose paths meet at `depth` can't both be right about that place.
pub spec fn disagree(x: Entry, y: Entry, depth: Int) -> Bool {
  match (x.path.get(depth), y.path.get(depth)) {
    (none, none) => x.value != y.value
    (some(:index(_)), some(:index(_))) | (some(:name(_)), some(:name(_))) => false
    else => true
  }
}

// Whether they disagree about that place, or about a deeper one that both paths lead to.
pub spec fn contradict(x: Entry, y: Entry, depth: Int) -> Bool {
  decreases x.path.size - depth

  if x.path.get(depth) is some(step) and y.path.get(depth) == step {
    return contradict(x, y, depth + 1)
  }

  disagree(x, y, depth)
}

pub spec fn is_consistent(group: [Entry], depth: Int) -> Bool {
  every x in group {
    every y in group { not contradict(x, y, depth) }
  }
}

// The entries that take this step next.
pub spec fn below(group: [Entry], depth: Int, step: Step) -> [Entry] {
  group.filter(entry => entry.path.get(depth) == step)
}

// The steps that are taken next, each once, in the order in which they're first taken.
pub spec fn next_steps(group: [Entry], depth: Int) -> [Step] {
  claim every step in result {
    any entry in group { entry.path.get(depth) == step }
  }

  claim every entry in group {
    if entry.path.get(depth) is some(step) { result.has(step) }
  }

  claim every j in 0..result.size {
    every i in 0..j { result[i] != result[j] }
  }

  last = group.last() else return []
  earlier = next_steps(group[..group.size - 1], depth)
  if last.path.get(depth) is some(step) and not earlier.has(step) {
    earlier + [step]
  } else {
    earlier
  }
}

pub spec fn are_branches(branches: Branches, group: [Entry], depth: Int) -> Bool {
  branches.keys() == next_steps(group, depth)
    and every step, inner in branches { inner == below(group, depth, step) }
}

pub spec fn all_agree(group: [Entry], depth: Int) -> Bool {
  every x in group {
    every y in group { not disagree(x, y, depth) }
  }
}

pub proof fn consistent_by_branch(group: [Entry], depth: Int) {
  spec branches_are = every step in next_steps(group, depth) {
    is_consistent(below(group, depth, step), depth + 1)
  }

  claim is_consistent(group, depth) == (all_agree(group, depth) and branches_are)

  if is_consistent(group, depth) {
    prove every step in next_steps(group, depth) {
      is_consistent(below(group, depth, step), depth + 1)
    } by {
      inner = below(group, depth, step)
      prove every x in inner {
        every y in inner { not contradict(x, y, depth + 1) }
      } by {
        prove not contradict(x, y, depth)
      }
    }
  }
}

// The size of the shortest list that has each index among these steps.
pub spec fn size_for(steps: [Step]) -> Int {
  claim every step in steps {
    if step is :index(index) { index < result }
  }

  claim result == 0 or any step in steps { step is :index(index) and result == index + 1 }

  last = steps.last() else return 0
  max(size_for(steps[..steps.size - 1]), if last is :index(index) { index + 1 } else { 0 })
}

// How many items no entry gives, in all the lists at or below the group's place.
pub spec fn missing_items(group: [Entry], depth: Int) -> Int {
  decreases deepest - depth
  claim result >= 0

  if depth >= deepest { return 0 }
  steps = next_steps(group, depth)
  max(size_for(steps) - steps.size, 0)
    + steps.sum(step => missing_items(below(group, depth, step), depth + 1))
}

// No entry is in two branches.
pub proof fn sum_by_branch(group: [Entry], depth: Int, steps: [Step], f: fn(Entry) -> Int) {
  require every j in 0..steps.size {
    every i in 0..j { steps[i] != steps[j] }
  }

  decreases steps.size
  claim steps.sum(step => below(group, depth, step).sum(f))
    == group.sum(entry => if entry.path.get(depth) is some(step) and steps.has(step) {
      f(entry)
    } else {
      0
    })

  if steps.size > 0 { sum_by_branch(group, depth, steps[..steps.size - 1], f) }
}
