// Shares pairs out among a place's members or items. A place is judged with all of its pairs in
// hand, so their order can't affect the verdict.

part proofs/groups

import json { Tree }
import ./keys { Step }
import ./options { deepest }

// A pair whose key has been read.
pub data Entry { key: Str, path: List<Step>, value: read Tree } where path.size <= deepest

// The entries at or below one place. It goes with a depth, which is the number of steps to there.
pub type Group = List<read Entry>

// A group's entries by the step that they take next, in the order in which those are first taken.
pub type Branches = Map<read Step, Group>

// What an entry takes a place to be.
pub type Role = value | list | object

pub fn Entry.role(self, depth: Size) -> Role {
  match @path.get(depth) {
    none => :value
    some(:index(_)) => :list
    some(:name(_)) => :object
  }
}

// A pair that's merely repeated has only one meaning, so it contradicts nothing.
pub fn is_contradictory(group: [read Entry], depth: Size) -> Bool {
  claim result == not all_agree(group, depth)

  first = group.first() else return false
  role = first.role(depth)
  group[1..].any(
    entry => entry.role(depth) != role or (role is :value and entry.value != first.value)
  )
}

pub fn divide(group: [read Entry], depth: Size) -> Branches {
  claim are_branches(result, group, depth)

  var branches = Branches()
  for at, entry in group {
    invariant are_branches(branches, group[..at], depth)

    if entry.path.get(depth) is some(step) { branches.get_or_insert(step, []).push(entry) }
  }

  branches
}

// The size of the shortest list that has each of these indexes, which is 0 if they're all names.
pub fn list_size(branches: Branches) -> Int {
  claim 0 <= result <= (1 << 56) + 1
  claim result == size_for(branches.keys())

  var size = 0
  for step, _ in branches {
    if step is :index(index) { size = max(size, index + 1) }
  }

  size
}
