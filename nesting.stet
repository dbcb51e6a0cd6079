// Rebuilds a document from the top down.

part proofs/nesting

import json { Tree }
import ./groups { Entry, Group, below, is_consistent, missing_items, next_steps }
import ./keys { Step }
import ./options { Options, deepest }
import ./problems { BadKey, BadValue, Problems }
import ./survey { are_reported, size_of_gaps, size_of_keys, survey }

// A member or an item, and the step that leads to it.
type Child { step: read Step, value: Tree }

// The caller has already met the `bad_values`, which are to be reported with the other problems.
pub fn restore(pairs: [(Text, Tree)], options: Options, take bad_values: List<BadValue>) -> Tree
    fails Problems {
  spec all = entries_of(pairs, options)
  claim succeeds == ((old bad_values).is_empty() and is_acceptable(pairs, options))
  claim if succeeds { is_nesting(result, all, 0) }
  claim if fails found {
    not found.is_empty() and are_reported(all, 0, found.contradictions)
  }

  claim if fails found and is_consistent(all, 0) { found.contradictions.is_empty() }
  claim if fails found { size_of_gaps(found.gaps) <= size_of_keys(all, options) }

  // No space is set aside for a gap unless the pairs are accepted.
  claim before lay_out(children, size) {
    size <= children.size or ((old bad_values).is_empty() and is_acceptable(pairs, options))
  }

  var found = Problems { bad_values }
  entries = read_entries(pairs, options, edit found.bad_keys)
  var group = Group()
  for entry in entries { group.push(entry) }

  // Most pairs have no problem and no gap, and so need only one pass.
  if found.is_empty() and nest(group, 0, fills_gaps: false) is some(document) { return document }

  // All lists share the allowance, so no gap is filled until every one has been counted.
  missing = survey(group, 0, is_below_gap: false, options, edit found)
  if missing <= options.allowance() { found.gaps.clear() }
  if found.is_empty() and nest(group, 0, fills_gaps: true) is some(document) { return document }

  found.sort()
  fail found
}

fn read_entries(
  pairs: [(Text, Tree)],
  options: Options,
  edit bad_keys: List<BadKey>,
) -> List<Entry> {
  from pairs
  claim result == entries_of(pairs, options)
  claim bad_keys.size == old bad_keys.size + my_pairs(pairs, options).size - result.size

  prefix = keys.write_prefix(options)
  var entries = List<Entry>()
  for (key, value) in pairs {
    // `flatdoc.restore` passes on all its pairs, since picking out mine would copy them. Those from
    // `restore_from_text` are all mine already.
    if not keys.is_mine(key, prefix, options) { continue }

    path = keys.read_key(key, prefix.size, options) catch fault {
      bad_keys.push(problems.bad_key(key, fault, options))
      continue
    }

    entries.push(Entry { key, path, value })
  }

  entries
}

// Returns what's at the group's place, or none if it has a contradiction, or a gap that mayn't be
// filled.
fn nest(group: [read Entry], depth: Size, fills_gaps: Bool) -> Tree? {
  decreases deepest - depth
  claim terminates
  claim (result is not none) == can_nest(group, depth, fills_gaps)
  claim if result is some(tree) { is_nesting(tree, group, depth) }
  claim before lay_out(items, size) { fills_gaps or size <= items.size }

  proof groups.consistent_by_branch(group, depth)
  if groups.is_contradictory(group, depth) { return none }
  first = group.first() else return json.from_members([])
  if depth >= first.path.size { return first.value }

  branches = groups.divide(group, depth)
  size = groups.list_size(branches)
  if size > branches.size and not fills_gaps { return none }

  var children = List<Child>()
  children.reserve(branches.size)
  spec steps = next_steps(group, depth)
  for at in 0..branches.size {
    invariant children.size == at
    invariant every i in 0..at {
      children[i].step == steps[i]
        and can_nest(below(group, depth, steps[i]), depth + 1, fills_gaps)
        and is_nesting(children[i].value, below(group, depth, steps[i]), depth + 1)
    }

    inner = branches.value_at(at)
    prove inner == below(group, depth, steps[at])

    // allow(deep-input): each level uses up a step of a path, and those have at most 10,000.
    value = try nest(inner, depth + 1, fills_gaps)
    children.push(Child { step: branches.key_at(at), value })
  }

  if size > 0 { :list(lay_out(children, size)) } else { object_of(children) }
}

// Puts each item at its index, with null in the gaps. This is the only place where an index decides
// how much space is set aside.
fn lay_out(take children: List<Child>, size: Int) -> List<Tree> {
  require size > 0
  proved require have_distinct_steps(children)
  proved require every child in children { child.step is :index(index) and index < size }
  claim result.size == size
  claim every child in old children {
    if child.step is :index(index) { result.get(index) == child.value }
  }

  claim every index in 0..size {
    result[index] is :null or any child in old children { child.step == :index(index) }
  }

  var items = List.filled(size, Tree.null)
  for child in take children {
    if child.step is :index(index) { items[index] = take child.value }
  }

  items
}

fn object_of(take children: List<Child>) -> Tree {
  proved require have_distinct_steps(children), every child in children { child.step is :name(_) }
  claim result is :object(fields)
    and fields.names.size == old children.size
    and every at, child in old children {
      child.step == :name(fields.names[at]) and child.value == fields.values[at]
    }

  var members = List<(Str, Tree)>()
  members.reserve(children.size)
  for child in take children {
    if child.step is :name(name) { members.push((name, take child.value)) }
  }

  json.from_members(members)
}
