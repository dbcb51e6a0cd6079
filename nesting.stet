// Rebuilds a document from the top down, by sharing each place's pairs out among its members or
// items. A place is judged with all of its pairs in hand, so their order can't affect the verdict.

import json { Tree }
import ./keys { Step }
import ./options { Options }
import ./problems { BadKey, Contradiction, Gap, Problems }

// A pair whose key has been read.
type Entry { key: Str, path: List<Step>, value: read Tree }

// The entries at or below one place, as positions in the list of all entries.
type Group = List<Size>

// A group, divided by what its entries take their place to be.
type Uses { values: Group = [], items: Map<Size, Group> = Map(), members: Map<Str, Group> = Map() }

type Builder { entries: [Entry], options: read Options, problems: Problems, allowance: Allowance }

// How many more missing items may be filled with null, in all of the document's lists together.
type Allowance { left: Size, is_exceeded: Bool = false }

// `found` holds the problems that the caller has already met, to be reported with the rest.
pub fn restore(pairs: [(Text, Tree)], options: Options, take found: Problems) -> Tree
    fails Problems {
  var entries = List<Entry>()
  for (key, value) in pairs {
    path = keys.read_key(key, options) catch fault {
      found.bad_keys.push(BadKey { key, fault })
      continue
    }

    entries.push(Entry { key, path, value })
  }

  allowance = Allowance { left: options.max_missing_items }
  var builder = Builder { entries, options, problems: found, allowance }
  document = builder.build(List.filled_by(entries.size, at => at), 0)

  // Which list exceeds the allowance depends on the pairs' order, so all gaps are reported or none.
  if not builder.allowance.is_exceeded { builder.problems.gaps.clear() }
  if builder.problems.is_empty() { return document }

  builder.problems.sort()
  fail builder.problems
}

// Returns what's at the place that the group's paths all reach in `depth` steps. A place with a
// problem becomes null, so that the search for others can go on.
fn Builder.build(edit self, group: [Size], depth: Size) -> Tree {
  found = divide(@entries, group, depth)
  if is_contradictory(@entries, found) {
    @problems.contradictions.push(@contradiction(@place(group, depth), found))
    return :null
  }

  if found.values.first() is some(at) { return @entries[at].value }

  // allow(may-not-terminate): each level uses up a step of its paths, which max_depth limits.
  if not found.items.is_empty() { return @build_list(group, found.items, depth) }

  var members = List<(Str, Tree)>()
  for name, inner in found.members { members.push((name, @build(inner, depth + 1))) }
  json.from_members(members)
}

fn Builder.build_list(edit self, group: [Size], groups: Map<Size, Group>, depth: Size) -> Tree {
  var items = Map<Size, Tree>(), last_index: Size = 0
  for index, inner in groups {
    items[index] = @build(inner, depth + 1)
    last_index = max(last_index, index)
  }

  missing = last_index + 1 - items.size
  if missing > 0 {
    var first_missing = 0
    while items.has(first_missing) { first_missing += 1 }
    @problems.gaps.push(Gap { place: @place(group, depth), last_index, first_missing, missing })
  }

  :list(lay_out(items, last_index, edit @allowance) else return :null)
}

// Puts each item at its index, with null in the gaps, or returns none if the allowance can't cover
// them. This is the only place where an index decides how much space is set aside.
fn lay_out(
  take items: Map<Size, Tree>,
  last_index: Size,
  edit allowance: Allowance,
) -> List<Tree>? {
  spec skipped = last_index + 1 - old items.size
  claim (result is none) == (skipped > old allowance.left)
  claim if result is none { allowance.is_exceeded }
  claim if result is some(list) {
    list.size + allowance.left == old items.size + old allowance.left
  }

  missing = last_index + 1 - items.size
  if missing > allowance.left {
    allowance.is_exceeded = true
    return none
  }

  allowance.left -= missing
  var list = List.filled(last_index + 1, Tree.null)
  for index, item in take items { list[index] = item }
  list
}

fn divide(entries: [Entry], group: [Size], depth: Size) -> Uses {
  var found = Uses {}
  for at in group {
    match entries[at].path.get(depth) {
      none => found.values.push(at)
      some(:index(index)) => found.items.get_or_insert(index, []).push(at)
      some(:name(name)) => found.members.get_or_insert(name, []).push(at)
    }
  }

  found
}

// A pair that's merely repeated has only one meaning, so it contradicts nothing.
fn is_contradictory(entries: [Entry], found: Uses) -> Bool {
  first = found.values.first() else return found.items.size > 0 and found.members.size > 0
  if found.items.size > 0 or found.members.size > 0 { return true }
  found.values[1..].any(at => entries[at].value != entries[first].value)
}

fn Builder.contradiction(self, take place: Text, found: Uses) -> Contradiction {
  Contradiction {
    place,
    as_value: @sorted_keys(found.values),
    as_list: @sorted_keys(found.items.values().flatten()),
    as_object: @sorted_keys(found.members.values().flatten()),
  }
}

fn Builder.sorted_keys(self, group: [Size]) -> List<Text> {
  var sorted: List<Text> = group.map(at => @entries[at].key)
  sorted.sort()
  sorted
}

fn Builder.place(self, group: [Size], depth: Size) -> Text {
  keys.write_key(@entries[group[0]].path[..depth], @options)
}
