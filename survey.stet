// Finds the contradictions and gaps among some entries, without building anything.

part proofs/survey

import ./groups { Branches, Entry, Role, below, contradict, is_consistent, missing_items }
import ./keys
import ./options { Options, deepest }
import ./problems { Contradiction, Gap, Problems }

// Missing items are counted up to here, which is far more than can be allowed.
const max_count = 1 << 56

// Adds the problems at or below the group's place to `found`, and returns how many list items are
// missing there. Nothing inside a contradicted place is looked at, and a gap inside a list that has
// one is only counted.
pub fn survey(
  group: [read Entry],
  depth: Size,
  is_below_gap: Bool,
  options: Options,
  edit found: Problems,
) -> Size {
  proved require every entry in group { depth <= entry.path.size }
  decreases deepest - depth
  claim terminates
  claim (old found.contradictions).is_prefix_of(found.contradictions)
  claim if is_consistent(group, depth) { found.contradictions == old found.contradictions }
  claim are_reported(group, depth, found.contradictions)
  claim if is_consistent(group, depth) { result == min(missing_items(group, depth), max_count) }
  claim found.gaps.size >= old found.gaps.size
  claim if result > 0 and not is_below_gap { found.gaps.size > old found.gaps.size }
  claim size_of_gaps(found.gaps)
    <= size_of_gaps(old found.gaps) + if is_below_gap { 0 } else { size_of_keys(group, options) }

  if groups.is_contradictory(group, depth) {
    found.contradictions.push(contradiction(group, depth, options))
    return 0
  }

  first = group.first() else return 0
  if depth >= first.path.size { return 0 }

  branches = groups.divide(group, depth)
  size = groups.list_size(branches)
  missing = max(size - branches.size, 0)

  var missing_inside: Size = 0
  proof groups.consistent_by_branch(group, depth)
  spec steps = groups.next_steps(group, depth)
  for at in 0..branches.size {
    invariant (old found.contradictions).is_prefix_of(found.contradictions)
    invariant if is_consistent(group, depth) { found.contradictions == old found.contradictions }
    invariant every step in steps[..at] {
      are_reported(below(group, depth, step), depth + 1, found.contradictions)
    }

    invariant if is_consistent(group, depth) {
      missing_inside == min(
        steps[..at].sum(step => missing_items(below(group, depth, step), depth + 1)),
        max_count,
      )
    }

    invariant found.gaps.size >= old found.gaps.size
    invariant size_of_gaps(found.gaps)
      <= size_of_gaps(old found.gaps)
        + if is_below_gap or missing > 0 {
          0
        } else {
          steps[..at].sum(step => size_of_keys(below(group, depth, step), options))
        }

    invariant if missing_inside > 0 and missing == 0 and not is_below_gap {
      found.gaps.size > old found.gaps.size
    }

    inner = branches.value_at(at)
    prove inner == below(group, depth, steps[at])

    // allow(deep-input): each level uses up a step of a path, and those have at most 10,000.
    more = survey(inner, depth + 1, is_below_gap or missing > 0, options, edit found)
    missing_inside = min(missing_inside + more, max_count)
  }

  proof reported_by_branch(group, depth, found.contradictions)
  proof keys_by_branch(group, depth, options)
  if missing > 0 and not is_below_gap {
    found.gaps.push(Gap {
      place: place_of(group, depth, options),
      last_index: size - 1,
      first_missing: first_missing(branches),
      missing,
      missing_inside,
    })
  }

  min(missing + missing_inside, max_count)
}

fn first_missing(branches: Branches) -> Size {
  for index in 0..branches.size {
    if not branches.has(:index(index)) { return index }
  }

  branches.size
}

fn contradiction(group: [read Entry], depth: Size, options: Options) -> Contradiction {
  proved require group.size > 0 and depth <= group[0].path.size
  claim every entry in group { names(result, entry.key) }

  Contradiction {
    place: place_of(group, depth, options),
    as_value: sorted_keys(group, depth, :value),
    as_list: sorted_keys(group, depth, :list),
    as_object: sorted_keys(group, depth, :object),
  }
}

fn sorted_keys(group: [read Entry], depth: Size, role: Role) -> List<Text> {
  claim every entry in group {
    if entry.role(depth) == role { result.has(entry.key) }
  }

  var sorted = List<Text>()
  for entry in group {
    if entry.role(depth) == role { sorted.push(entry.key) }
  }

  sorted.sort()
  sorted
}

fn place_of(group: [read Entry], depth: Size, options: Options) -> Text {
  proved require group.size > 0 and depth <= group[0].path.size
  claim result.size < size_of_keys(group, options)

  proof keys.key_grows_with_path(group[0].path, depth, options)
  keys.write_key(group[0].path[..depth], options)
}
