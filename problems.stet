// What can be wrong with a set of pairs.

import ./keys { KeyFault }

// Why pairs were refused. Each list is sorted, so the order of the pairs makes no difference.
pub data Problems {
  bad_keys: List<BadKey> = [],
  contradictions: List<Contradiction> = [],
  gaps: List<Gap> = [],
}

pub data BadKey { key: Text, fault: KeyFault }

// All the keys at or below a place that they disagree about, by what each takes it to be. A place
// inside this one isn't reported again, which keeps a report in proportion to its input.
pub data Contradiction {
  place: Text,
  as_value: List<Text> = [],
  as_list: List<Text> = [],
  as_object: List<Text> = [],
}

// The list at `place` has an item at `last_index`, but no key gives `missing` of those before it.
pub data Gap { place: Text, last_index: Size, first_missing: Size, missing: Size }

pub fn Problems.is_empty(self) -> Bool {
  @bad_keys.is_empty() and @contradictions.is_empty() and @gaps.is_empty()
}

internal fn Problems.sort(edit self) {
  @bad_keys.sort_by(bad => bad.key[..])
  @contradictions.sort_by(contradiction => contradiction.place[..])
  @gaps.sort_by(gap => gap.place[..])
}
