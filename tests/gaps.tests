// Lists whose indexes skip items, which is how a huge index is refused.

import flatdoc { BadKey, Gap, Options, Problems, restore }
import ./helpers { expect_problems, message_for, pairs_of, problems_of, problems_of_text }

test "a huge index is refused" {
  last_index = each(4_000_000_000, 1 << 56)
  gap = Gap { place: "a", last_index, first_missing: 1, missing: last_index - 1 }
  options = Options { max_missing_items: each(0, 1000, 1 << 40, 1 << 56) }
  expect_problems(["a[0]=1", "a[{last_index}]=1"], Problems { gaps: [gap] }, options)
}

test "no option allows over 10,000,000 missing items" {
  options = Options { max_missing_items: 1 << 40 }
  expect restore(pairs_of(["a[10000000]=1"]), options).list_at("a")?.size == 10_000_001
  expect problems_of(pairs_of(["a[10000000]=1", "b[1]=1"]), options).gaps.size == 2
  expect "{problems_of(pairs_of(["a[10000001]=1"]), options)}"
    == `"a" has index 10000001 but lacks 10,000,001 items before it, starting at 0 `
      + "(too many for max_missing_items)"
}

test "missing items become null, up to a limit that all lists share" {
  lines = ["a[2]=1", "b[0][1]=2"]
  expect restore(pairs_of(lines), Options { max_missing_items: 3 }).json()
    == `{"a":[null,null,1],"b":[[null,2]]}`

  gaps: List<Gap> = [
    Gap { place: "a", last_index: 2, first_missing: 0, missing: 2 },
    Gap { place: "b[0]", last_index: 1, first_missing: 0, missing: 1 },
  ]
  expect_problems(lines, Problems { gaps }, Options { max_missing_items: each(0, 1, 2) })
}

test "a list that the limit covers is reported with one that it doesn't" {
  gaps: List<Gap> = [
    Gap { place: "a", last_index: 10_000_000, first_missing: 0, missing: 10_000_000 },
    Gap { place: "b", last_index: 4_000_000_000, first_missing: 0, missing: 4_000_000_000 },
  ]
  options = Options { max_missing_items: 10_000_000 }
  expect_problems(["a[10000000]=1", "b[4000000000]=1"], Problems { gaps }, options)
}

test "gaps inside one another are reported as one" {
  lines = ["a[1].b[2]=1", "a[2][0][5]=1"]
  outer = Gap { place: "a", last_index: 2, first_missing: 0, missing: 1, missing_inside: 7 }
  expect_problems(lines, Problems { gaps: [outer] }, Options { max_missing_items: each(0, 7) })
  expect restore(pairs_of(lines), Options { max_missing_items: 8 }) succeeds
  expect message_for(lines)
    == `"a" has index 2 but lacks 1 item before it, starting at 0, `
      + "and 7 more in lists inside it (see max_missing_items)"
}

test "the count of missing items can't overflow" {
  key = "[{1 << 56}]".repeat(200)
  all = 1 << 56
  outer = Gap { place: "", last_index: all, first_missing: 0, missing: all, missing_inside: all }
  expect_problems(["{key}=1"], Problems { gaps: [outer] }, Options { max_depth: 200 })
}

test "a key with a gap at every level is reported once" {
  (name, levels) = each(("", 10_000), ("n".repeat(1_000_000), 99))
  found = problems_of([(name + "[1]".repeat(levels), :null)], Options {
    max_depth: levels + name.size.sign(),
  })

  expect found.gaps == [
    Gap { place: name, last_index: 1, first_missing: 0, missing: 1, missing_inside: levels - 1 },
  ]
  expect "{found}".size < name.size + 200
}

test "a key that can't be read gives no item, so its list has a gap too" {
  expect problems_of_text([("a[0]", "0"), ("a[01]", "1"), ("a[2]", "2")]) == Problems {
    bad_keys: [BadKey { key: "a[01]", fault: :bad_index }],
    gaps: [Gap { place: "a", last_index: 2, first_missing: 1, missing: 1 }],
  }
}
