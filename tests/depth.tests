// Deep text values. test/small_stacks.sh runs this file as JavaScript and as Wasm too, so a test
// that needs a native stack belongs in flatdoc.tests.

import flatdoc { Options, Problems, TextPair, restore_from_text }

fn lists(levels: Size) -> Text { "[".repeat(levels) + "]".repeat(levels) }

fn problems_of(pairs: [TextPair], options: Options = Options {}) -> Problems {
  _ = restore_from_text(pairs, options) catch found { return found }
  Problems {}
}

test "a value of too many lists is refused" {
  found = problems_of([("a", lists(each(5000, 501, 1_000_000)))])
  expect found.bad_values.map(bad => bad.key) == ["a"]
}

test "a repeated value of too many objects is refused" {
  value = `{"a":`.repeat(3000) + "1" + "}".repeat(3000)
  found = problems_of([("a", value), ("a", value)])
  expect found.bad_values.map(bad => bad.key) == ["a", "a"]
}
