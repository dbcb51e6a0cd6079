// The deepest documents and keys. Unlike depth.tests, this file counts on a native stack.

import flatdoc {
  BadKey, BadValue, Options, Problems, flatten, flatten_to_text, restore, restore_from_text,
}
import json { Tree }
import ./helpers { problems_of }

fn nested(levels: Size) -> Tree {
  var document = Tree.null
  for level in 0..levels {
    document = if level % 2 == 0 { :list([document]) } else { json.from_members([("a", document)]) }
  }

  document
}

test "the deepest documents come back" {
  document = nested(each(10_000, 10_001))
  options = Options { max_depth: each(1, 100, 10_000), max_value_depth: 10_000 }
  expect restore(flatten(document, options), options) == document
  expect restore_from_text(flatten_to_text(document, options), options) == document
}

test "a value too deep to read back isn't written as text" {
  options = Options { max_depth: 1, max_value_depth: 10_000 }
  expect flatten_to_text(nested(10_002), options) fails BadValue { key: "a", fault: :too_deep }
}

test "a key of a million levels is refused" {
  key = "[0]".repeat(1_000_000)
  expect problems_of([(key, :null)]) == Problems { bad_keys: [BadKey { key, fault: :too_deep }] }
}
