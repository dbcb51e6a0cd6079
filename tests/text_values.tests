// Values that are written and read as JSON text.

import flatdoc { Options, Problems, TextPair, flatten_to_text, restore_from_text }
import ./helpers { parse, problems_of }

test "values written as text keep their types" {
  document = parse(`{"a":1,"b":"1","c":[],"d":"[]","e":{"f":[null]}}`)
  expect flatten_to_text(document, Options { max_depth: 2 })
    == [("a", "1"), ("b", `"1"`), ("c", "[]"), ("d", `"[]"`), ("e.f", "[null]")]
}

test "a value that isn't JSON is reported with the other problems" {
  bad = each("", "hello", "[1", `{"x":1,"x":2}`)
  expect restore_from_text([("a", bad)]) fails Problems { .. }

  _ = restore_from_text([("b", bad), ("a.b", "1"), ("a", bad)]) catch found {
    expect "{found}"
      == `the value at "a" can't be read as JSON; the value at "b" can't be read as JSON; `
        + `"a" is a value in "a" but an object in "a.b"`
    return
  }

  expect false
}

test "text pairs are refused just as other pairs are" {
  pairs: List<TextPair> = [("a[4000000000]", "1"), ("b", "1"), ("b.c", "2"), ("d[", "3")]
  options = Options { max_missing_items: each(0, 1 << 40) }
  expected = problems_of(pairs.map(((key, text)) => (copy key, parse(text))), options)
  expect expected.bad_keys.size == 1
    and expected.contradictions.size == 1
    and expected.gaps.size == 1
  expect restore_from_text(pairs, options) fails expected
}
