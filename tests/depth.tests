// Deep text values. test/small_stacks.sh runs this file as JavaScript and as Wasm too, so a test
// that needs a native stack belongs in flatdoc.tests.

import flatdoc { Options, Problems, TextPair, restore_from_text }

fn lists(levels: Size) -> Text { "[".repeat(levels) + "]".repeat(levels) }

fn problems_of(pairs: [TextPair], options: Options = Options {}) -> Problems {
  _ = restore_from_text(pairs, options) catch found { return found }
  Problems {}
}

test "a value of too many lists is refused" {
  found = problems_of([("a", lists(each(5000, 501, 1_000_000)))])
  expect found.bad_values.map(bad => bad.key) == ["a"]
}

test "a repeated value of too many objects is refused" {
  value = `{"a":`.repeat(3000) + "1" + "}".repeat(3000)
  found = problems_of([("a", value), ("a", value)])
  expect found.bad_values.map(bad => bad.key) == ["a", "a"]
}

// How each level of a value holds the next. A wide object has a hash table, which a small one
// lacks.
type Shape = list | object | wide_object | mixed

fn Shape.around(self, innermost: Str, levels: Size) -> Text {
  (opening, closing) = match self {
    :list => ("[", "]")
    :object => (`{"a":`, "}")
    :wide_object => (`{"a":0,"b":0,"c":0,"d":0,"e":`, `,"f":0,"g":0,"h":0,"i":0,"j":0}`)
    :mixed => return `[0, {"]":`.repeat(levels / 2)
      + Shape.list.around(innermost, levels % 2)
      + "} ]".repeat(levels / 2)
  }

  opening.repeat(levels) + innermost + closing.repeat(levels)
}

// The stack is deepest where two values are compared at the end of the longest key.
test "text pairs of any depth and shape get their answer with the default options" {
  shape = each(Shape.all)
  levels = each(1, 499, 500, 501, 1000, 3000, 10_000, 10_001, 30_000)
  value = shape.around("1", levels)
  other = shape.around("2", levels)
  for key in ["", "[0]".repeat(100), "a" + ".a".repeat(99)] {
    alone = problems_of([(key, value)])
    repeated = problems_of([(key, value), (key, value)])
    different = problems_of([(key, value), (key, other)])
    if levels <= 500 {
      expect alone.is_empty() and repeated.is_empty()
      expect (different.bad_values.size, different.contradictions.size) == (0, 1)
    } else {
      expect [alone, repeated, different].map(found => found.bad_values.size) == [1, 2, 2]
    }
  }
}

test "a damaged value of any depth and shape is refused with the default options" {
  shape = each(Shape.all)
  levels = each(1, 499, 500, 501, 3000, 10_000, 30_000)
  for damage in ["", "x", "[", "]", "\"", `"\ud83d"`, `{"a":1,"a":2}`] {
    expect problems_of([("a", shape.around("[0,{damage}]", levels - 1))]).bad_values.size == 1
  }
}

test "a key of any depth is refused with the default options" {
  key = "a" + each("[0]", "[1]", ".a").repeat(each(100, 3000, 100_000))
  expect problems_of([(key, "1")]).bad_keys.map(bad => bad.fault) == [:too_deep]
}

test "many pairs, or a long value, take no more stack than a few" {
  items = List.filled_by(150_000, at => "{at}")
  expect restore_from_text(items.map(item => ("[{item}]", copy item)))
    == restore_from_text([("", "[{items.join(",")}]")])
  expect "{problems_of(items.map(item => (copy item, copy "x")))}".count(";") == items.size - 1
}
