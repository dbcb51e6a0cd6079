// Deep text values. test/small_stacks.sh runs this file as JavaScript and as Wasm too, so a test
// that needs a native stack belongs in native_depth.tests.

import flatdoc {
  BadValue, Contradiction, Options, Problems, TextPair, flatten_to_text, restore_from_text,
}
import json { Tree }
import ./helpers { parse, problems_of_text }

fn too_deep(key: Str) -> BadValue { BadValue { key, fault: :too_deep } }

fn lists(levels: Size) -> Text { "[".repeat(levels) + "]".repeat(levels) }

test "a value of too many lists is refused" {
  expect restore_from_text([("a", lists(500))]).json() == `{"a":` + lists(500) + "}"

  found = problems_of_text([("a", lists(each(5000, 501, 1_000_000)))])
  expect found == Problems { bad_values: [too_deep("a")] }
}

test "a repeated value of too many objects is refused" {
  value = `{"a":`.repeat(3000) + "1" + "}".repeat(3000)
  found = problems_of_text([("a", value), ("a", value)])
  expect found == Problems { bad_values: [too_deep("a"), too_deep("a")] }
}

test "neither its key nor brackets in a text add to a value's depth" {
  pairs: List<TextPair> = [("a.b.c", "[1]"), ("d", `{}`), ("e", `"[[["`)]
  expect restore_from_text(pairs, Options { max_value_depth: 1 }).json()
    == `{"a":{"b":{"c":[1]}},"d":{},"e":"[[["}`
}

test "a value that's too deep is reported with the other problems" {
  found =
    problems_of_text([("a", `[{}]`), ("b", "1"), ("b.c", "2")], Options { max_value_depth: 1 })
  expect found == Problems {
    bad_values: [too_deep("a")],
    contradictions: [Contradiction { place: "b", as_value: ["b"], as_object: ["b.c"] }],
  }

  expect "{found}".starts_with(`the value at "a" is too deep (see max_value_depth); `)
}

test "only JSON can be too deep, whatever else is wrong with it" {
  options = Options { max_value_depth: 1 }
  expect "{problems_of_text([("a", each("x", "[[", "[[x]]", "[[]]]"))], options)}"
    == `the value at "a" can't be read as JSON`
  expect problems_of_text([("a", each(`["\ud83d",[]]`, `{"x":1,"x":[]}`))], options)
    == Problems { bad_values: [too_deep("a")] }
}

test "values of every kind get the same report in either order" {
  values = ["1", "null", "x", `"\ud83d"`, "[[]]"]
  pairs: List<TextPair> = [
    ("a", values[each(0..values.size)]),
    (each("a", `"a"`, "b"), values[each(0..values.size)]),
  ]
  options = Options { max_value_depth: 1 }
  expect problems_of_text(pairs, options) == problems_of_text(pairs.reversed(), options)
}

test "writing text fails at the first value that's too deep" {
  document = parse(`{"a":[1],"b":[[]],"c":[[2]]}`)
  shallow = Options { max_depth: 1, max_value_depth: 1 }
  expect flatten_to_text(document, shallow) fails BadValue { key: "b", fault: :too_deep }

  pairs = flatdoc.flatten(document, shallow)
  expect pairs.size == 3 and flatdoc.restore(pairs, shallow) == document

  deeper = Options { ..shallow, max_value_depth: 2 }
  written = flatten_to_text(document, deeper)
  expect written == [("a", "[1]"), ("b", "[[]]"), ("c", "[[2]]")]
  expect restore_from_text(written, deeper) == document
}

test "a document of 600 lists comes back from text, and one of 601 isn't written" {
  expect restore_from_text(flatten_to_text(parse(lists(600)))).json() == lists(600)

  refusal = too_deep("[0]".repeat(100))
  expect flatten_to_text(parse(lists(601))) fails refusal
}

fn depth_of(value: Tree) -> Int {
  match value {
    :list(items) => 1 + (items.map(item => depth_of(item)).max() else 0)
    :object(members) => 1 + (members.values.map(item => depth_of(item)).max() else 0)
    else => 0
  }
}

fn check_text_round_trip(document: Tree, options: Options) {
  pairs = flatdoc.flatten(document, options)
  refusals =
    pairs.filter(pair => depth_of(pair.1) > options.max_value_depth).map(pair => too_deep(pair.0))
  first = refusals.first() else {
    expect restore_from_text(flatten_to_text(document, options), options) == document
    return
  }

  expect flatten_to_text(document, options) fails first
  expect problems_of_text(pairs.map(((key, value)) => (copy key, value.json())), options)
    == Problems { bad_values: refusals.sorted_by(bad => bad.key[..]) }
}

test "any document comes back from text, or is too deep for both calls" (
  sample: json.Sample,
  options: Options,
) {
  check_text_round_trip(sample.tree(), options)

  // A generated document is shallow, so only small limits refuse it.
  document = Tree.list([:list([sample.tree()]), sample.tree()])
  for max_depth in 1..=2 {
    for max_value_depth in 1..=4 {
      check_text_round_trip(document, Options { ..options, max_depth, max_value_depth })
    }
  }
}

// How each level of a value holds the next. A wide object has a hash table, which a small one
// lacks.
type Shape = list | object | wide_object | mixed

fn Shape.around(self, innermost: Str, levels: Size) -> Text {
  (opening, closing) = match self {
    :list => ("[", "]")
    :object => (`{"a":`, "}")
    :wide_object => (`{"a":0,"b":0,"c":0,"d":0,"e":`, `,"f":0,"g":0,"h":0,"i":0,"j":0}`)
    :mixed => return `[0, {"]":`.repeat(levels / 2)
      + Shape.list.around(innermost, levels % 2)
      + "} ]".repeat(levels / 2)
  }

  opening.repeat(levels) + innermost + closing.repeat(levels)
}

// The stack is deepest where two values are compared at the end of the longest key.
test "text pairs of any depth and shape get their answer with the default options" {
  shape = each(Shape.all)
  levels = each(1, 499, 500, 501, 1000, 3000, 10_000, 10_001, 30_000)
  value = shape.around("1", levels)
  other = shape.around("2", levels)
  for key in ["", "[0]".repeat(100), "a" + ".a".repeat(99)] {
    alone = problems_of_text([(key, value)])
    repeated = problems_of_text([(key, value), (key, value)])
    different = problems_of_text([(key, value), (key, other)])
    if levels <= 500 {
      expect alone.is_empty() and repeated.is_empty()
      expect (different.bad_values.size, different.contradictions.size) == (0, 1)
    } else {
      expect [alone, repeated, different].map(found => found.bad_values.size) == [1, 2, 2]
    }
  }
}

test "a document of any shape is written as text or refused, near the default limits" {
  document = parse(each(Shape.all).around(each("1", "[]", `{}`), each(599, 600, 601)))
  check_text_round_trip(document, Options {})
}

test "a damaged value of any depth and shape is refused with the default options" {
  shape = each(Shape.all)
  levels = each(1, 499, 500, 501, 3000, 10_000, 30_000)
  for damage in ["", "x", "[", "]", "\"", `"\ud83d"`, `{"a":1,"a":2}`] {
    expect problems_of_text([("a", shape.around("[0,{damage}]", levels - 1))]).bad_values.size == 1
  }
}

test "with bare_text, a damaged value of any depth and shape is a text, but JSON never is" {
  shape = each(Shape.all)
  levels = each(1, 499, 500, 501, 3000, 10_000, 30_000)
  options = Options { bare_text: true }
  for damage in ["", "x", "[", "]", "\"", "[1}", "01", `"\q"`, `{"a":1,"a":2},`] {
    value = shape.around("[0,{damage}]", levels - 1)
    expect restore_from_text([("", value)], options) == :text(value)
  }

  for refused in [`"\ud83d"`, `{"a":1,"a":2}`] {
    value = shape.around("[0,{refused}]", levels - 1)
    refusal = problems_of_text([("", value)])
    expect restore_from_text([("", value)], options) fails refusal
  }
}

test "a key of any depth is refused with the default options" {
  key = "a" + each("[0]", "[1]", ".a").repeat(each(100, 3000, 100_000))
  expect problems_of_text([(key, "1")]).bad_keys.map(bad => bad.fault) == [:too_deep]
}

test "many pairs, or a long value, take no more stack than a few" {
  items = List.filled_by(150_000, at => "{at}")
  expect restore_from_text(items.map(item => ("[{item}]", copy item)))
    == restore_from_text([("", "[{items.join(",")}]")])
  expect "{problems_of_text(items.map(item => (copy item, copy "x")))}".count(";") == items.size - 1
}
