import ./tests/helpers { expect_problems, message_for, pairs_of, parse, problems_of }

fn flat_lines(source: Str, options: Options = Options {}) -> List<Text> {
  flatten(parse(source), options).map(((key, value)) => "{key}={value.json()}")
}

test "a document flattens in order, with the chosen separator and index style" {
  source = `{"z":{"tags":["a",null],"on":true},"a":[[1.50],{"n":2}]}`
  expect flat_lines(source)
    == [`z.tags[0]="a"`, "z.tags[1]=null", "z.on=true", "a[0][0]=1.50", "a[1].n=2"]
  expect flat_lines(source, Options { separator: "/", index_style: :separated })
    == [`z/tags/0="a"`, "z/tags/1=null", "z/on=true", "a/0/0=1.50", "a/1/n=2"]
}

test "empty containers have pairs of their own" {
  expect flat_lines(`{"a":[],"b":{},"c":[{}]}`) == ["a=[]", `b={}`, `c[0]={}`]
}

test "the empty key is the whole document, and not the empty name" {
  expect flat_lines("7") == ["=7"]
  expect flat_lines("[]") == ["=[]"]
  expect flat_lines(`{"":7}`) == [`""=7`]
  expect flat_lines(`{}`).is_empty()
}

test "what lies below the depth limit stays together" {
  source = `{"a":{"b":[1]},"c":2}`
  expect flat_lines(source, Options { max_depth: 1 }) == [`a={"b":[1]}`, "c=2"]
  expect flat_lines(source, Options { max_depth: 2 }) == ["a.b=[1]", "c=2"]
  expect flat_lines(source, Options { max_depth: 3 }) == ["a.b[0]=1", "c=2"]
}

test "pairs are restored in any order" {
  pairs = pairs_of(["z[1].b=2", "a=[]", "z[0]=0", "z[1].a=1"])
  expect restore(pairs).json() == `{"z":[0,{"b":2,"a":1}],"a":[]}`
  expect restore(pairs.reversed()).json() == `{"z":[0,{"a":1,"b":2}],"a":[]}`
}

test "awkward documents come back as they were" {
  document = parse(
    each(
      "null",
      "[]",
      `{}`,
      `""`,
      "[[]]",
      `[{}]`,
      `{"":{"":[]}}`,
      `{"":[1]}`,
      `{"0":"a","1":"b"}`,
      `{"a":{"0":[0]},"a.0":1,"a[0]":2,"\"a\"":3,"a_":{"_":4}}`,
      "[1.0,1e400,-0]",
      "[0,1,2,3,4,5,6,7,8,9,10,11]",
    )
  )
  options = Options {
    separator: each(".", "__"),
    index_style: each(IndexStyle.all),
    max_depth: each(1, 2, 100),
  }

  expect restore(flatten(document, options), options) == document
}

test "any document comes back as it was" (sample: json.Sample, options: Options) {
  expect restore(flatten(sample.tree(), options), options) == sample.tree()
}

test "a message stays in proportion, however many levels are contradicted" {
  name = "n".repeat(10_000)
  step = each("[1]", ".a")
  pairs = List.filled_by(99, levels => (name + step.repeat(levels), Tree.null))
  size = "{problems_of(pairs)}".size
  expect name.size < size <= 2 * pairs.sum(pair => pair.0.size)
}

test "problems of every kind are reported at once" {
  expect_problems(
    ["z[1]=1", "y[=1", "x=1", "x=2", "z[2].a=1", "z[2].a.b=1", "a..b=1", "b[3]=1"],
    Problems {
      bad_keys: [
        BadKey { key: "a..b", fault: :empty_name },
        BadKey { key: "y[", fault: :unclosed_bracket },
      ],
      contradictions: [
        Contradiction { place: "x", as_value: ["x", "x"] },
        Contradiction { place: "z[2].a", as_value: ["z[2].a"], as_object: ["z[2].a.b"] },
      ],
      gaps: [
        Gap { place: "b", last_index: 3, first_missing: 0, missing: 3 },
        Gap { place: "z", last_index: 2, first_missing: 0, missing: 1 },
      ],
    },
  )
}

test "a message names the keys at fault" {
  expect message_for(["a=1", "a.b=1", "a.c=1", "a[0]=1"])
    == `"a" is a value in "a" but a list in "a[0]" but an object in "a.b", "a.c"`
  expect message_for(["=1", "=2"]) == `the document is given different values by "", ""`
  expect message_for(["a[2]=1", "a[0]=1", "\n[=1"])
    == `the key "\n[" has a bracket that's never closed; `
      + `"a" has index 2 but lacks 1 item before it, starting at 1 (see max_missing_items)`
}

test "a key can't break a message's line, or send a command to a terminal" {
  expect message_for(["a\u{2028}b\u{85}c\u{9b}2J\u{202e}é[=1"])
    == `the key "a\u2028b\u0085c\u009b2J\u202eé[" has a bracket that's never closed`
}

test "values written as text keep their types" {
  document = parse(`{"a":1,"b":"1","c":[],"d":"[]","e":{"f":[null]}}`)
  expect flatten_to_text(document, Options { max_depth: 2 })
    == [("a", "1"), ("b", `"1"`), ("c", "[]"), ("d", `"[]"`), ("e.f", "[null]")]
}

test "a value that isn't JSON is reported with the other problems" {
  bad = each("", "hello", "[1", `{"x":1,"x":2}`)
  expect restore_from_text([("a", bad)]) fails Problems { .. }

  _ = restore_from_text([("b", bad), ("a.b", "1"), ("a", bad)]) catch found {
    expect "{found}"
      == `the value at "a" can't be read as JSON; the value at "b" can't be read as JSON; `
        + `"a" is a value in "a" but an object in "a.b"`
    return
  }

  expect false
}

test "half a surrogate pair is refused, and not replaced" {
  count = each(1, 2)
  pairs: List<TextPair> = [("id", `"x\ud83d"`), ("id", `"x\ud83e"`)]
  expected = Problems { bad_values: List.filled(count, BadValue { key: "id" }) }
  expect restore_from_text(pairs[..count]) fails expected
}

fn nested(levels: Size) -> Tree {
  var document = Tree.null
  for level in 0..levels {
    document = if level % 2 == 0 { :list([document]) } else { json.from_members([("a", document)]) }
  }

  document
}

test "the deepest documents come back" {
  document = nested(each(10_000, 10_001))
  options = Options { max_depth: each(1, 100, 10_000), max_value_depth: 10_000 }
  expect restore(flatten(document, options), options) == document
  expect restore_from_text(flatten_to_text(document, options), options) == document
}

test "a value too deep to read back isn't written as text" {
  options = Options { max_depth: 1, max_value_depth: 10_000 }
  expect flatten_to_text(nested(10_002), options) fails BadValue { key: "a", fault: :too_deep }
}

test "a key of a million levels is refused" {
  key = "[0]".repeat(1_000_000)
  expect problems_of([(key, :null)]) == Problems { bad_keys: [BadKey { key, fault: :too_deep }] }
}

test "a long list comes back from its pairs in reverse" {
  document = Tree.list(List.filled_by(200_000, at => json.from_int(at)))
  expect restore(flatten(document).reversed()) == document
}

// The proof stops short of `==`, which also compares the hash table that a wide object has.
test "a wide object comes back equal, however it was made" {
  var document = json.from_members([])
  size = each(8, 9, 16, 17, 100, 1000)
  for at in 0..2 * size { _ = document.put("{at}", :null) }
  for at in 0..size { _ = document.remove("{2 * at}") }

  expect restore(flatten(document)) == document
  expect restore([("a", document), ("a", parse(document.json()))]) succeeds
}

test "text pairs are refused just as other pairs are" {
  pairs: List<TextPair> = [("a[4000000000]", "1"), ("b", "1"), ("b.c", "2"), ("d[", "3")]
  options = Options { max_missing_items: each(0, 1 << 40) }
  expected = problems_of(pairs.map(((key, text)) => (copy key, parse(text))), options)
  expect expected.bad_keys.size == 1
    and expected.contradictions.size == 1
    and expected.gaps.size == 1
  expect restore_from_text(pairs, options) fails expected
}
