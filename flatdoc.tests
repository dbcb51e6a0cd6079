import ./tests/helpers { pairs_of, parse, problems_of }

fn flat_lines(source: Str, options: Options = Options {}) -> List<Text> {
  flatten(parse(source), options).map(((key, value)) => "{key}={value.json()}")
}

test "a document flattens in order, with the chosen separator and index style" {
  source = `{"z":{"tags":["a",null],"on":true},"a":[[1.50],{"n":2}]}`
  expect flat_lines(source)
    == [`z.tags[0]="a"`, "z.tags[1]=null", "z.on=true", "a[0][0]=1.50", "a[1].n=2"]
  expect flat_lines(source, Options { separator: "/", index_style: :separated })
    == [`z/tags/0="a"`, "z/tags/1=null", "z/on=true", "a/0/0=1.50", "a/1/n=2"]
}

test "empty containers have pairs of their own" {
  expect flat_lines(`{"a":[],"b":{},"c":[{}]}`) == ["a=[]", `b={}`, `c[0]={}`]
}

test "the empty key is the whole document, and not the empty name" {
  expect flat_lines("7") == ["=7"]
  expect flat_lines("[]") == ["=[]"]
  expect flat_lines(`{"":7}`) == [`""=7`]
  expect flat_lines(`{}`).is_empty()
}

test "what lies below the depth limit stays together" {
  source = `{"a":{"b":[1]},"c":2}`
  expect flat_lines(source, Options { max_depth: 1 }) == [`a={"b":[1]}`, "c=2"]
  expect flat_lines(source, Options { max_depth: 2 }) == ["a.b=[1]", "c=2"]
  expect flat_lines(source, Options { max_depth: 3 }) == ["a.b[0]=1", "c=2"]
}

test "pairs are restored in any order" {
  pairs = pairs_of(["z[1].b=2", "a=[]", "z[0]=0", "z[1].a=1"])
  expect restore(pairs).json() == `{"z":[0,{"b":2,"a":1}],"a":[]}`
  expect restore(pairs.reversed()).json() == `{"z":[0,{"a":1,"b":2}],"a":[]}`
}

test "awkward documents come back as they were" {
  document = parse(
    each(
      "null",
      "[]",
      `{}`,
      `""`,
      "[[]]",
      `[{}]`,
      `{"":{"":[]}}`,
      `{"":[1]}`,
      `{"0":"a","1":"b"}`,
      `{"a":{"0":[0]},"a.0":1,"a[0]":2,"\"a\"":3,"a_":{"_":4}}`,
      "[1.0,1e400,-0]",
      "[0,1,2,3,4,5,6,7,8,9,10,11]",
    )
  )
  options = Options {
    separator: each(".", "__"),
    index_style: each(IndexStyle.all),
    max_depth: each(1, 2, 100),
  }

  expect restore(flatten(document, options), options) == document
}

test "any document comes back as it was" (sample: json.Sample, options: Options) {
  expect restore(flatten(sample.tree(), options), options) == sample.tree()
}

fn nested(levels: Size) -> Tree {
  var document = Tree.null
  for level in 0..levels {
    document = if level % 2 == 0 { :list([document]) } else { json.from_members([("a", document)]) }
  }

  document
}

test "the deepest documents come back" {
  document = nested(each(10_000, 10_001))
  options = Options { max_depth: each(1, 100, 10_000), max_value_depth: 10_000 }
  expect restore(flatten(document, options), options) == document
  expect restore_from_text(flatten_to_text(document, options), options) == document
}

test "a value too deep to read back isn't written as text" {
  options = Options { max_depth: 1, max_value_depth: 10_000 }
  expect flatten_to_text(nested(10_002), options) fails BadValue { key: "a", fault: :too_deep }
}

test "a key of a million levels is refused" {
  key = "[0]".repeat(1_000_000)
  expect problems_of([(key, :null)]) == Problems { bad_keys: [BadKey { key, fault: :too_deep }] }
}

test "a long list comes back from its pairs in reverse" {
  document = Tree.list(List.filled_by(200_000, at => json.from_int(at)))
  expect restore(flatten(document).reversed()) == document
}

// The proof stops short of `==`, which also compares the hash table that a wide object has.
test "a wide object comes back equal, however it was made" {
  var document = json.from_members([])
  size = each(8, 9, 16, 17, 100, 1000)
  for at in 0..2 * size { _ = document.put("{at}", :null) }
  for at in 0..size { _ = document.remove("{2 * at}") }

  expect restore(flatten(document)) == document
  expect restore([("a", document), ("a", parse(document.json()))]) succeeds
}
