// `restore` gives back what `flatten` was given.

import flatdoc { IndexStyle, Options, flatten, restore }
import json { Tree }
import ./helpers { pairs_of, parse }

test "pairs are restored in any order" {
  pairs = pairs_of(["z[1].b=2", "a=[]", "z[0]=0", "z[1].a=1"])
  expect restore(pairs).json() == `{"z":[0,{"b":2,"a":1}],"a":[]}`
  expect restore(pairs.reversed()).json() == `{"z":[0,{"a":1,"b":2}],"a":[]}`
}

test "awkward documents come back as they were" {
  document = parse(
    each(
      "null",
      "[]",
      `{}`,
      `""`,
      "[[]]",
      `[{}]`,
      `{"":{"":[]}}`,
      `{"":[1]}`,
      `{"0":"a","1":"b"}`,
      `{"a":{"0":[0]},"a.0":1,"a[0]":2,"\"a\"":3,"a_":{"_":4}}`,
      "[1.0,1e400,-0]",
      "[0,1,2,3,4,5,6,7,8,9,10,11]",
    )
  )
  options = Options {
    separator: each(".", "__"),
    index_style: each(IndexStyle.all),
    max_depth: each(1, 2, 100),
  }

  expect restore(flatten(document, options), options) == document
}

test "any document comes back as it was" (sample: json.Sample, options: Options) {
  expect restore(flatten(sample.tree(), options), options) == sample.tree()
}

test "a long list comes back from its pairs in reverse" {
  document = Tree.list(List.filled_by(200_000, at => json.from_int(at)))
  expect restore(flatten(document).reversed()) == document
}

// The proof stops short of `==`, which also compares the hash table that a wide object has.
test "a wide object comes back equal, however it was made" {
  var document = json.from_members([])
  size = each(8, 9, 16, 17, 100, 1000)
  for at in 0..2 * size { _ = document.put("{at}", :null) }
  for at in 0..size { _ = document.remove("{2 * at}") }

  expect restore(flatten(document)) == document
  expect restore([("a", document), ("a", parse(document.json()))]) succeeds
}
