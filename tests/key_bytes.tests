// Measures keys without writing them. Where they fit in memory, `flatten` says what's right.

import flatdoc { IndexStyle, Options, flatten, key_bytes }
import json { Tree }
import ./helpers { parse }

fn zeros(count: Size) -> Tree { :list(List.filled(count, json.from_int(0))) }

test "keys are measured with the chosen options" {
  document = parse(`{"hosts":{"example.com":[80,443]},"tags":[]}`)
  expect key_bytes(document) == 48
  expect key_bytes(document, Options { separator: "__", index_style: :separated }) == 46
  expect key_bytes(document, Options { max_depth: 1 }) == 9
}

expect key_bytes(parse(each(`{}`, "[]", "7"))) == 0
expect key_bytes(parse(`{"é":{"":1,"\"q":2}}`)) == 13
expect key_bytes(zeros(11)) == 34

fn check(document: Tree, options: Options) {
  expect key_bytes(document, options) == flatten(document, options).sum(pair => pair.0.size)
}

test "any document's keys are measured exactly" (sample: json.Sample, options: Options) {
  check(sample.tree(), options)
}

test "awkward names are measured exactly" {
  options = Options {
    separator: each(".", "__", "→"),
    index_style: each(IndexStyle.all),
    max_depth: each(1, 2, 100),
    prefix: each("", "My é"),
    for_headers: each(false, true),
  }

  names = ["", "a", "é→", "a.b", "a_", "_", "07", "a[0]", `"`, `"a""`, `a"`]
  inner = json.from_members(names.map(name => (name, zeros(101))))
  document = json.from_members(names.map(name => (name, inner)))
  check(document, options)
  check(:list([document, zeros(0)]), options)
}

test "a long name or prefix over many items is measured, though its keys would fill the memory" {
  long = "x".repeat(200_000)
  items = zeros(100_000)
  expect key_bytes(json.from_members([(long, items)])) == 20_000_688_890
  expect key_bytes(items, Options { prefix: long }) == 20_000_688_890

  capitals = json.from_members([(long.upper_ascii(), items)])
  expect key_bytes(capitals, Options { for_headers: true }) == 60_000_988_890
}

test "a long separator before many names is measured without being copied for each" {
  names = List.filled_by(200_000, at => at.zero_pad(6))
  document = Tree.list([json.from_members(names.map(name => (name[..], Tree.null)))])
  options = Options { separator: "/".repeat(1 << 25) }
  expect key_bytes(document, options) == names.size * ("[0]".size + (1 << 25) + 6)
}

// Only a long separator reaches the ceiling with a document that a test can hold.
test "the count is exact below 2^56, and stops there" {
  count = each(200_000, 300_000)
  var document = zeros(count)
  for _ in 0..9999 { document = :list([document]) }

  options = Options { separator: "/".repeat(1 << 25), index_style: :separated, max_depth: 10_000 }
  exact = count * 9999 * (1 + (1 << 25)) + List.filled_by(count, at => "{at}".size).sum()
  expect (exact < 1 << 56) == (count == 200_000)
  expect key_bytes(document, options) == min(exact, 1 << 56)
}
