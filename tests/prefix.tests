// A document that shares its store with other keys.

import flatdoc {
  BadKey, BadValue, Contradiction, Gap, IndexStyle, Options, Problems, TextPair, flatten,
  flatten_to_text, key_bytes, restore, restore_from_text,
}
import json { Tree }
import ./helpers { parse, problems_of_text }

const app = Options { prefix: "app" }

fn check_pairs(source: Str, pairs: [TextPair], size: Size) {
  options = Options { prefix: "svc.web", max_depth: 1 }
  expect flatten_to_text(parse(source), options) == pairs
  expect restore_from_text(pairs, options).json() == source
  expect key_bytes(parse(source), options) == size
}

test "a prefix stands where a first name would, but isn't quoted and isn't a level" {
  check_pairs(`{"a.b":{"c":1}}`, [(`svc.web."a.b"`, `{"c":1}`)], 13)
  check_pairs("[5]", [("svc.web[0]", "5")], 10)
  check_pairs("[]", [("svc.web", "[]")], 7)
  check_pairs(`{}`, [], 0)
}

test "pairs that aren't under the prefix are skipped" {
  pairs: List<TextPair> = [
    ("app.port", "80"),
    ("apple.x", "1"),
    ("App.port", "81"),
    (`"app".y`, "2"),
    ("other..z", "x"),
    ("jobs[4000000000]", "1"),
  ]
  expect restore_from_text(pairs, app).json() == `{"port":80}`
  expect restore_from_text(pairs[1..], app).json() == `{}`
  expect restore(pairs.map(pair => (pair.0, Tree.null)), app).json() == `{"port":null}`
}

test "a byte-order mark before a key hides it from the prefix" {
  pairs: List<TextPair> = [("\u{feff}app.host", "1"), ("app.port", "2")]
  expect restore_from_text(pairs, app).json() == `{"port":2}`
}

test "a bracket follows the prefix only in the brackets style" {
  options = Options { ..app, index_style: :separated }
  expect restore_from_text([("app.0", "1"), ("app[1]", "2")], options).json() == "[1]"
}

test "a report's keys and places have the prefix" {
  pairs: List<TextPair> = [
    ("app.", "1"),
    ("app.a", "1"),
    ("app.a.b", "2"),
    ("app.c[2]", "1"),
    ("app.d", "x"),
  ]
  expected = Problems {
    bad_keys: [BadKey { key: "app.", fault: :empty_name }],
    bad_values: [BadValue { key: "app.d" }],
    contradictions: [Contradiction { place: "app.a", as_value: ["app.a"], as_object: ["app.a.b"] }],
    gaps: [Gap { place: "app.c", last_index: 2, first_missing: 0, missing: 2 }],
  }

  expect restore_from_text(pairs, app) fails expected
}

test "the prefix alone is the whole document's place" {
  whole = Contradiction { place: "app", as_value: ["app"], as_object: ["app.x"] }
  expected = Problems { contradictions: [whole] }
  expect restore_from_text([("app", "1"), ("app.x", "2")], app) fails expected
}

test "a prefix may end in the separator" {
  options = Options { prefix: "APP_", separator: "_" }
  document = restore_from_text([("APP_PORT", "80"), ("APPLE_X", "1")], options)
  expect document.json() == `{"PORT":80}`
  expect flatten_to_text(document, options) == [("APP_PORT", "80")]
  expect key_bytes(document, options) == 8

  dotted = Options { prefix: "app." }
  expect restore_from_text([("app.port", "80")], dotted).json() == `{"port":80}`
  expect flatten_to_text(parse("[5]"), dotted) == [("app[0]", "5")]
  expect flatten_to_text(parse("7"), dotted) == [("app", "7")]
}

test "a prefix that ends in the separator also takes the key that lacks that separator" {
  options = Options { prefix: "APP_", separator: "_" }
  expect restore_from_text([("APP", "7")], options).json() == "7"

  found = problems_of_text([("APP", "7"), ("APP_PORT", "80")], options)
  whole = Contradiction { place: "APP", as_value: ["APP"], as_object: ["APP_PORT"] }
  expect found == Problems { contradictions: [whole] }
  expect "{found}" == `"APP" is a value in "APP" but an object in "APP_PORT"`
}

test "in headers, the separator that a prefix may end in is always a dot" {
  (prefix, key) = each(("X-Order.", "x-order.id"), ("X-Order/", "x-order%2f.id"))
  expect flatten_to_text(parse(`{"id":7}`), Options { prefix, separator: "/", for_headers: true })
    == [(key, "7")]
}

test "only one separator is left off a prefix" {
  pairs: List<TextPair> = [("app..port", "80")]
  expected = Problems { bad_keys: [BadKey { key: "app..port", fault: :empty_name }] }
  expect restore_from_text(pairs, Options { prefix: "app." }) fails expected
  expect restore_from_text(pairs, Options { prefix: "app.." }).json() == `{"port":80}`
}

test "a prefix that's only the separator, or that ends in a part of it, stays as it is" {
  document = parse(`{"a":1}`)
  expect flatten_to_text(document, Options { prefix: ".", for_headers: each(false, true) })
    == [("..a", "1")]
  expect flatten_to_text(document, Options { prefix: "app_", separator: "__" })
    == [("app___a", "1")]
  expect restore_from_text([(".a", "1"), ("..b", "2")], Options { prefix: "." }).json() == `{"b":2}`
}

test "a prefix takes the keys of one that only adds a part of the separator" {
  options = Options { ..app, separator: "__" }
  expect restore_from_text([("app___x", "1")], options).json() == `{"_x":1}`
}

type SomeText = Text where not it.is_empty()

test "every call leaves the last separator off any prefix, and keeps the rest" (
  sample: json.Sample,
  start: SomeText,
  chosen: Options,
) {
  document = sample.tree()
  separator = if chosen.for_headers { "." } else { chosen.separator }
  kept = start + separator.repeat(each(0, 1))
  options = Options { ..chosen, prefix: kept + separator, max_value_depth: 10_000 }

  // No separator has a digit, so this prefix is kept whole. Its keys are mine but for that digit.
  marked = Options { ..options, prefix: kept + "0" }
  end = flatten(:null, marked)[0].0.size
  pairs = flatten(document, marked).map(((key, value)) => (key[..end - 1] + key[end..], value))

  expect flatten(document, options) == pairs
  expect key_bytes(document, options) == pairs.sum(pair => pair.0.size)
  expect restore(pairs, options) == document

  written = flatten_to_text(document, options)
  expect written.map(pair => pair.0) == pairs.map(pair => pair.0)
  expect restore_from_text(written, options) == document
}

test "a document comes back under an awkward prefix, beside keys that nearly have it" {
  prefix = each("a_", "_", ".", `"`, `"a"`, "a[", "[0]", "7", "é")
  options = Options { prefix, separator: each(".", "__", "→"), index_style: each(IndexStyle.all) }
  others: List<TextPair> = [("", "x"), ("{prefix}_", "x"), ("{prefix}é", "x"), ("è{prefix}", "x")]
  for source in ["7", "[[],[1]]", `{}`, `{"":{"_":1},"0":2,"_a":[3],"\"":4}`] {
    pairs = others + flatten_to_text(parse(source), options) + others
    expect restore_from_text(pairs, options).json() == source
  }
}
