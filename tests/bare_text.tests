// Texts that go without their quotes.

import flatdoc { BadValue, Contradiction, Options, Problems, TextPair, restore_from_text }
import json { Tree }

const bare = Options { bare_text: true }

fn parse(source: Str) -> Tree { json.parse(source).tree() }

fn problems_of(pairs: [TextPair], options: Options = bare) -> Problems {
  _ = restore_from_text(pairs, options) catch found { return found }
  Problems {}
}

test "a value that isn't JSON is a text, exactly as it was given" {
  pairs: List<TextPair> = [
    ("a", "01234"),
    ("b", "1.2.3"),
    ("c", "True"),
    ("d", "[draft"),
    ("e", `"x"`),
    ("f", "[1, 2]"),
    ("g", " x "),
  ]
  expect restore_from_text(pairs, bare)
    == parse(`{"a":"01234","b":"1.2.3","c":"True","d":"[draft","e":"x","f":[1,2],"g":" x "}`)
  expect problems_of(pairs, Options {})
    == Problems { bad_values: ["a", "b", "c", "d", "g"].map(key => BadValue { key }) }
}

test "two values at one place are compared after they're read" {
  expect restore_from_text([("a", "x"), ("a", `"x"`)], bare) == parse(`{"a":"x"}`)
  expect problems_of([("a", "x"), ("a", each("y", "null"))])
    == Problems { contradictions: [Contradiction { place: "a", as_value: ["a", "a"] }] }
}

test "JSON is still refused for a repeated name, half a surrogate pair or its depth" {
  expect problems_of([("a", each(`{"k":1,"k":2}`, `"\ud83d"`))])
    == Problems { bad_values: [BadValue { key: "a" }] }

  shallow = Options { ..bare, max_value_depth: 1 }
  expect problems_of([("a", "[[1]]")], shallow)
    == Problems { bad_values: [BadValue { key: "a", fault: :too_deep }] }
  expect restore_from_text([("a", "[[1]")], shallow) == parse(`{"a":"[[1]"}`)
}

test "JSON with spaces around it or a byte-order mark before it is still JSON" {
  value = each(" 1 ", "\t1\r\n", "\u{feff}1")
  expect restore_from_text([("a", value)], Options { bare_text: each(false, true) })
    == parse(`{"a":1}`)
}
