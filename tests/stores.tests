// Values have to get through stores that give some characters a meaning of their own.

import flatdoc { Options, flatten_to_text, restore_from_text }
import json { Tree }
import ./helpers { parse }

fn check_values(document: Tree, options: Options) {
  for (_, value) in flatten_to_text(document, Options { ..options, max_value_depth: 10_000 }) {
    expect value.chars.all(char => char >= ' ')
    expect value.trim() == value
  }
}

test "no value has a control character or can be trimmed, whatever the document and the options" (
  sample: json.Sample,
  texts: List<Text>,
  options: Options,
) {
  document = Tree.list([sample.tree()] + texts.map(text => Tree.text(text)))
  for bare_text in [false, true] { check_values(document, Options { ..options, bare_text }) }
}

test "that holds for a text with any ASCII character at its start, in its middle or at its end" {
  options = Options {
    max_depth: each(1, 100),
    for_headers: each(false, true),
    bare_text: each(false, true),
  }

  for code in 0..128 {
    char = Char(u8(code))
    for text in ["{char}", "{char}x", "x{char}y", "x{char}", "é{char}é", "{char}1{char}"] {
      // At the depth limit, the text is a name and a member inside one value.
      check_values(:list([:text(text), json.from_members([(text, :text(text))])]), options)
    }
  }
}

test "a number doesn't keep the blanks that it was read with" {
  number = json.Number.read_json(" \t1\r\n ") else panic("the test's number is invalid")
  expect flatten_to_text(:number(number)) == [("", "1")]
}

test "saving a shorter list over a longer one brings the removed items back" {
  var store = Map.of_pairs(flatten_to_text(parse("[1,2,3]")))
  for (key, value) in flatten_to_text(parse("[4,5]")) { store[key] = value }

  expect restore_from_text(store.map((key, value) => (copy key, copy value))).json() == "[4,5,3]"
}
