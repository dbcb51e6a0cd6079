// A document that's carried in message headers.

import flatdoc {
  BadKey, BadValue, Contradiction, Gap, IndexStyle, KeyFault, Options, Problems, TextPair, flatten,
  flatten_to_text, key_bytes, restore_from_text,
}
import json { Tree }
import ./helpers { parse, plane_of_unicode, problems_of_text }

const headers = Options { for_headers: true }

test "an order comes back from among other headers, in whatever case" {
  order = parse(`{"orderId":7,"items":[{"sku":"A1"}],"city":"Łódź"}`)
  options = Options { ..headers, prefix: "X-Order" }
  city = `"\u0141\u00f3d\u017a"`
  expect flatten_to_text(order, options)
    == [("x-order.order%49d", "7"), ("x-order.items.0.sku", `"A1"`), ("x-order.city", city)]
  expect key_bytes(order, options) == 48

  received: List<TextPair> = [
    ("Host", "shop"),
    ("X-ORDER.ORDER%49D", "7"),
    ("X-Order.Items.0.Sku", `"A1"`),
    ("x-order-id", "[["),
    ("X-Order.city", city),
  ]
  expect restore_from_text(received, options) == order
}

test "names and values are escaped, whatever the separator and index style" {
  document = parse(`{"404":[[]],"":{"a.b":1},"é %":2,"Id":3,"id":"a\nb😀"}`)
  options = Options { ..headers, separator: "/", index_style: each(IndexStyle.all) }
  pairs = flatten_to_text(document, options)
  expect pairs == [
    ("doc.%3404.0", "[]"),
    ("doc.%.a%2eb", "1"),
    ("doc.%c3%a9%20%25", "2"),
    ("doc.%49d", "3"),
    ("doc.id", `"a\nb\ud83d\ude00"`),
  ]
  expect restore_from_text(pairs, options) == document
}

test "a value's names are escaped too, but only when it's written as text" {
  value = parse(`{"É":" ~\u007f\\é"}`)
  document = Tree.list([value])
  options = Options { ..headers, max_depth: 1 }
  expect flatten_to_text(document, options) == [("doc.0", `{"\u00c9":" ~\u007f\\\u00e9"}`)]
  expect flatten(document, options) == [("doc.0", value)]
  expect restore_from_text([("doc.0", value.json())], options) == document
}

test "every character is escaped as it should be, and comes back in a name and in a value" {
  text = plane_of_unicode(each(0..=16))
  var expected = ""
  for unit in Tree.text(text).json().to_utf16() {
    if 0x20 <= unit <= 0x7e {
      expected.push(u8(unit))
    } else {
      expected.add(`\u` + Int(unit).hex(4))
    }
  }

  document = json.from_members([(text, :text(text))])
  (key, value) = flatten_to_text(document, headers)[0]
  expect value == expected
  expect restore_from_text([(key.upper_ascii(), value)], headers) == document
}

test "a prefix is lowered and escaped, and keys are matched against that spelling" {
  options = Options { ..headers, prefix: "My App.v2" }
  expect flatten_to_text(parse("7"), options) == [("my%20app.v2", "7")]

  pairs: List<TextPair> = [("MY%20App.V2", "7"), ("My App.v2", "8"), ("%6dy%20app.v2", "9")]
  expect restore_from_text(pairs, options).json() == "7"
  expect flatten(:null, Options { ..headers, prefix: "É%" })[0].0 == "%c3%89%25"
  expect flatten(:null, Options { ..headers, prefix: "404" })[0].0 == "404"
}

test "keys that differ in case or by a needless escape are one place" {
  pairs: List<TextPair> = [
    ("doc.a", "1"),
    ("DOC.A", "1"),
    ("doc.%61", "1"),
    ("doc.%41", "2"),
    ("doc.%30", "3"),
  ]
  expect restore_from_text(pairs, headers).json() == `{"a":1,"A":2,"0":3}`
  expect restore_from_text([("doc.0%31.%C3%A9", "1")], headers).json() == `{"01":{"é":1}}`

  expect problems_of_text([("Doc.Tag", "1"), ("DOC.TAG", "2")], headers) == Problems {
    contradictions: [Contradiction { place: "doc.tag", as_value: ["DOC.TAG", "Doc.Tag"] }],
  }
}

test "an underscore is escaped in a header's name, but not in its prefix" {
  users = parse(`{"user_id":7,"user-id":8}`)
  pairs = flatten_to_text(users, headers)
  expect pairs == [("doc.user%5fid", "7"), ("doc.user-id", "8")]
  expect restore_from_text(pairs, headers) == users
  expect key_bytes(users, headers) == 24

  document = parse(`{"a_b":1}`)
  expect flatten_to_text(document, Options { ..headers, prefix: "my_app" })
    == [("my_app.a%5fb", "1")]
  expect flatten_to_text(document) == [("a_b", "1")]
}

test "a plain underscore is still read as itself, and a report's place has it escaped" {
  expect restore_from_text([("doc.user_id", "7"), ("DOC.USER%5FID", "7")], headers).json()
    == `{"user_id":7}`

  both = Contradiction { place: "doc.user%5fid", as_value: ["doc.user%5fid", "doc.user_id"] }
  expect problems_of_text([("doc.user_id", "7"), ("doc.user%5fid", "8")], headers)
    == Problems { contradictions: [both] }
}

test "a gap below a plain underscore is reported with it escaped, or filled if that's allowed" {
  pairs: List<TextPair> = [("DOC.A_B.2", "1")]
  gap = Gap { place: "doc.a%5fb", last_index: 2, first_missing: 0, missing: 2 }
  expect problems_of_text(pairs, headers) == Problems { gaps: [gap] }
  expect restore_from_text(pairs, Options { ..headers, max_missing_items: 2 }).json()
    == `{"a_b":[null,null,1]}`
}

fn expect_bad_keys(keys: [Str], fault: KeyFault, needs_percent: Bool = false) {
  for key in keys {
    expect problems_of_text([(key, "1")], headers)
      == Problems { bad_keys: [BadKey { key, fault, needs_percent }] }
  }
}

test "a misspelled key of mine is refused, with its fault" {
  expect_bad_keys(["doc.a[0]", `doc."a"`, "doc.é", "doc.\u{212a}", "doc.%ff %"], :bad_character)
  expect_bad_keys(
    ["doc.a%", "doc.%4g", "doc.%4", "doc.%4.1", "doc.%%", "doc.%+1", "doc.%é"],
    :bad_escape,
  )
  expect_bad_keys(["doc.%ff", "doc.%c0%80", "doc.%ed%a0%bd", "doc.%c3.%a9"], :not_utf8)
  expect_bad_keys(["doc..a", "DOC."], :empty_name, needs_percent: true)
  expect_bad_keys(["doc.a.01"], :bad_index)
  expect_bad_keys(["doc.99999999999999999999"], :huge_index)
  expect_bad_keys(["doc" + ".a".repeat(101)], :too_deep)
  expect problems_of_text([("doc" + ".a".repeat(100), "1")], headers).is_empty()
}

test "a message says what's wrong with a header's key" {
  expect "{problems_of_text([("doc.%FF", "1"), ("doc.a%", "1"), ("doc.a[0]", "1")], headers)}"
    == `the key "doc.%FF" has escapes that don't make UTF-8; `
      + `the key "doc.a%" has a % without two hex digits after it; `
      + `the key "doc.a[0]" has a character that has to be escaped in a header`
}

test "the message for an empty name says how it's written, with headers or without" {
  pairs: List<TextPair> = [("doc..a", "1")]
  bare_text = each(false, true)
  expect "{problems_of_text(pairs, Options { ..headers, bare_text })}"
    == `the key "doc..a" has an empty name, which has to be written %`
  expect "{problems_of_text(pairs, Options { prefix: each("", "doc"), bare_text })}"
    == `the key "doc..a" has an empty name that isn't in quotes`
}

test "a huge index in a header is refused as a gap" {
  gap = Gap { place: "doc.a", last_index: 4_000_000_000, first_missing: 0, missing: 4_000_000_000 }
  expect problems_of_text([("doc.a.4000000000", "1")], headers) == Problems { gaps: [gap] }
}

test "a report has each key as it was given, and each place as flattening spells it" {
  expect problems_of_text([("DOC.%4A%61.1", "x")], headers) == Problems {
    bad_values: [BadValue { key: "DOC.%4A%61.1" }],
    gaps: [Gap { place: "doc.%4aa", last_index: 1, first_missing: 0, missing: 1 }],
  }
}

test "only a dot follows the prefix in a key of mine" {
  key = each("doc[0]", "doc/a", "docs.a", "do", "", "%64oc.a", "doc%2ea", "doé", "host")
  expect restore_from_text([(key, "x")], Options { ..headers, separator: "/" }).json() == `{}`
}

// The document whose one key has this step after its prefix, or none if that's a bad key. This
// decodes with std's function, and not the package's.
fn document_of(step: Str) -> Tree? {
  word = step.lower_ascii()
  if word == "%" { return json.from_members([("", :null)]) }
  if word.bytes.all(byte => byte.is_digit()) {
    index = try word.to_int()
    return if "{index}" == word { Tree.list(List.filled(index + 1, Tree.null)) } else { none }
  }

  if not word.bytes.all(byte => byte.is_letter() or byte.is_digit() or "-_%".has(byte)) {
    return none
  }

  for after in word.split('%').list()[1..] {
    if after.size < 2 or after[..2].parse_digits(16) is none { return none }
  }

  json.from_members([(try (try word.bytes.percent_decode()).into_text(), :null)])
}

test "every short step is read or refused as a plain decoder says" {
  pieces = ["", "%", "0", "4", "a", "F", "g", "-", "_", "+", "\"", "é", "%C3", "%a9"]
  options = Options { ..headers, max_missing_items: 9999 }
  halves = pieces.flat_map(first => pieces.map(second => first + second))
  for step in halves.flat_map(first => halves.map(second => first + second)) {
    pairs: List<TextPair> = [("doc.{step}", "null")]
    if document_of(step) is some(document) {
      expect restore_from_text(pairs, options) == document
    } else {
      expect problems_of_text(pairs, options).bad_keys.size == 1
    }
  }
}

test "any document is fit for headers, and comes back from among others in any case" (
  sample: json.Sample,
  chosen: Options,
  others: List<TextPair>,
  capitals: u8,
) {
  options = Options { ..chosen, for_headers: true, max_value_depth: 10_000 }
  prefix = flatten(:null, options)[0].0
  var received = others.filter(pair => not "{pair.0.lower_ascii()}.".starts_with("{prefix}."))
  for (key, value) in flatten_to_text(sample.tree(), options) {
    expect key.size > 0
      and key.bytes.all(byte => byte is 'a'..='z' | '0'..='9' | '-' | '_' | '.' | '%')
    expect value.bytes.all(byte => byte is ' '..='~')

    var changed = ""
    for at, char in key.char_list() {
      changed.push_char(if ((capitals >> (at % 8)) & 1) == 1 { char.upper_ascii() } else { char })
    }

    received.push((changed, value))
    received.push(("{prefix}-{key}", "[["))
  }

  expect restore_from_text(received, options) == sample.tree()
}

// What a WSGI or CGI server hands on. It turns each name into a variable's and joins the values of
// those that are then the same. The application takes each `_` in a variable's name for a `-`.
fn through_gateway(pairs: [TextPair]) -> List<TextPair> {
  var variables = Map<Text, List<Text>>()
  for (key, value) in pairs {
    variables.get_or_insert(key.upper_ascii().replace("-", "_"), []).push(value)
  }

  variables.map((name, values) => (name.replace("_", "-"), values.join(",")))
}

test "any document comes back through a server that treats _ and - as one" (
  sample: json.Sample,
  first: Text,
  second: Text,
  chosen: Options,
) {
  prefix = chosen.prefix.replace("_", "")
  options = Options { ..chosen, prefix, for_headers: true, max_value_depth: 10_000 }

  // Drawn names would seldom differ in just one character.
  names = List.filled_by(128, code => "{first}{Char(u8(code))}{second}")
  document = Tree.list([sample.tree(), json.from_members(names.map(name => (name[..], Tree.null)))])
  expect restore_from_text(through_gateway(flatten_to_text(document, options)), options) == document
}
