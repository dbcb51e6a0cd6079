// Texts that go without their quotes.

import flatdoc {
  BadValue, Contradiction, Options, Problems, TextPair, flatten, flatten_to_text, key_bytes,
  restore, restore_from_text,
}
import json { Tree }
import ./helpers { parse, problems_of_text }

const bare = Options { bare_text: true }
const headers = Options { bare_text: true, for_headers: true }

test "a value that isn't JSON is a text, exactly as it was given" {
  pairs: List<TextPair> = [
    ("a", "01234"),
    ("b", "1.2.3"),
    ("c", "True"),
    ("d", "[draft"),
    ("e", `"x"`),
    ("f", "[1, 2]"),
    ("g", " x "),
  ]
  expect restore_from_text(pairs, bare)
    == parse(`{"a":"01234","b":"1.2.3","c":"True","d":"[draft","e":"x","f":[1,2],"g":" x "}`)
  expect problems_of_text(pairs)
    == Problems { bad_values: ["a", "b", "c", "d", "g"].map(key => BadValue { key }) }
}

test "a value is read as a text even if that text would be written in quotes" {
  expect restore_from_text([("a", " x "), ("b", "x\ny")], bare) == parse(`{"a":" x ","b":"x\ny"}`)
}

test "a value that's written by hand is JSON if it can be, whatever was meant" {
  pairs: List<TextPair> = [("v", "1.10"), ("t", `"C:\temp"`), ("p", `"C:\Program Files"`)]
  expect restore_from_text(pairs, bare).json()
    == `{"v":1.10,"t":"C:\temp","p":"\"C:\\Program Files\""}`
  expect restore_from_text([("", "1234e56")], bare) is :number(_)
}

test "two headers that a proxy joined are read as one text" {
  expect restore_from_text([("doc.a", "paid, refunded")], headers).json()
    == `{"a":"paid, refunded"}`
  expect problems_of_text([("doc.a", `"paid", "refunded"`)], Options { for_headers: true })
    == Problems { bad_values: [BadValue { key: "doc.a" }] }
}

test "two values at one place are compared after they're read" {
  expect restore_from_text([("a", "x"), ("a", `"x"`)], bare) == parse(`{"a":"x"}`)
  expect problems_of_text([("a", "x"), ("a", each("y", "null"))], bare)
    == Problems { contradictions: [Contradiction { place: "a", as_value: ["a", "a"] }] }
}

test "JSON is still refused for a repeated name, half a surrogate pair or its depth" {
  expect problems_of_text([("a", each(`{"k":1,"k":2}`, `"\ud83d"`))], bare)
    == Problems { bad_values: [BadValue { key: "a" }] }

  shallow = Options { ..bare, max_value_depth: 1 }
  expect problems_of_text([("a", "[[1]]")], shallow)
    == Problems { bad_values: [BadValue { key: "a", fault: :too_deep }] }
  expect restore_from_text([("a", "[[1]")], shallow) == parse(`{"a":"[[1]"}`)
}

test "JSON with spaces around it or a byte-order mark before it is still JSON" {
  value = each(" 1 ", "\t1\r\n", "\u{feff}1")
  expect restore_from_text([("a", value)], Options { bare_text: each(false, true) })
    == parse(`{"a":1}`)
}

fn expect_trip(document: Tree, pairs: [TextPair], options: Options = bare) {
  expect flatten_to_text(document, options) == pairs
  expect restore_from_text(pairs, options) == document
}

test "a text loses its quotes, and other values are still JSON" {
  expect_trip(
    parse(`{"db":{"host":"localhost","port":5432},"debug":true,"tags":[],"owner":null}`),
    [
      ("db.host", "localhost"),
      ("db.port", "5432"),
      ("debug", "true"),
      ("tags", "[]"),
      ("owner", "null"),
    ],
  )
}

test "a bare text has no escapes, and may be empty" {
  expect_trip(parse(`{"dir":"C:\\temp","say":"a \"b\" c","city":"Łódź","note":""}`), [
    ("dir", `C:\temp`),
    ("say", `a "b" c`),
    ("city", "Łódź"),
    ("note", ""),
  ])
}

test "a text inside a value that's kept together has its quotes" {
  options = Options { ..bare, max_depth: 1 }
  expect_trip(parse(`{"a":{"b":"x"},"c":"x"}`), [("a", `{"b":"x"}`), ("c", "x")], options)
}

test "a bare text comes back from among other headers" {
  order = parse(`{"status":"paid in full","orderId":7}`)
  options = Options { ..headers, prefix: "X-Order" }
  expect_trip(order, [("x-order.status", "paid in full"), ("x-order.order%49d", "7")], options)
  expect key_bytes(order, options) == 31

  received: List<TextPair> = [
    ("Host", "shop"),
    ("X-Order.Status", "paid in full"),
    ("X-ORDER.ORDER%49D", "7"),
  ]
  expect restore_from_text(received, options) == order
}

test "a text that would come back as another value keeps its quotes" {
  text = each("5432", "-1e9", "true", "null", "[]", `{"a":1}`, `"x"`, `""`, " 1\n", "\u{feff}1")
  expect_trip(:text(text), [("", json.quote(text))])
}

test "a text that would be refused as JSON keeps its quotes" {
  text = each(`{"k":1,"k":2}`, `"\ud83d"`, "[[1]]")
  expect_trip(:text(text), [("", json.quote(text))], Options { ..bare, max_value_depth: 1 })
}

test "a text with a line break or another control character keeps its quotes" {
  expect_trip(parse(`{"note":"x\nadmin=true","t":"a\tb","dir":"C:\\temp"}`), [
    ("note", `"x\nadmin=true"`),
    ("t", `"a\tb"`),
    ("dir", `C:\temp`),
  ])
}

test "a text with a space at either end keeps its quotes, with headers or without" {
  (options, start) = each((bare, ""), (headers, "doc."))
  expect_trip(
    parse(`{"pw":" secret","name":"Ann ","gap":" ","say":"a b","none":""}`),
    [
      ("{start}pw", `" secret"`),
      ("{start}name", `"Ann "`),
      ("{start}gap", `" "`),
      ("{start}say", "a b"),
      ("{start}none", ""),
    ],
    options,
  )
}

test "a text that begins with a no-break space is bare, except in a header" {
  document = parse(`{"a":"\u00a0x"}`)
  expect_trip(document, [("a", "\u{a0}x")])
  expect_trip(document, [("doc.a", `"\u00a0x"`)], headers)
}

test "in a header, only a text of printable ASCII is bare" {
  (text, written) = each(
    ("Łódź", `"\u0141\u00f3d\u017a"`),
    ("a\r\nHost: b", `"a\r\nHost: b"`),
    ("\u{1f}", `"\u001f"`),
    ("\u{7f}", `"\u007f"`),
    ("~ ~", "~ ~"),
    (" ~ ", `" ~ "`),
    (`\u0141`, `\u0141`),
    ("", ""),
  )
  expect_trip(:text(text), [("doc", written)], headers)
}

test "bare_text changes no key, and the other calls ignore it" (
  sample: json.Sample,
  chosen: Options,
) {
  document = sample.tree()
  options = Options { ..chosen, bare_text: true }
  pairs = flatten(document, Options { ..chosen, bare_text: false })
  expect flatten(document, options) == pairs
  expect key_bytes(document, options) == pairs.sum(pair => pair.0.size)
  expect restore(pairs, options) == document

  written = flatten_to_text(document, Options { ..options, max_value_depth: 10_000 })
  expect written.map(pair => pair.0) == pairs.map(pair => pair.0)
}
