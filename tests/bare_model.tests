// Whether a value is bare depends on the json package saying "not JSON" of just the right texts,
// whatever else is wrong with them. This holds both calls to a plain reading of JSON's grammar.

import flatdoc { Options, Problems, flatten_to_text, restore_from_text }
import json { Tree }
import ./helpers { Outcome }

const blank = ascii_set(" \t\r\n")
const digits = ascii_set("0123456789")

fn is_json(text: Str) -> Bool { after_value(text.trim_prefix("\u{feff}"))?.size == 0 }

// Like the functions below, this returns what follows the thing that `source` begins with, or none
// if it doesn't begin with one.
fn after_value(source: [u8]) -> [u8]? {
  start = after_blanks(source)
  rest = match try start.first() {
    '[' => after_items(start[1..], ']')
    '{' => after_items(start[1..], '}')
    '"' => after_string(start)
    't' => start.strip_prefix("true")
    'f' => start.strip_prefix("false")
    'n' => start.strip_prefix("null")
    else => after_number(start)
  }

  after_blanks(try rest)
}

fn after_blanks(source: [u8]) -> [u8] { source[source.skip(0, blank)..] }

fn after_items(source: [u8], closing: u8) -> [u8]? {
  var rest = after_blanks(source)
  if rest.first() == closing { return rest[1..] }

  loop {
    if closing == '}' {
      rest = try after_blanks(try after_string(after_blanks(rest))).strip_prefix(":")
    }

    rest = try after_value(rest)
    if rest.first() == closing { return rest[1..] }
    rest = try rest.strip_prefix(",")
  }
}

fn after_string(source: [u8]) -> [u8]? {
  var rest = try source.strip_prefix("\"")
  loop {
    match try rest.first() {
      '"' => return rest[1..]
      0..=0x1f => return none
      '\\' => rest = try after_escape(rest[1..])
      else => rest = rest[1..]
    }
  }
}

fn after_escape(source: [u8]) -> [u8]? {
  letter = try source.first()
  if `"\/bfnrt`.bytes.has(letter) { return source[1..] }
  if letter != 'u' or (try source.slice(1, 5)).parse_digits(16) is none { return none }
  source[5..]
}

fn after_number(source: [u8]) -> [u8]? {
  whole = source.strip_prefix("-") else source
  var rest = try (whole.strip_prefix("0") else after_digits(whole))
  if rest.strip_prefix(".") is some(fraction) { rest = try after_digits(fraction) }

  power = (rest.strip_prefix("e") else rest.strip_prefix("E")) else return rest
  after_digits(power.strip_prefix("+") else power.strip_prefix("-") else power)
}

fn after_digits(source: [u8]) -> [u8]? {
  count = source.skip(0, digits)
  if count == 0 { none } else { source[count..] }
}

fn outcome(value: Str, options: Options) -> Outcome {
  :restored(restore_from_text([("doc", value)], options) catch found { return :refused(found) })
}

fn check(text: Str, for_headers: Bool) {
  quoted = Options { prefix: "doc", for_headers, max_value_depth: 1 }
  bare = Options { ..quoted, bare_text: true }
  document = Tree.text(text)
  expect outcome(text, bare)
    == if is_json(text) { outcome(text, quoted) } else { :restored(document) }

  is_unfit = text.chars.any(char => Int(char) < 0x20)
    or text.trim_chars(" ") != text
    or (for_headers and text.chars.any(char => char is not ' '..='~'))
  written = flatten_to_text(document, bare)[0].1
  expect written
    == if is_json(text) or is_unfit { flatten_to_text(document, quoted)[0].1 } else { text }
  expect outcome(written, bare) == :restored(document)
}

const marks: List<Text> = ["", " ", "\n", "\u{feff}", "[", "]", `{`, "}", ",", "\"", `\`, "-", "."]
const words: List<Text> = ["0", "1", "e", "é", "true", "null", `\ud83d`, `"k":`, `{"k":1,"k":2}`]
const pieces = marks + words

test "every short run of JSON's pieces is read and written as the grammar says" {
  // The last two put the run beyond the depth limit, where the parser builds nothing.
  (before, after) = each(("", ""), ("\"", "\""), ("[[", "]]"), (`[{"k":`, "}]"))
  for_headers = each(false, true)
  for x in pieces {
    for y in pieces {
      for z in pieces { check("{before}{x}{y}{z}{after}", for_headers) }
    }
  }
}

test "any text is read and written as the grammar says" (text: Text, for_headers: Bool) {
  check(text, for_headers)
}

test "so is any JSON, whole or with one character changed" (
  sample: json.Sample,
  position: u16,
  for_headers: Bool,
) {
  source = sample.tree().json()
  check(source, for_headers)

  chars = source.char_list().map(char => "{char}")
  at = Int(position) % chars.size
  for piece in pieces {
    check(chars[..at].join("") + piece + chars[at + 1..].join(""), for_headers)
  }
}
