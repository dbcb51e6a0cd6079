// Keys come from outside, and messages go to logs and terminals.

import flatdoc { BadValue, TextPair }
import json

fn plane_of_unicode(plane: Int) -> Text {
  var text = ""
  for low in 0..0x10000 {
    if Char.of(u32(plane * 0x10000 + low)) is some(char) { text.push_char(char) }
  }

  text
}

fn is_safe(message: Str) -> Bool { not message.chars.any(char => char.is_unsafe_to_print()) }

test "a message is safe to print, whatever characters its keys have" {
  name = plane_of_unicode(each(0..=16))
  place = flatdoc.flatten(json.from_members([(name, :null)]))[0].0
  pairs: List<TextPair> = [
    ("{place}[", "1"),
    ("{place}.values", "1"),
    ("{place}.values", "2"),
    ("{place}.roles", "not JSON"),
    ("{place}.roles[0]", "1"),
    ("{place}.roles.a", "1"),
    ("{place}.gap[1]", "1"),
  ]

  _ = flatdoc.restore_from_text(pairs) catch found {
    expect (found.bad_keys.size, found.bad_values.size, found.contradictions.size, found.gaps.size)
      == (1, 1, 2, 1)
    expect is_safe("{found}")
    return
  }

  expect false
}

test "a message spells a key as a JSON string, whatever characters it has" {
  key = plane_of_unicode(each(0..=16))
  message = "{BadValue { key }}"
  quoted = message.trim_prefix("the value at ").trim_suffix(" can't be read as JSON")
  expect json.unquote(quoted) == key
}
