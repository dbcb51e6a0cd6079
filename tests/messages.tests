// What a refusal says. Keys come from outside, and messages go to logs and terminals.

import flatdoc { BadKey, BadValue, Contradiction, Gap, Problems, TextPair }
import json { Tree }
import ./helpers { expect_problems, message_for, plane_of_unicode, problems_of }

fn is_safe(message: Str) -> Bool { not message.chars.any(char => char.is_unsafe_to_print()) }

test "problems of every kind are reported at once" {
  expect_problems(
    ["z[1]=1", "y[=1", "x=1", "x=2", "z[2].a=1", "z[2].a.b=1", "a..b=1", "b[3]=1"],
    Problems {
      bad_keys: [
        BadKey { key: "a..b", fault: :empty_name },
        BadKey { key: "y[", fault: :unclosed_bracket },
      ],
      contradictions: [
        Contradiction { place: "x", as_value: ["x", "x"] },
        Contradiction { place: "z[2].a", as_value: ["z[2].a"], as_object: ["z[2].a.b"] },
      ],
      gaps: [
        Gap { place: "b", last_index: 3, first_missing: 0, missing: 3 },
        Gap { place: "z", last_index: 2, first_missing: 0, missing: 1 },
      ],
    },
  )
}

test "a message names the keys at fault" {
  expect message_for(["a=1", "a.b=1", "a.c=1", "a[0]=1"])
    == `"a" is a value in "a" but a list in "a[0]" but an object in "a.b", "a.c"`
  expect message_for(["=1", "=2"]) == `the document is given different values by "", ""`
  expect message_for(["a[2]=1", "a[0]=1", "\n[=1"])
    == `the key "\n[" has a bracket that's never closed; `
      + `"a" has index 2 but lacks 1 item before it, starting at 1 (see max_missing_items)`
}

test "a message stays in proportion, however many levels are contradicted" {
  name = "n".repeat(10_000)
  step = each("[1]", ".a")
  pairs = List.filled_by(99, levels => (name + step.repeat(levels), Tree.null))
  size = "{problems_of(pairs)}".size
  expect name.size < size <= 2 * pairs.sum(pair => pair.0.size)
}

test "a key can't break a message's line, or send a command to a terminal" {
  expect message_for(["a\u{2028}b\u{85}c\u{9b}2J\u{202e}é[=1"])
    == `the key "a\u2028b\u0085c\u009b2J\u202eé[" has a bracket that's never closed`
}

test "a message is safe to print, whatever characters its keys have" {
  name = plane_of_unicode(each(0..=16))
  place = flatdoc.flatten(json.from_members([(name, :null)]))[0].0
  pairs: List<TextPair> = [
    ("{place}[", "1"),
    ("{place}.values", "1"),
    ("{place}.values", "2"),
    ("{place}.roles", "not JSON"),
    ("{place}.roles[0]", "1"),
    ("{place}.roles.a", "1"),
    ("{place}.gap[1]", "1"),
  ]

  _ = flatdoc.restore_from_text(pairs) catch found {
    expect (found.bad_keys.size, found.bad_values.size, found.contradictions.size, found.gaps.size)
      == (1, 1, 2, 1)
    expect is_safe("{found}")
    return
  }

  expect false
}

test "a message spells a key as a JSON string, whatever characters it has" {
  key = plane_of_unicode(each(0..=16))
  message = "{BadValue { key }}"
  quoted = message.trim_prefix("the value at ").trim_suffix(" can't be read as JSON")
  expect json.unquote(quoted) == key
}
