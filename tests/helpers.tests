// What several files of tests share. Options that are left out are the package's defaults.

import flatdoc { Options, Pair, Problems, TextPair, restore, restore_from_text }
import json { Tree }

pub fn parse(source: Str) -> Tree {
  json.parse_with(source, json.Options { max_depth: 10_000 }).tree() catch _ {
    panic("the test's JSON is invalid")
  }
}

// What `restore` reports, which is empty if it accepts the pairs.
pub fn problems_of(pairs: [Pair], options: Options = Options {}) -> Problems {
  _ = restore(pairs, options) catch found { return found }
  Problems {}
}

// The same for `restore_from_text`.
pub fn problems_of_text(pairs: [TextPair], options: Options = Options {}) -> Problems {
  _ = restore_from_text(pairs, options) catch found { return found }
  Problems {}
}

// How restoring ended, as a value that can be compared.
pub type Outcome = restored(Tree) | refused(Problems)

// Makes pairs from lines such as `a.b=1`.
pub fn pairs_of(lines: [Str]) -> List<Pair> {
  lines.map(line => {
    (key, value) = line.cut('=')
    (copy key, parse(value else panic("the test's line has no =")))
  })
}

// Expects the same report for these lines in both directions.
pub fn expect_problems(lines: [Str], expected: Problems, options: Options = Options {}) {
  expect problems_of(pairs_of(lines), options) == expected
  expect problems_of(pairs_of(lines).reversed(), options) == expected
}

pub fn message_for(lines: [Str]) -> Text { "{problems_of(pairs_of(lines))}" }

// Every character in one of Unicode's planes, which are numbered from 0 to 16.
pub fn plane_of_unicode(plane: Int) -> Text {
  var text = ""
  for low in 0..0x10000 {
    if Char.of(u32(plane * 0x10000 + low)) is some(char) { text.push_char(char) }
  }

  text
}
