// The largest value that headers can carry comes back, and one more byte is refused, though it's
// only a sixth of the limit before it's escaped.

import flatdoc { Options }
import json { Tree }

const headers = Options { for_headers: true }

// A text whose JSON has this size once it's escaped.
fn text_of_size(size: Size) -> Tree {
  :text("\u{7f}".repeat((size - 2) / 6) + "a".repeat((size - 2) % 6))
}

fn check_largest() {
  document = text_of_size(json.max_size)
  pairs = flatdoc.flatten_to_text(document, headers)
  if pairs[0].1.size != json.max_size { panic("the value isn't the largest") }
  if flatdoc.restore_from_text(pairs, headers) != document { panic("the value didn't come back") }
}

fn check_too_large() {
  _ = flatdoc.flatten_to_text(text_of_size(json.max_size + 1), headers) catch bad {
    if bad.key == "doc" and bad.fault is :unreadable { return }
    fail bad
  }

  panic("a value was written that can't be read back")
}

fn main() {
  check_largest()
  check_too_large()
}
