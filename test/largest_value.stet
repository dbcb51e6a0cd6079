// The largest value that headers can carry comes back, and one more byte is refused, though it's
// only a sixth of the limit before it's escaped. The limit on a bare text is as exact.

import flatdoc { BadValue, Options, Problems }
import json { Tree }

const headers = Options { for_headers: true }
const bare = Options { prefix: "doc", bare_text: true }

// A text whose JSON has this size once it's escaped.
fn text_of_size(size: Size) -> Tree {
  :text("\u{7f}".repeat((size - 2) / 6) + "a".repeat((size - 2) % 6))
}

fn check_largest() {
  document = text_of_size(json.max_size)
  pairs = flatdoc.flatten_to_text(document, headers)
  if pairs[0].1.size != json.max_size { panic("the value isn't the largest") }
  if flatdoc.restore_from_text(pairs, headers) != document { panic("the value didn't come back") }
}

// As JSON, this text would be twice the limit.
fn check_largest_bare() {
  pairs = flatdoc.flatten_to_text(:text(`\`.repeat(json.max_size)), bare)
  if pairs[0].1.size != json.max_size { panic("the bare text isn't the largest") }
  if flatdoc.restore_from_text(pairs, bare) != :text(`\`.repeat(json.max_size)) {
    panic("the bare text didn't come back")
  }
}

fn check_not_written(document: Tree, options: Options) {
  _ = flatdoc.flatten_to_text(document, options) catch bad {
    if bad.key == "doc" and bad.fault is :unreadable { return }
    fail bad
  }

  panic("a value was written that can't be read back")
}

fn check_not_read(take value: Text) {
  _ = flatdoc.restore_from_text([("doc", value)], bare) catch found {
    if found == (Problems { bad_values: [BadValue { key: "doc" }] }) { return }
    fail found
  }

  panic("a value was read that's over the limit")
}

fn main() {
  check_largest()
  check_not_written(text_of_size(json.max_size + 1), headers)

  check_largest_bare()
  for start in ["", "\u{feff}"] {
    filling = json.max_size + 1 - start.size
    check_not_written(:text(start + "a".repeat(filling)), bare)
    check_not_read(start + "a".repeat(filling))
  }

  // This would fit if it were bare, but it has to keep its quotes.
  check_not_written(:text("1".repeat(json.max_size - 1)), bare)
}
