// The limit of 1 GiB on a text value is exact to the byte, however the value is written.

import flatdoc { BadValue, Options, Problems }
import json { Tree }

const headers = Options { for_headers: true }
const bare = Options { prefix: "doc", bare_text: true }

fn main() {
  check_escaped()
  check_bare()
  for bare_text in [false, true] { check_marked(Options { bare_text }) }
}

// The largest value that headers can carry is only a sixth of the limit before it's escaped.
fn check_escaped() {
  check_largest(text_of_escaped_size(json.max_size), headers)
  check_not_written(text_of_escaped_size(json.max_size + 1), headers)
}

fn text_of_escaped_size(size: Size) -> Tree {
  :text("\u{7f}".repeat((size - 2) / 6) + "a".repeat((size - 2) % 6))
}

fn check_bare() {
  // As JSON, this text would be twice the limit.
  check_largest(:text(`\`.repeat(json.max_size)), bare)

  for start in ["", "\u{feff}"] {
    filling = json.max_size + 1 - start.size
    check_not_written(:text(start + "a".repeat(filling)), bare)
    check_not_read("doc", start + "a".repeat(filling), bare)
  }

  // This would fit if it were bare, but it has to keep its quotes.
  check_not_written(:text("1".repeat(json.max_size - 1)), bare)
}

// A byte-order mark before a value counts towards the limit.
fn check_marked(options: Options) {
  // With its mark and its quotes, a text of this many letters is exactly 1 GiB.
  too_many = 1_073_741_819
  check_not_read("a", marked_letters(too_many), options)
  check_not_read("a", marked_letters(too_many + 2), options)

  document = flatdoc.restore_from_text([("a", marked_letters(too_many - 1))], options)
  if document != json.from_members([("a", :text("a".repeat(too_many - 1)))]) {
    panic("the largest value wasn't restored")
  }
}

fn marked_letters(count: Size) -> Text { "\u{feff}\"" + "a".repeat(count) + "\"" }

fn check_largest(document: Tree, options: Options) {
  pairs = flatdoc.flatten_to_text(document, options)
  if pairs[0].1.size != json.max_size { panic("the value isn't the largest") }
  if flatdoc.restore_from_text(pairs, options) != document { panic("the value didn't come back") }
}

fn check_not_written(document: Tree, options: Options) {
  _ = flatdoc.flatten_to_text(document, options) catch bad {
    if bad.key == "doc" and bad.fault is :unreadable { return }
    fail bad
  }

  panic("a value was written that can't be read back")
}

fn check_not_read(key: Str, take value: Text, options: Options) {
  _ = flatdoc.restore_from_text([(key, value)], options) catch found {
    if found == (Problems { bad_values: [BadValue { key, fault: :unreadable }] }) { return }
    fail found
  }

  panic("a value was read that's over the limit")
}
