// A byte-order mark before a value counts towards the limit of 1 GiB, which is exact to the byte.

import flatdoc { BadValue, Options, Problems }
import json { Tree }

// With its mark and its quotes, a text of this many letters is exactly 1 GiB.
const too_many = 1_073_741_819

fn restore_marked(letters: Size, options: Options) -> Tree {
  flatdoc.restore_from_text([("a", "\u{feff}\"" + "a".repeat(letters) + "\"")], options)
}

fn check_not_read(letters: Size, options: Options) {
  _ = restore_marked(letters, options) catch found {
    if found == (Problems { bad_values: [BadValue { key: "a", fault: :unreadable }] }) { return }
    fail found
  }

  panic("a value was read that's over the limit")
}

fn check_read(letters: Size, options: Options) {
  if restore_marked(letters, options) != json.from_members([("a", :text("a".repeat(letters)))]) {
    panic("the largest value wasn't restored")
  }
}

fn main() {
  for bare_text in [false, true] {
    options = Options { bare_text }
    check_read(too_many - 1, options)
    check_not_read(too_many, options)
    check_not_read(too_many + 2, options)
  }
}
