// What can be wrong with a set of pairs. Each kind of problem is followed by its message.

import json
import ./options { Options, most_missing_items }
import ./values { ValueFault }

// Why pairs were refused. Each list is sorted, so the order of the pairs makes no difference.
pub data Problems {
  bad_keys: List<BadKey> = [],
  bad_values: List<BadValue> = [],
  contradictions: List<Contradiction> = [],
  gaps: List<Gap> = [],
}

pub fn Problems.is_empty(self) -> Bool {
  @bad_keys.is_empty()
    and @bad_values.is_empty()
    and @contradictions.is_empty()
    and @gaps.is_empty()
}

internal fn Problems.sort(edit self) {
  @bad_keys.sort_by(bad => bad.key[..])
  @bad_values.sort_by(bad => (bad.key[..], Int(bad.fault)))
  @contradictions.sort_by(contradiction => contradiction.place[..])
  @gaps.sort_by(gap => gap.place[..])
}

Problems is Shown {
  fn text(self) -> Text {
    var sentences = @bad_keys.map(bad => "{bad}")
    sentences.append(@bad_values.map(bad => "{bad}"))
    sentences.append(@contradictions.map(contradiction => "{contradiction}"))
    sentences.append(@gaps.map(gap => "{gap}"))
    sentences.join("; ")
  }
}

pub data BadKey {
  key: Text,
  fault: KeyFault,
  // True only for an `:empty_name` in a header, which is mended with `%` and not with quotes.
  needs_percent: Bool = false,
}

// Why a key can't be read. Guessing at one could put its value in the wrong place.
pub table KeyFault | description: Str {
  empty_name       | "has an empty name that isn't in quotes"
  unclosed_quote   | "has a quote that's never closed"
  no_separator     | "has no separator after a quoted name or an index"
  bad_index        | "has an index that isn't a whole number without leading zeros"
  unclosed_bracket | "has a bracket that's never closed"
  huge_index       | "has an index that's too large for any list"
  too_deep         | "has more levels than max_depth allows"
  bad_character    | "has a character that has to be escaped in a header"
  bad_escape       | "has a % without two hex digits after it"
  not_utf8         | "has escapes that don't make UTF-8"
}

pub fn bad_key(key: Str, fault: KeyFault, options: Options) -> BadKey {
  BadKey { key, fault, needs_percent: options.for_headers and fault is :empty_name }
}

BadKey is Shown {
  fn text(self) -> Text {
    description: Str = if @needs_percent {
      "has an empty name, which has to be written %"
    } else {
      @fault.description
    }

    "the key {shown(@key)} {description}"
  }
}

pub data BadValue { key: Text, fault: ValueFault = :unreadable }

BadValue is Shown {
  fn text(self) -> Text { "the value at {shown(@key)} {@fault.description}" }
}

// All the keys at or below a place that they disagree about, by what each takes it to be. A place
// inside this one isn't reported again, which keeps a report in proportion to its input.
pub data Contradiction {
  place: Text,
  as_value: List<Text> = [],
  as_list: List<Text> = [],
  as_object: List<Text> = [],
}

Contradiction is Shown {
  fn text(self) -> Text {
    if @as_list.is_empty() and @as_object.is_empty() {
      return "{shown_place(@place)} is given different values by {shown_all(@as_value)}"
    }

    var roles = List<Text>()
    if not @as_value.is_empty() { roles.push("a value in {shown_all(@as_value)}") }
    if not @as_list.is_empty() { roles.push("a list in {shown_all(@as_list)}") }
    if not @as_object.is_empty() { roles.push("an object in {shown_all(@as_object)}") }
    "{shown_place(@place)} is {roles.join(" but ")}"
  }
}

// The list at `place` has an item at `last_index`, but no key gives `missing` of those before it.
pub data Gap {
  place: Text,
  last_index: Size,
  first_missing: Size,
  missing: Size,
  // How many more are missing from the lists inside this one, counted up to 2^56. Those aren't
  // reported again, since one key could then be repeated for each of its levels.
  missing_inside: Size = 0,
}

Gap is Shown {
  fn text(self) -> Text {
    inside = if @missing_inside == 0 {
      ""
    } else {
      ", and {@missing_inside.with_commas()} more in lists inside it"
    }

    advice = if @missing + @missing_inside > most_missing_items { "too many for" } else { "see" }
    "{shown_place(@place)} has index {@last_index} but lacks {@missing.with_noun("item", "items")}"
      + " before it, starting at {@first_missing}{inside} ({advice} max_missing_items)"
  }
}

// Keys come from outside, so a line break or a control character in one mustn't reach a log or a
// terminal as it is. JSON's own quoting escapes only those below U+0020.
fn shown(key: Str) -> Text {
  var text = ""
  for char in json.quote(key).chars {
    if char.is_unsafe_to_print() {
      values.add_json_escape(edit text, char)
    } else {
      text.push_char(char)
    }
  }

  text
}

fn shown_all(all: [Text]) -> Text { all.map(key => shown(key)).join(", ") }

fn shown_place(place: Str) -> Text {
  if place.is_empty() { "the document" } else { shown(place) }
}
