// Keeps a document in a store that holds only text, and reads it back after two edits.

import flatdoc { Options }
import json

const source = `{"hosts":{"example.com":{"ports":[80,443]}},"pages":{"404":"lost.html"},"tags":[]}`

fn main() {
  options = Options { index_style: :separated }
  document = json.parse(source).tree()

  var store = Map.of_pairs(flatdoc.flatten_to_text(document, options))
  for key, value in store { Console.print("{key} = {value}") }

  Console.print("\nWith another port:")
  store[`hosts."example.com".ports.2`] = "8080"
  show(store, options)

  Console.print("\nWith a contradiction and a huge index:")
  store["tags.main"] = "true"
  store["jobs.4000000000"] = "1"
  show(store, options)
}

fn show(store: Map<Text, Text>, options: Options) {
  pairs = store.map((key, value) => (copy key, copy value))
  document = flatdoc.restore_from_text(pairs, options) catch problems {
    for contradiction in problems.contradictions { Console.print("{contradiction}") }
    for gap in problems.gaps { Console.print("{gap}") }
    for bad in problems.bad_keys { Console.print("{bad}") }
    for bad in problems.bad_values { Console.print("{bad}") }
    return
  }

  Console.print(document.json())
}
