# flatdoc
A Stet package that turns a nested document into flat pairs of keys and values, and back, for stores and message headers that can't hold nesting. A document is a `json.Tree`.

Add it with `stet add PATH/TO/flatdoc local/flatdoc`, and then:

```stet
import json
import local/flatdoc

fn main() {
  document = json.parse(`{"hosts":{"example.com":[80,443]},"tags":[]}`).tree()

  var pairs = flatdoc.flatten(document)
  for (key, value) in pairs { Console.print("{key} = {value.json()}") }
  Console.print(flatdoc.restore(pairs).json())

  pairs.push(("hosts", :null))
  _ = flatdoc.restore(pairs) catch problems {
    for found in problems.contradictions { Console.print("{found.place}: {found.as_object.size}") }
    return
  }
}
```
```
hosts."example.com"[0] = 80
hosts."example.com"[1] = 443
tags = []
{"hosts":{"example.com":[80,443]},"tags":[]}
hosts: 2
```
demo/main.stet is a longer example, which `stet run demo/main.stet` runs.

## Calls
| Call | What it does |
|-|-|
| `flatten(document, options)` | Returns a list of `(key, value)`. A value is null, a Bool, a number, a text, `[]` or `{}`, except at the depth limit. |
| `restore(pairs, options)` | Rebuilds the document from pairs in any order, or fails with `Problems`. An object's members come in the order in which the pairs first mention them. |
| `flatten_to_text`, `restore_from_text` | The same, with each value as JSON text, for a store that holds only text. Writing fails with `BadValue` for a value that JSON's reader couldn't take back: 1 GiB, or over 10,000 levels. |

The options can be left out. Restore with the same ones that you flattened with, such as `flatdoc.Options { separator: "__", index_style: :separated }`.

| Option | Default | Meaning |
|-|-|-|
| `separator` | `"."` | Any text that isn't empty and has no digit, `"` or `[`. Check one from outside with `flatdoc.Separator.of(text)`. |
| `index_style` | `:brackets` | `tags[0]`, or with `:separated`, `tags.0`. |
| `max_depth` | 100 | The most names and indexes in a key, from 1 to 10,000. What lies deeper stays together as one value. |
| `max_missing_items` | 0 | How many list items that no key gives may be restored as null, in the whole document. Anything above 10,000,000 (about 320 MB) counts as 10,000,000. |

## Keys
A name that could be misread is escaped by putting it in double quotes, and doubling any quote inside it. That's a name that is empty, starts with a quote, or holds or runs into the separator. With `:brackets` it's also one that holds `[`, and with `:separated`, one made of digits. So `{"404":1}` has the key `"404"` there, and never comes back as a list.

Other characters, including line breaks, are left alone. If your store or header allows only some characters, check or encode the keys for it.

## Problems
`restore` reports problems together, sorted, so the pairs' order makes no difference. `"{problems}"` is a message that covers them all.

| Field | What it lists |
|-|-|
| `contradictions` | Each place that keys take to be both a value and a container, both a list and an object, or two different values. It has every key at or below the place, in `as_value`, `as_list` and `as_object`. |
| `gaps` | Each list whose indexes skip items, if more are missing than `max_missing_items` allows. This is how `a[4000000000]` is refused, with no space set aside. Gaps inside such a list aren't listed again, and `missing_inside` counts their items. |
| `bad_keys` | Each key that can't be read, with its fault: a misspelling, too many levels, or an index above 2^56. |
| `bad_values` | Each value given to `restore_from_text` that isn't JSON. |

## What's proved and what's tested
Proved, for every separator and both index styles:
- The key written for any path within the depth limit reads back as that path. So no name is misread, and no two such paths share a key. That `flatten` follows the right paths is only tested.
- The step that lays out a list refuses it exactly when it lacks more items than the allowance has left, and otherwise takes each null that it adds out of the allowance. Carrying that allowance from list to list is only tested, as is refusing before any memory is used.

Only tested:
- Whole documents come back as they were. This is tried on generated documents and options, 10,001 levels of nesting and a list of 200,000 items.
- Contradictions and gaps are found and reported together, in any order of pairs. This is compared with a model in tests/model.tests.

A million pairs take about 0.1 s to flatten, and 0.4 to 0.7 s to restore.
