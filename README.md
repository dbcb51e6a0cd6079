# flatdoc
A Stet package that turns a nested document into flat pairs of keys and values, and back, for stores and message headers that can't hold nesting. A document is a `json.Tree`.

Add it with `stet add PATH/TO/flatdoc local/flatdoc`, and then:

```stet
import json
import local/flatdoc

fn main() {
  document = json.parse(`{"hosts":{"example.com":[80,443]},"tags":[]}`).tree()

  var pairs = flatdoc.flatten(document)
  for (key, value) in pairs { Console.print("{key} = {value.json()}") }
  Console.print(flatdoc.restore(pairs).json())

  pairs.push(("hosts", :null))
  _ = flatdoc.restore(pairs) catch problems {
    for found in problems.contradictions { Console.print("{found.place}: {found.as_object.size}") }
    return
  }
}
```
```
hosts."example.com"[0] = 80
hosts."example.com"[1] = 443
tags = []
{"hosts":{"example.com":[80,443]},"tags":[]}
hosts: 2
```
demo/main.stet is a longer example, which `stet run demo/main.stet` runs.

## Calls
| Call | What it does |
|-|-|
| `flatten(document, options)` | Returns a list of `(key, value)`. A value is null, a Bool, a number, a text, `[]` or `{}`, except at the depth limit. |
| `key_bytes(document, options)` | Returns the total size, in UTF-8 bytes, of the keys that `flatten` would write, with their prefix and escapes, without writing them. The count stops at 2^56. |
| `restore(pairs, options)` | Rebuilds the document from pairs in any order, or fails with `Problems`. An object's members come in the order in which the pairs first mention them. |
| `flatten_to_text`, `restore_from_text` | The same, with each value as JSON text, for a store that holds only text. With `bare_text`, most texts go without their quotes. Writing fails with `BadValue` at the first value that couldn't be read back: one of 1 GiB as it's written, or deeper than `max_value_depth`. |

The options can be left out. Restore with the same ones that you flattened with, such as `flatdoc.Options { separator: "__", index_style: :separated }`.

| Option | Default | Meaning |
|-|-|-|
| `separator` | `"."` | Any text that isn't empty and has no digit, `"` or `[`. Check one from outside with `flatdoc.Separator.of(text)`. |
| `index_style` | `:brackets` | `tags[0]`, or with `:separated`, `tags.0`. |
| `max_depth` | 100 | The most names and indexes in a key, from 1 to 10,000. What lies deeper stays together as one value. |
| `max_missing_items` | 0 | How many list items that no key gives may be restored as null, in the whole document. Anything above 10,000,000 (about 320 MB) counts as 10,000,000. |
| `max_value_depth` | 500 | The most lists and objects that may lie inside one another in a text value, from 1 to 10,000. `1` has depth 0, `[]` has 1 and `[{}]` has 2, whatever the key. `flatten` and `restore` ignore it. |
| `prefix` | `""` | Any text. If it isn't empty, every key begins with it, and restoring skips the pairs that aren't under it. `app.` means `app`. See [Sharing a store](#sharing-a-store). |
| `for_headers` | `false` | Writes only what a message header can carry, and reads keys in any case. `separator` and `index_style` are then ignored. See [Message headers](#message-headers). |
| `bare_text` | `false` | Writes a text without its quotes where that's safe, and reads a value that isn't JSON as a text. It changes no key, and only the two calls that use text look at it. See [Texts without quotes](#texts-without-quotes). |

## Keys
Without `for_headers`, a name that could be misread is escaped by putting it in double quotes, and doubling any quote inside it. That's a name that is empty, starts with a quote, or holds or runs into the separator. With `:brackets` it's also one that holds `[`, and with `:separated`, one made of digits. So `{"404":1}` has the key `"404"` there, and never comes back as a list.

Other characters, including line breaks and `=`, are left alone. **So in a file of `key=value` lines, whoever chooses a name could add a setting.** If your store allows only some characters, use `for_headers`, or check or encode the keys for it.

## Sharing a store
A `prefix` stands where a first name would, but is never quoted, and doesn't count towards `max_depth`. With `app`, keys look like `app.db.port` or `app[0]`, and a document such as `7` or `[]` is at `app`. `{}` still has no pairs.

If the prefix is some text followed by the separator, every call leaves off that one separator, and what remains is the prefix in all that follows. So `app.` means `app`, and with the separator `_`, `APP_` finds `APP_PORT`, and a key that's just `APP` too. With `for_headers`, that separator is `.`. A prefix that's only the separator stays as it is.

**Stored keys such as `app..port` are bad keys with the prefix `app.`.** Double the separator, as in `app..`, and they're still read.

A key is yours if it's the prefix, alone or followed by the separator, or by `[` in the brackets style. So `apple.x` isn't. Restoring skips every other pair, and reports nothing about its key or value. If none is yours, the document is `{}`, which is also what a misspelled prefix gets you. With neither a prefix nor `for_headers`, every key is yours.

**Two documents in one store mustn't have prefixes such as `app` and `app.db`,** since the first would take the second's keys.

## Message headers
```stet
import json
import local/flatdoc

fn main() {
  order = json.parse(`{"orderId":7,"items":[{"sku":"A1"}],"city":"Łódź"}`).tree()
  options = flatdoc.Options { prefix: "X-Order", for_headers: true }

  sent = flatdoc.flatten_to_text(order, options)
  for (name, value) in sent { Console.print("{name}: {value}") }

  // On the way, the names change case, and other headers join them.
  var received = sent.map(((name, value)) => (name.upper_ascii(), copy value))
  received.push(("Host", "shop"))
  Console.print(flatdoc.restore_from_text(received, options).json())
}
```
```
x-order.order%49d: 7
x-order.items.0.sku: "A1"
x-order.city: "\u0141\u00f3d\u017a"
{"orderId":7,"items":[{"sku":"A1"}],"city":"Łódź"}
```
- **Steps** are joined by `.`, an index is a bare number, and quotes aren't used.
- **In a name,** `a` to `z`, digits and `-` stand for themselves. Every other UTF-8 byte, capitals and `_` included, is `%` and two lower-case hex digits, as in `user%5fid`. So is the first digit of a name made of digits. The empty name is `%` alone.
- **The prefix** is `doc` if you give none, so that no member can pose as a header such as `host`. Its ASCII capitals are lowered, and then each byte other than `a` to `z`, a digit, `-`, `_` or `.` is escaped. Keys are matched against that spelling, so `App` and `app` are the same prefix.
- **Restoring** reads each ASCII capital in a key as its small letter, so keys that differ only in case are one place. A plain `_` is read as itself, so `doc.user_id` and `doc.user%5fid` are one place too. If you save over keys that have a plain `_`, remove them, or their values may contradict the new ones. A needless escape in a step is accepted, and a step with any escape is a name. A key of yours is bad if a step has any other character (`:bad_character`), a `%` without two hex digits (`:bad_escape`), or escapes that don't make UTF-8 (`:not_utf8`).
- **A text value** is written with only U+0020 to U+007E, and JSON escapes for the rest. Values are read as usual, and `flatten` and `restore` leave them alone.

**Avoid a `_` in the prefix if a server may treat `_` and `-` as one,** as WSGI and CGI servers do. It's written as it is, so your keys could come back under another prefix, and be skipped. Such a server gives you `HTTP_DOC.USER_ID` for `doc.user-id`, so take off the `HTTP_` and turn each `_` back into `-` before you restore.

## Texts without quotes
With `bare_text`, people can write settings by hand:
```stet
import json
import local/flatdoc

fn main() {
  settings: List<flatdoc.TextPair> = [
    ("db.host", "localhost"),
    ("db.port", "5432"),
    ("db.password", `"1234"`),
    ("dir", `C:\temp`),
    ("debug", "true"),
    ("note", ""),
  ]

  document: json.Tree = flatdoc.restore_from_text(settings, flatdoc.Options { bare_text: true })
  Console.print(document.json())
}
```
```
{"db":{"host":"localhost","port":5432,"password":"1234"},"dir":"C:\\temp","debug":true,"note":""}
```
**A slip such as `ture` or `[1,2` is then taken for a text, and isn't reported.** So check the types of the settings that you read.

- **Restoring** reads JSON as usual, even with spaces around it, and still refuses JSON that's too deep, repeats a name or has half a surrogate pair. Any other value is a text, with nothing trimmed or unescaped.
- **Flattening** writes a text as its own characters, and the empty text as an empty value. Other values are still JSON, with any texts inside them.
- **A text that's JSON itself keeps its quotes,** as `1234`, `true` and `"x"` do, since it wouldn't come back otherwise.
- **So does a text with a character below U+0020,** such as a line break or a tab, which is then escaped. That keeps each value on one line. Names have no such protection (see [Keys](#keys)).
- **So does a text that begins or ends with a space,** U+0020, since HTTP and many readers of settings would trim it.
- **With `for_headers`, so does a text that isn't all printable ASCII.** `paid in full` is bare, but `Łódź` is still `"\u0141\u00f3d\u017a"`.
- **The limit of 1 GiB** applies to the value as it's written, in both directions.

**Some stores drop an empty value,** and some also trim other blanks, such as U+00A0. A bare text has no quotes to protect it from that, so leave `bare_text` off if such texts have to survive the trip.

## Problems
`restore` reports problems together, sorted, so the pairs' order makes no difference. `"{problems}"` is a message that covers them all. It spells each key as a JSON string, and escapes whatever could break a line or control a terminal. A report has each key whole, as it was given, and each place as `flatten` would spell it, with the prefix.

| Field | What it lists |
|-|-|
| `contradictions` | Each place that keys take to be both a value and a container, both a list and an object, or two different values. It has every key at or below the place, in `as_value`, `as_list` and `as_object`. |
| `gaps` | Each list whose indexes skip items, if more are missing than `max_missing_items` allows. This is how `a[4000000000]` is refused, with no space set aside. Gaps inside such a list aren't listed again, and `missing_inside` counts their items. |
| `bad_keys` | Each key that can't be read, with its fault: a misspelling, too many levels, or an index above 2^56. For an `:empty_name` with `for_headers`, `needs_percent` is set, and the message says to write `%`. |
| `bad_values` | Each value given to `restore_from_text` that's refused, with its fault. That's `:too_deep` if it's deeper than `max_value_depth`. It's `:unreadable` if it isn't JSON and `bare_text` is off, or if it reaches 1 GiB, counting any byte-order mark, or is JSON that repeats a name in an object or has half a surrogate pair, such as `"\ud83d"`, which no text can hold. |

## Input that you don't trust
- **`flatten` has no limit on its output.** Each key repeats the names above it, so a long name over many values takes far more room flat: one document of 400 KB has 20 GB of keys. So before `flatten` or `flatten_to_text`, call `key_bytes` with the same options, and turn the document away if that's more than you have room for. The check's time and memory follow the size of the document, and not that of the keys.
- **With `bare_text`, writing parses each text** to see if it's JSON. For one that looks like a long list, that takes about ten times its size in memory, as reading it does.
- **JavaScript and Wasm have a smaller stack.** With the default options, no text pairs make `restore_from_text` run out of it. It can run out if you raise `max_depth` or `max_value_depth`, or build a very deep value yourself: a key or a value of 1,000 levels fits, but one of 2,000 to 3,000 panics.

## What's proved and what's tested
**The round trip is proved for `flatten` and `restore`. Through `flatten_to_text` and `restore_from_text` it's only tested,** with or without `bare_text`.

Proved of `flatten`, `key_bytes` and `restore`, for all documents, pairs and options. The claims are in flatdoc.stet, proved.stet, keys.stet and escapes.stet, and the words that they use are defined in proofs/.
- **A flattened document comes back,** with the same values, items and members, in the same order. That `==` says so too is only tested, since it also compares a hash table that's private to the json package.
- **It comes back from among any pairs that aren't yours,** and with `for_headers`, however the ASCII case of its keys was changed.
- **With `for_headers`, every key is one or more of `a` to `z`, digits, `-`, `_`, `.` and `%`, and has no `_` after its prefix.** This is proved of `flatten_to_text` too, and so is that its values are then printable ASCII.
- **If your prefix is some text followed by the separator, every key that begins with it is yours.** With `for_headers`, that's as a header spells it, in any case.
- **No name is misread.** `flatten` writes one pair for each value that it doesn't take apart, in order, and each key reads back as the path to its value.
- **`key_bytes` is exactly the total size of the keys that `flatten` writes,** or 2^56 if that's less. Its time and memory aren't proved, and were only measured.
- **Pairs are accepted exactly when** every key of yours can be read, no two of them contradict each other, and all lists together lack no more items than `max_missing_items` and 10,000,000 allow. Each of their values is then at its key's path, and the document has nothing else but the containers on the way and those nulls.
- **Any two keys that contradict each other are named in one report,** if both are yours and can be read. If no keys do, no contradiction is reported, and a refusal always has some problem in it.
- **Reordering or repeating pairs** changes neither whether they're accepted nor the document, apart from the order of members.
- **An index is read only as the number that's written,** so a huge one is never taken for a smaller one.
- **A huge index takes no space.** The one function that lays out a list leaves no room for a missing item unless the pairs are accepted. The memory that a call uses isn't proved, and was only measured.
- **A report of gaps stays in proportion to your keys.** The places that it names are together no longer than those keys, as `flatten` would spell them.
- **All three calls end, and don't panic unless the stack or memory runs out.** No index, slice or sum in the package can fail.

Proved of `bare_text`, for the functions that write and read one value. That the two calls that use text pass each value through those is only tested.
- **A value that can be read without `bare_text` is read the same with it.**
- **A text that `bare_text` writes without quotes comes back the same,** if your store doesn't trim or change it. It's written as its own characters.
- **Every other value is written, or refused, as it is without `bare_text`.**
- **No text is written with a space at either end, or with a character below U+0020,** whatever the options. For every other kind of value, such as a number or a list that's kept together, that's only tested.

Proved of `restore_from_text`: **it accepts no value of yours that reaches 1 GiB,** whatever the options.

Checked at run time: the stack. Five functions recurse once for each level, up to `max_depth` or `max_value_depth`, and these are the 5 guards that `stet add` mentions. Reading or writing a text value recurses up to `max_value_depth` too. Comparing two values at one key recurses as deep as they go, and so does copying one in JavaScript or Wasm. In a native program, two values that you built yourself can be compared at 200,000 levels, but panic at 400,000.

Only tested:
- Which separator and index style are in effect: yours, or those that `for_headers` sets. The code and the claims ask the same two functions.
- How names that `flatten` wouldn't write are read or refused, such as those with needless quotes or escapes, a plain `_` in a header, a quote that's never closed, or a broken escape.
- The rest of a report: each place, role, count and fault, that each contradiction has only keys at or below its place, that the report is the same in any order of pairs, and the wording, escaping and size of the message. Most of this is compared with a model in tests/model.tests.
- All else that `flatten_to_text` and `restore_from_text` add: the JSON that they write and read, which values are too deep, which are too large to write, that no smaller one is refused for its size, and that they pass on your pairs and options unchanged, and don't read the values of pairs that aren't yours.
- Which texts go bare, and which values are read as bare texts. Both are compared with a plain reading of JSON's grammar, in tests/bare_model.tests.
- That the stack has room for 10,000 levels in a native program, and for all that the default options allow in JavaScript and Wasm, under Node.

A million pairs take about 0.1 s to flatten, and 0.3 to 0.6 s to restore. Pairs with a gap or a problem take up to three passes in place of one. `key_bytes` takes about 0.05 s for a million pairs, and under 0.02 s and 15 MB for the 400 KB document above, or for as long a prefix. As `flatten` does, it searches each name for the separator, which is slower if you choose a very long one and names match part of it.
