# flatdoc
Many stores and message headers hold only flat pairs of keys and values. This Stet package turns a nested document into such pairs, and rebuilds it from them in any order. Empty lists and awkward names come back as they were, and keys that contradict one another are reported.

## Getting started
In your project's folder, run `stet add PATH/TO/flatdoc local/flatdoc`. If you have no project yet, first make a folder with a file package.stet that holds the line `stet 2`. Then save this as main.stet, and run it with `stet run main.stet`. A document is a `json.Tree`.

```stet
import json
import local/flatdoc

fn main() {
  document = json.parse(`{"hosts":{"example.com":[80,443]},"tags":[]}`).tree()

  var pairs = flatdoc.flatten_to_text(document)
  for (key, value) in pairs { Console.print("{key} = {value}") }
  Console.print(flatdoc.restore_from_text(pairs).json())

  // This key contradicts the one that says `tags` is an empty list.
  pairs.push(("tags.main", "true"))
  _ = flatdoc.restore_from_text(pairs) catch problems {
    Console.print("{problems}")
    return
  }
}
```
```
hosts."example.com"[0] = 80
hosts."example.com"[1] = 443
tags = []
{"hosts":{"example.com":[80,443]},"tags":[]}
"tags" is a value in "tags" but an object in "tags.main"
```
There's a longer example in demo/main.stet, which `stet run demo/main.stet` runs from this folder.

**Remove a document's old keys before you save it again.** No pair holds a list's size, so saving a shorter list over a longer one brings the removed items back.

## Calls
| Call | What it does |
|-|-|
| `flatten(document, options)` | Returns a list of `(key, value)`. A value is null, a Bool, a number, a text, `[]` or `{}`, except at the depth limit. |
| `restore(pairs, options)` | Rebuilds the document from pairs in any order, or fails with `Problems`. An object's members come in the order in which the pairs first mention them. |
| `flatten_to_text(document, options)` | Flattens for a store that holds only text, and writes each value as JSON. It fails with `BadValue` at the first value that couldn't be read back: one that reaches 1 GiB as it's written, or is deeper than `max_value_depth`. |
| `restore_from_text(pairs, options)` | Restores from such pairs, or fails with `Problems`. |
| `key_bytes(document, options)` | Returns the total size, in UTF-8 bytes, of the keys that `flatten` would write, with their prefix and escapes, without writing them. The count stops at 2^56. |

## Options
The options can be left out. Restore with the same ones that you flattened with, such as `flatdoc.Options { separator: "__", index_style: :separated }`.

| Option | Default | Meaning |
|-|-|-|
| `separator` | `"."` | Any text that isn't empty and has no digit, `"` or `[`. Check one from outside with `flatdoc.Separator.of(text)`. |
| `index_style` | `:brackets` | `tags[0]`, or with `:separated`, `tags.0`. |
| `max_depth` | 100 | The most names and indexes in a key, from 1 to 10,000. Flattening keeps what lies deeper together as one value, and restoring refuses a key that has more. |
| `max_missing_items` | 0 | How many list items that no key gives may be restored as null, in the whole document. Anything above 10,000,000 (about 320 MB) counts as 10,000,000. |
| `max_value_depth` | 500 | The most lists and objects that may lie inside one another in a text value, from 1 to 10,000. `1` has depth 0, `[]` has 1 and `[{}]` has 2, whatever the key. `flatten` and `restore` ignore it. |
| `prefix` | `""` | Any text. If it isn't empty, every key begins with it, and restoring skips the pairs that aren't under it. `app.` means `app`. See [Sharing a store](#sharing-a-store). |
| `for_headers` | `false` | Writes only what a message header can carry, and reads keys in any case. `separator` and `index_style` are then ignored. See [Message headers](#message-headers). |
| `bare_text` | `false` | Writes a text without its quotes where that's safe, and reads a value that isn't JSON as a text. It changes no key, and only the two calls that use text look at it. See [Texts without quotes](#texts-without-quotes). |

## Problems
`restore` reports problems together, sorted, so the pairs' order makes no difference. `"{problems}"` is a message that covers them all. It spells each key as a JSON string, and escapes whatever could break a line or control a terminal. A report has each key whole, as it was given, and each place as `flatten` would spell it, with the prefix.

| Field | What it lists |
|-|-|
| `contradictions` | Each place that keys take to be both a value and a container, both a list and an object, or two different values. It has every key at or below the place, in `as_value`, `as_list` and `as_object`. |
| `gaps` | Each list whose indexes skip items, if more are missing than `max_missing_items` allows. This is how `a[4000000000]` is refused, with no space set aside. Gaps inside such a list aren't listed again, and `missing_inside` counts their items. |
| `bad_keys` | Each key that can't be read, with its fault: a misspelling, too many levels, or an index above 2^56. `needs_percent` is set only for an `:empty_name` with `for_headers`, whose message says to write `%`. |
| `bad_values` | Each value given to `restore_from_text` that's refused, with its fault. That's `:too_deep` if it's deeper than `max_value_depth`. It's `:unreadable` if it isn't JSON and `bare_text` is off, or if it reaches 1 GiB, counting any byte-order mark, or is JSON that repeats a name in an object or has half a surrogate pair, such as `"\ud83d"`, which no text can hold. |

## Keys
Without `for_headers`, a name that could be misread is escaped by putting it in double quotes, and doubling any quote inside it. That's a name that is empty, starts with a quote, or holds or runs into the separator. With `:brackets` it's also one that holds `[`, and with `:separated`, one made of digits. So `{"404":1}` has the key `"404"` there, and never comes back as a list.

Other characters, including line breaks and `=`, are left alone. **So in a file of `key=value` lines, whoever chooses a name could add a setting.** If your store allows only some characters, use `for_headers`, or check or encode the keys for it.

## Sharing a store
A `prefix` stands where a first name would, but is never quoted, and doesn't count towards `max_depth`. With `app`, keys look like `app.db.port` or `app[0]`, and a document such as `7` or `[]` is at `app`. `{}` has no pairs, with a prefix or without.

If the prefix is some text followed by the separator, every call leaves off that one separator, and what remains is the prefix in all that follows. So `app.` means `app`, and with the separator `_`, `APP_` finds `APP_PORT`, and a key that's just `APP` too. With `for_headers`, that separator is `.`. A prefix that's only the separator stays as it is.

A key is yours if it's the prefix, alone or followed by the separator, or by `[` in the brackets style. So `apple.x` isn't. Restoring skips each pair that isn't yours, and reports nothing about its key or value. If none is yours, the document is `{}`, which is also what a misspelled prefix gets you. With neither a prefix nor `for_headers`, every key is yours.

**Two documents in one store mustn't have prefixes such as `app` and `app.db`,** since the first would take the second's keys. With the separator `__`, the prefix `app` takes the keys of `app_` too, and reads `app___x` as the name `_x`.

**A byte-order mark before a key hides it from a prefix,** so that pair is skipped. If your keys come from a file, take the mark off first.

## Texts without quotes
With `bare_text`, people can write settings by hand:
```stet
import json
import local/flatdoc

fn main() {
  settings: List<flatdoc.TextPair> = [
    ("db.host", "localhost"),
    ("db.port", "5432"),
    ("db.password", `"1234"`),
    ("dir", `C:\temp`),
    ("debug", "true"),
    ("note", ""),
  ]

  document: json.Tree = flatdoc.restore_from_text(settings, flatdoc.Options { bare_text: true })
  Console.print(document.json())
}
```
```
{"db":{"host":"localhost","port":5432,"password":"1234"},"dir":"C:\\temp","debug":true,"note":""}
```
**A slip such as `ture` or `[1,2` is then taken for a text, and isn't reported.** And whatever is JSON is read as JSON, so the version `1.10` and the commit id `1234e56` are numbers, and `"C:\temp"` with its quotes gets a tab. So check the types of the settings that you read.

- **Restoring** reads JSON as usual, even with spaces around it, and still refuses JSON that's too deep, repeats a name or has half a surrogate pair. Any other value is a text, with nothing trimmed or unescaped.
- **Flattening** writes a text as its own characters, and the empty text as an empty value, except in the four cases below. Other values are still JSON, with any texts inside them.
- **A text that's JSON itself keeps its quotes,** as `1234`, `true` and `"x"` do, since it wouldn't come back otherwise.
- **So does a text with a character below U+0020,** such as a line break or a tab, which is then escaped. That keeps each value on one line. Names have no such protection (see [Keys](#keys)).
- **So does a text that begins or ends with a space,** U+0020, since HTTP and many readers of settings would trim it.
- **With `for_headers`, so does a text that isn't all printable ASCII.** `paid in full` is bare, but `Łódź` is still `"\u0141\u00f3d\u017a"`.
- **The limit of 1 GiB** applies to the value as it's written, in both directions.

**Some stores drop an empty value,** and some also trim other blanks, such as U+00A0. A bare text has no quotes to protect it from that, so leave `bare_text` off if such texts have to survive the trip.

## Message headers
```stet
import json
import local/flatdoc

fn main() {
  order = json.parse(`{"orderId":7,"items":[{"sku":"A1"}],"city":"Łódź"}`).tree()
  options = flatdoc.Options { prefix: "X-Order", for_headers: true }

  sent = flatdoc.flatten_to_text(order, options)
  for (name, value) in sent { Console.print("{name}: {value}") }

  // On the way, the names change case, and other headers join them.
  var received = sent.map(((name, value)) => (name.upper_ascii(), copy value))
  received.push(("Host", "shop"))
  Console.print(flatdoc.restore_from_text(received, options).json())
}
```
```
x-order.order%49d: 7
x-order.items.0.sku: "A1"
x-order.city: "\u0141\u00f3d\u017a"
{"orderId":7,"items":[{"sku":"A1"}],"city":"Łódź"}
```
- **Steps** are joined by `.`, an index is just its digits, and quotes aren't used.
- **In a name,** `a` to `z`, digits and `-` stand for themselves. Every other UTF-8 byte, capitals and `_` included, is `%` and two lower-case hex digits, as in `user%5fid`. So is the first digit of a name made of digits. The empty name is `%` alone.
- **The prefix** is `doc` if you give none, so that no member can pose as a header such as `host`. Its ASCII capitals are lowered, and then each byte other than `a` to `z`, a digit, `-`, `_` or `.` is escaped. Keys are matched against that spelling, so `App` and `app` are the same prefix.
- **Restoring** reads each ASCII capital in a key as its small letter, so keys that differ only in case are one place. A plain `_` is read as itself, so `doc.user_id` and `doc.user%5fid` are one place too. A needless escape in a step is accepted, and a step with any escape is a name. A key of yours is bad if a step has any other character (`:bad_character`), a `%` without two hex digits (`:bad_escape`), or escapes that don't make UTF-8 (`:not_utf8`).
- **A text value** is written with only U+0020 to U+007E, and JSON escapes for the rest. Values are read as usual, and `flatten` and `restore` leave them alone.

**With `bare_text`, two headers that a proxy joins are read as one text,** such as `paid, refunded`, and no contradiction is reported. Without `bare_text`, the joined value is refused.

**Avoid a `_` in the prefix if a server may treat `_` and `-` as one,** as WSGI and CGI servers do. It's written as it is, so your keys could come back under another prefix, and be skipped. Such a server gives you `HTTP_DOC.USER_ID` for `doc.user-id`, so take off the `HTTP_` and turn each `_` back into `-` before you restore.

## Large input, and input that you don't trust
A million pairs take about 0.1 s to flatten, and 0.3 to 0.6 s to restore. Pairs with a gap or a problem take up to three passes in place of one.

- **`flatten` has no limit on its output.** Each key repeats the names above it, so a long name over many values takes far more room flat: one document of 400 KB has 20 GB of keys. So before `flatten` or `flatten_to_text`, call `key_bytes` with the same options, and turn the document away if that's more than you have room for. The check's time and memory follow the size of the document, and not that of the keys. It takes about 0.05 s for a million pairs, and under 0.02 s and 15 MB for that document.
- **Reading can take far more memory than its input.** Restoring 100 MB of `[1,1,…]` peaked at 4.9 GB, and 10 MB of keys with 100 names each at 1.1 GB. No option limits that, so check the size of the pairs first.
- **With `bare_text`, writing parses each text** to see if it's JSON. For one that looks like a long list, that takes about ten times its size in memory.
- **A very long separator can be slow.** `flatten` and `key_bytes` search each name for it, which takes longer where names match part of it.
- **JavaScript and Wasm have a smaller stack.** With the default options, no text pairs make `restore_from_text` run out of it. It can run out if you raise `max_depth` or `max_value_depth`, or build a very deep value yourself: a key or a value of 1,000 levels fits, but one of 2,000 to 3,000 panics.

## Keys that an earlier version stored
- **Keys such as `app..port` are bad keys with the prefix `app.`.** Double the separator, as in `app..`, and they're still read.
- **A header's key with a plain `_` in a name is still read,** but that name is now written with `%5f`. Remove such keys before you save over them, or their values may contradict the new ones.

## What's proved and what's only tested
**The round trip is proved for `flatten` and `restore`. Through `flatten_to_text` and `restore_from_text` it's only tested.**

### Proved
These hold for all documents, pairs and options. They're about `flatten`, `restore` and `key_bytes`, unless they say otherwise.
- **A flattened document comes back,** with the same values, items and members, in the same order. It does so from among any pairs that aren't yours, and with `for_headers`, however the ASCII case of its keys was changed.
- **No name is misread.** `flatten` writes one pair for each value that it doesn't take apart, in order, and each key reads back as the path to its value.
- **Pairs are accepted exactly when** every key of yours can be read, no two of them contradict each other, and all lists together lack no more items than `max_missing_items` and 10,000,000 allow. Each of their values is then at its key's path, and the document has nothing else but the containers on the way and those nulls.
- **Any two keys that contradict each other are named in one report,** if both are yours and can be read. If no keys do, no contradiction is reported, and a refusal always has some problem in it.
- **Reordering or repeating pairs** changes neither whether they're accepted nor the document, apart from the order of members.
- **A huge index is never taken for a smaller one, and takes no space.** The one function that lays out a list leaves no room for a missing item unless the pairs are accepted.
- **A report of gaps stays in proportion to your keys.** The places that it names are together no longer than those keys, as `flatten` would spell them.
- **If your prefix is some text followed by the separator, every key that begins with it is yours.** With `for_headers`, that's as a header spells it, in any case.
- **With `for_headers`, every key is one or more of `a` to `z`, digits, `-`, `_`, `.` and `%`, and has no `_` after its prefix.** This is proved of `flatten_to_text` too, and so is that its values are then printable ASCII.
- **`key_bytes` is exactly the total size of the keys that `flatten` writes,** or 2^56 if that's less.
- **`flatten`, `restore` and `key_bytes` end, and don't panic unless the stack or memory runs out.** No index, slice or sum in the package can fail.
- **`restore_from_text` accepts no value of yours that reaches 1 GiB.**
- **`bare_text` loses nothing when one value is written or read.** A value that can be read without it is read the same with it. A text that it writes without quotes is written as its own characters, and comes back the same if your store doesn't change it. Every other value is written, or refused, as it is without `bare_text`.
- **When one value is written and it's a text, it gets no space at either end, and no character below U+0020.**

### Only tested
- **The rest of what the two text calls do is only tested.** That covers the JSON that they write and read, which texts go bare, which values are too deep or too large to write, and that no smaller one is refused for its size. It also covers that they put each of your values through the proved functions, pass on your pairs and options unchanged, and don't read values that aren't yours.
- **Numbers, lists and other values that aren't texts** are tested to have no space at either end, and no character below U+0020.
- **The details of a report** are tested, mostly against a simple model. Those are each place, role, count and fault, that a contradiction has only keys at or below its place, that the order of the pairs makes no difference, and the wording, escaping and size of the message.
- **Keys that `flatten` wouldn't write** are tested to be read or refused as they should be, such as those with needless quotes, a plain `_` in a header or a broken escape.
- **Which separator and index style are in effect,** yours or those that `for_headers` sets, is tested, since the code and the claims ask the same two functions.
- **That `==` calls a restored document equal** is tested, since it also compares a hash table that's private to the json package.
- **The stack** is tested to have room for 10,000 levels in a native program, and for all that the default options allow in JavaScript and Wasm, under Node. It's also checked at run time, by the 5 guards that `stet add` mentions. Comparing two values at one key goes as deep as they do, and so does copying one in JavaScript or Wasm. In a native program, two that you built yourself can be compared at 200,000 levels, but panic at 400,000.

Time and memory aren't proved, and were only measured.

## Working on the package
Run `stet test` as you work. A change has to pass `stet prove --thorough`, and then `stet test --thorough --scripts`.

| Where | What it holds |
|-|-|
| flatdoc.stet | The five calls and their claims are here, so start with it. Each other module says at its top what it does. |
| proved.stet, proofs/ | proved.stet has the claims that span several calls. proofs/ has the proofs, and defines the words that claims use. |
| tests/ | These test the public calls, with a file for each topic, and share helpers.tests. A private module's tests are beside it, as keys.tests is. |
| test/ | These are scripts, which only run with `--scripts`. They try values of 1 GiB, and the stacks of JavaScript and Wasm. |
| NOTES.md | It has the rules that must always hold, and the finer ones that this page leaves out. |
