# Notes

## Open questions
None.

## Rules that must always hold
1. I get back the document that I flattened, with its empty lists, empty objects and names made of digits, whatever options I chose.
2. No name is ever misread, and no two places in my document share a key.
3. The order of my pairs changes nothing but the order of an object's members.
4. Keys that contradict one another are reported together, and none of them silently wins.
5. A huge index is refused, and never costs me memory, whatever options I chose. No gap is filled in a document that's refused.
6. A report of problems stays in proportion to my pairs.
7. With the default options, no text pairs make `restore_from_text` run out of stack, in a native, JavaScript or Wasm build.
8. Whatever `flatten_to_text` writes, `restore_from_text` gives back as the original, with the same options.
9. `key_bytes` gives exactly the size of the keys that `flatten` writes, up to 2^56. Its time and memory follow the size of my document, and not that of the keys.
10. With `for_headers`, every key that's written is one or more of `a` to `z`, digits, `-`, `_`, `.` and `%`, and every text value is printable ASCII, whatever my document and prefix.
11. My document comes back from among any pairs that aren't mine, and with `for_headers`, however the ASCII case of its keys was changed.
12. Any pairs that restore without `bare_text` restore to the same document with it.
13. With `for_headers`, no key that's written has a `_` after its prefix.
14. No text value that's written begins or ends with a space, or has a character below U+0020, whatever my document and options.

## Other rules
- The depth limit, `max_depth`, stops flattening, and doesn't refuse the document. What lies below it stays together as one value. Restoring refuses a key with more steps than the limit, which flattening never writes.
- An index is huge when its gaps exceed the allowance, so a complete list of any length comes back. The allowance is `max_missing_items`, and 10,000,000 at most. A larger setting counts as that, and isn't an error.
- An object's members follow the order of the pairs, so they come back in their original order only if the pairs keep theirs.
- A text value with half a surrogate pair is refused, and with it the document. It's never repaired.
- `{}` flattens to no pairs, and no pairs restore to `{}`. Any other document without members or items has one pair, whose key is the prefix alone, or empty if there is none.
- `[]` and `{}` count as values, so `a = []` contradicts `a[0] = 1`. So does a value that the depth limit kept together, with any key below it.
- A pair that's repeated with the same value is accepted. Numbers are compared as written, so `1` and `1.0` differ, and so do two objects with their members in different orders. Spaces and escapes in a text value's JSON don't count.
- Needless quotes are accepted, so `"a"` and `a` are the same place. With `for_headers` quotes are refused, and needless escapes are accepted, but only after the prefix: `%64oc.a` isn't mine.
- An empty name without quotes (`a..b`) and an index with a leading zero (`a[01]`, or `a.01` in the separated style or with `for_headers`) are refused.
- A key with several faults is reported once, for its first bad step. With `for_headers`, that step's fault is its first stray character or broken escape, and UTF-8 is checked only if it has neither.
- A pair that isn't mine is skipped without its value being read, and a long prefix doesn't make that slower than reading its key.
- With a prefix, a message calls the whole document by that prefix, without any separator that was left off, and not "the document".
- A text value that only reaches 1 GiB once it's escaped for headers is refused as unreadable, like any other of that size.
- With `for_headers`, a place in a report has each `_` in a name as `%5f`, so it can be up to three times as long as the key that was given.
- Nothing inside a contradicted place is reported separately. Its keys are all in that one report, and any further problem among them shows once it's settled.
- Any gap inside a list that has one is only counted, in that list's report, and the count stops at 2^56.
- With `bare_text`, a text is still written as JSON if it's JSON itself, even JSON that would be refused, if it begins or ends with a space, if it has a character below U+0020, or if `for_headers` is set and it isn't all printable ASCII. Every other text is bare.
- A value counts as JSON even with spaces, tabs or line breaks around it, or one byte-order mark before it. So with `bare_text`, a `1` between two spaces is a number.
- A value of 1 GiB as it's written is unreadable, bare or not. Every byte counts, including a byte-order mark, and restoring says so even if the value is also too deep. A shorter bare text is accepted, however large its JSON would be.
- With `for_headers`, the message for a key such as `doc..a` says that an empty name is written `%`. Its fault is `:empty_name`, and it's the only kind of bad key that has `needs_percent` set.
- A text value that isn't JSON is reported as unreadable, or with `bare_text` is a text, however many brackets it opens. JSON that's too deep is reported as that, even if it also repeats a name or has half a surrogate pair.
- A text value that can't be read, or is too deep, counts as null when it's compared with another at its key.
- A key that can't be read gives no item, so its list may be reported as having a gap too.
