# Notes

## Rules that must always hold
1. I get back the document that I flattened, with its empty lists, empty objects and names made of digits, whatever options I chose for both calls. That goes for whatever `flatten_to_text` writes too. It comes back from among any pairs that aren't mine, and with `for_headers`, however the ASCII case of its keys was changed.
2. No name is ever misread, and no two places in my document share a key.
3. The order of my pairs changes nothing but the order of an object's members.
4. Keys that contradict one another are reported together, and none of them silently wins.
5. A huge index is refused, and never costs me memory, whatever options I chose. No gap is filled in a document that's refused.
6. A report of problems stays in proportion to my pairs.
7. With the default options, no text pairs make `restore_from_text` run out of stack, in a native, JavaScript or Wasm build.
8. `key_bytes` gives exactly the size of the keys that `flatten` writes, up to 2^56. Its time and memory follow the size of my document, and not that of the keys.
9. With `for_headers`, every key that's written is one or more of `a` to `z`, digits, `-`, `_`, `.` and `%`, and has no `_` after its prefix, whatever my document and prefix.
10. No text value that's written begins or ends with a space, or has a character below U+0020, whatever my document and options. With `for_headers`, it's all printable ASCII.
11. Any pairs that restore without `bare_text` restore to the same document with it.

## Other rules
### Keys
- `{}` is the only document with no pairs. Any other without members or items has one, whose key is empty if there's no prefix.
- Without `for_headers`, needless quotes are accepted, so `"a"` and `a` are the same place. With it, a needless escape is accepted only after the prefix, so `%64oc.a` isn't mine.
- An empty name without quotes (`a..b`) and an index with a leading zero (`a[01]`, or `a.01` in the separated style or with `for_headers`) are refused.
- A pair that isn't mine is skipped without its value being read, and a long prefix doesn't make that slower than reading its key.

### Text values
- A value counts as JSON even with spaces, tabs or line breaks around it, or one byte-order mark before it.
- With `bare_text`, a text that's JSON itself keeps its quotes even if that JSON would be refused.
- The limit of 1 GiB counts a value as it's written. So one that only reaches it once it's escaped for headers is unreadable, and a shorter bare text is accepted, however large its JSON would be.
- Restoring gives a value one fault. If it reaches 1 GiB it's unreadable, however deep it is. If it isn't JSON it's unreadable, or with `bare_text` a text, however many brackets it opens. JSON that's too deep is reported as that, even if it also repeats a name or has half a surrogate pair.

### Contradictions and gaps
- `[]` and `{}` count as values, so `a = []` contradicts `a[0] = 1`. So does a value that the depth limit kept together, with any key below it.
- A pair that's repeated with the same value is accepted. Numbers are compared as written, so `1` and `1.0` differ, and so do two objects with their members in different orders. Spaces and escapes in a text value's JSON don't count.
- A text value that can't be read, or is too deep, counts as null when it's compared with another at its key.
- An index is huge only when its gaps exceed `max_missing_items`, so a complete list of any length comes back.
- A key that can't be read gives no item, so its list may be reported as having a gap too.

### Reports
- A key with several faults is reported once, for its first bad step. With `for_headers`, that step's fault is its first stray character or broken escape, and UTF-8 is checked only if it has neither.
- Nothing inside a contradicted place is reported separately. Any further problem among its keys shows once it's settled.
- A gap's `missing_inside` is counted up to 2^56.
- With a prefix, a message calls the whole document by that prefix, without any separator that was left off, and not "the document".
- With `for_headers`, a place in a report has each `_` in a name as `%5f`, so it can be up to three times as long as the key that was given.
