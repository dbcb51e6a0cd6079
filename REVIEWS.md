# Reviews

## 2027-01-06, of 324e3ca (after `bare_text`)
**No bug found.**

### What I tried
All through callers and tests that aren't committed.
- 300,000 JSON values, whole and damaged, against Python's parser, with `bare_text` on and off. They had repeated names, half surrogate pairs, byte-order marks, and depths around the limit. Every answer agreed.
- 60,000 documents with awkward names, separators and prefixes, and texts that look like JSON. Each came back, also from shuffled pairs, and for headers from repeated keys in other cases among strangers. `key_bytes` was exact.
- 100,000 sets of clashing, gapped and misspelled pairs. Their order changed no report, and `bare_text` changed no document that restored without it.
- A million pairs that were repeated, contradictory or gapped, values of up to 30 MB meant to slow the parser, a value of 10,000 levels at a key of 10,000, and the edges of the index and gap limits. None took over 2 s. I didn't repeat the project's own test at 1 GiB.
- Objects that were edited and sorted before flattening, odd texts, and the `bare_text` tests, in JavaScript and Wasm too.

### For the owner to decide
These are gaps that README.md, NOTES.md or the ticket names, and that could hurt a user. I saw each one happen. The worst come first.
1. **A bare header loses its outer spaces, without warning.** With `for_headers` and `bare_text`, `{"pw":" secret","indent":"  "}` went through Python's HTTP client and server, and came back as `{"pw":"secret","indent":""}`. Without `bare_text` it survived. This is NOTES.md's second question. I'd keep the quotes on such texts.
2. **Reading a value can take far more memory than README.md suggests.** It says "about ten times its size in memory, as reading it does". For 100 MB of `[1,1,…,1]`, writing it as a text peaked at 1.1 GB, but `restore_from_text` of that JSON peaked at 4.7 GB, since it builds the list. No option lowers the limit of 1 GiB. Should one, or should README.md give this figure?
3. **A prefix that ends in the separator silently finds nothing.** With the prefix `APP_` and the separator `_`, `APP_A` = `1` restores to `{}`. So does `app.a` with the prefix `app.`. That follows the rule, but it's a common way to write a prefix.
4. **One prefix can take another's keys.** `app` takes those of `app.db`, as README.md warns. Less plainly, with the separator `__` it takes those of `app_`, whose `{"x":1}` it reads as `{"_x":1}`.
5. **With `bare_text`, a contradiction is lost if a proxy joins two headers.** `doc.b` = `paid, refunded` restores as one text. Without `bare_text`, the joined value `"paid", "refunded"` is refused.
6. **With `bare_text`, a setting written by hand can be misread either way.** `"C:\Program Files"` isn't JSON, so its quotes stay in the text. `"C:\temp"` is JSON, and gets a tab. The commit id `1234e56` and the version `1.10` become numbers.
7. **With `bare_text` and no `for_headers`, a line break is written as it is.** The text `x`, a line break and `admin=true` is one value, but would be two settings in a file of `key=value` lines. Names have the same gap.
8. **`flatten` has no limit on its output.** A document of 100 KB, with one long name over 25,000 items, took 1.2 GB. `key_bytes` foretold it, but the caller has to ask.
9. **Depths that the options allow can panic in JavaScript and Wasm.** With the limits raised, a key of 10,000 names did, and so did a repeated value of 3,000 levels. Both were fine at 1,000.
