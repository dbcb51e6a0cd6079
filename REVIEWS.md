# Reviews

## 2027-01-06, of 324e3ca (after `bare_text`)
**No bug found.**

### What I tried
All through callers and tests that aren't committed.
- 300,000 JSON values, whole and damaged, against Python's parser, with `bare_text` on and off. They had repeated names, half surrogate pairs, byte-order marks, and depths around the limit. Every answer agreed.
- 60,000 documents with awkward names, separators and prefixes, and texts that look like JSON. Each came back, also from shuffled pairs, and for headers from repeated keys in other cases among strangers. `key_bytes` was exact.
- 100,000 sets of clashing, gapped and misspelled pairs. Their order changed no report, and `bare_text` changed no document that restored without it.
- A million pairs that were repeated, contradictory or gapped, values of up to 30 MB meant to slow the parser, a value of 10,000 levels at a key of 10,000, and the edges of the index and gap limits. None took over 2 s. I didn't repeat the project's own test at 1 GiB.
- Objects that were edited and sorted before flattening, odd texts, and the `bare_text` tests, in JavaScript and Wasm too.

### For the owner to decide
These are gaps that README.md, NOTES.md or the ticket names, and that could hurt a user. I saw each one happen. The worst come first.
1. **A bare header loses its outer spaces, without warning.** With `for_headers` and `bare_text`, `{"pw":" secret","indent":"  "}` went through Python's HTTP client and server, and came back as `{"pw":"secret","indent":""}`. Without `bare_text` it survived. This is NOTES.md's second question. I'd keep the quotes on such texts.
2. **Reading a value can take far more memory than README.md suggests.** It says "about ten times its size in memory, as reading it does". For 100 MB of `[1,1,…,1]`, writing it as a text peaked at 1.1 GB, but `restore_from_text` of that JSON peaked at 4.7 GB, since it builds the list. No option lowers the limit of 1 GiB. Should one, or should README.md give this figure?
3. **A prefix that ends in the separator silently finds nothing.** With the prefix `APP_` and the separator `_`, `APP_A` = `1` restores to `{}`. So does `app.a` with the prefix `app.`. That follows the rule, but it's a common way to write a prefix.
4. **One prefix can take another's keys.** `app` takes those of `app.db`, as README.md warns. Less plainly, with the separator `__` it takes those of `app_`, whose `{"x":1}` it reads as `{"_x":1}`.
5. **With `bare_text`, a contradiction is lost if a proxy joins two headers.** `doc.b` = `paid, refunded` restores as one text. Without `bare_text`, the joined value `"paid", "refunded"` is refused.
6. **With `bare_text`, a setting written by hand can be misread either way.** `"C:\Program Files"` isn't JSON, so its quotes stay in the text. `"C:\temp"` is JSON, and gets a tab. The commit id `1234e56` and the version `1.10` become numbers.
7. **With `bare_text` and no `for_headers`, a line break is written as it is.** The text `x`, a line break and `admin=true` is one value, but would be two settings in a file of `key=value` lines. Names have the same gap.
8. **`flatten` has no limit on its output.** A document of 100 KB, with one long name over 25,000 items, took 1.2 GB. `key_bytes` foretold it, but the caller has to ask.
9. **Depths that the options allow can panic in JavaScript and Wasm.** With the limits raised, a key of 10,000 names did, and so did a repeated value of 3,000 levels. Both were fine at 1,000.

## 2027-01-06, of 341e2bf (a second look at the same code)
**One bug found, and it's slight.** It loses no data.

### The bug
**A value of 1 GiB is accepted if it begins with a byte-order mark.**
- **Input:** `restore_from_text` of one pair, with `bare_text` on or off. The key is `a`. The value is U+FEFF, a `"`, 1,073,741,819 letters `a` and a `"`, which is exactly 1 GiB.
- **The right answer:** a refusal, with `a` in `bad_values` as `:unreadable`. NOTES.md says "A value of 1 GiB as it's written is unreadable, bare or not", and README.md's table of problems agrees.
- **What it did:** it returned a document with that text at `a`. A value of the same size that begins with a space is refused.

Whoever takes this up should know that the ticket also wants every answer without `bare_text` to stay as it was.

### What I tried
All through an uncommitted project that took the package by `stet add`.
- 300,000 documents and sets of pairs against a Python model of README.md and NOTES.md, comparing every key, value and field of a report, but not the message. They had all ten faults of a key, indexes around 2^32, 2^53, 2^56 and 2^64, and NUL or a byte-order mark in names and separators. Every answer agreed. The first 10,000 gave the same answers and messages in JavaScript and Wasm.
- Up to 500,000 keys chosen to crowd a hash table, one name of 50 MB before 300,000 short ones, and a huge value that 300,000 small ones contradict. None took over 3 s. Smaller sets, 10,000,000 filled gaps, and a `key_bytes` of 20 GB worked in JavaScript and Wasm too.
- The size limit to the byte, on a text full of control characters. A key and a repeated value of 10,000 levels each, inside `tasks.isolated` and in four tasks at once.
- Equal objects of up to 299 members, built in six ways and given at one key. A document flattened eight times over, and restored again.
- README.md's three examples, which print what it shows, the demo, and `stet release` of a clean copy.

### For the owner to decide
I saw each of these happen. None breaks a rule, and none is among the nine above. The worst come first.
1. **A server that treats `_` and `-` as one renames members, without warning.** `for_headers` writes both as they are. Through Python's WSGI server, with the usual mapping back to header names, `{"user_id":7}` came back as `{"user-id":7}`. With `bare_text`, `{"a_b":1,"a-b":2}` came back as `{"a-b":"1,2"}`. Should `_` be escaped, or should README.md warn of it?
2. **Saving a shorter list over a longer one brings the removed items back.** I put `{"admins":["ann","bob"]}` in a store that held the list with `"eve"` at its end, and all three were restored. Likewise, a list whose last pairs are lost just comes back shorter. No pair holds a list's size, and README.md doesn't say to remove the old keys first.
3. **With a prefix, a byte-order mark before a key hides that setting.** If a file's mark stays on its first key, `app.host` = `1` and `app.port` = `2` restore to `{"port":2}`. The rule skips what isn't yours, but nobody can see the mark.
4. **Restoring takes about 100 times the size of deep keys in memory.** With the default options, 50,000 keys of 100 short names each are 10 MB. Restoring them and flattening them again peaked at 1.06 GB. README.md's part on untrusted input doesn't mention this.
5. **A message can point to a setting that won't help.** `a[6000000]` and `b[6000000]` are refused with "see max_missing_items" even when that's 100,000,000, since together they pass the ceiling. One list that passes it alone says "too many for max_missing_items".
