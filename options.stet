// The caller's choices: how a path is spelled as a key, and the limits.

// Quotes, brackets and digits have their own meanings in a key, so a separator that held one could
// be taken for part of a name or an index.
pub type Separator = Text where is_separator(it), "can't be empty, or hold a digit, \" or ["

// Whether a list's first item is at `tags[0]` or at `tags.0`.
pub type IndexStyle = brackets | separated

// The json package reads no deeper than this, and a native stack has room for it.
pub const deepest = 10_000

pub type Depth = Int where 1 <= it <= deepest

// Each null takes 32 bytes, so without this ceiling a caller who allowed any number of missing
// items would let one short key use up the machine's memory.
pub const most_missing_items = 10_000_000

// Restore pairs with the same options that flattened them.
pub data Options {
  separator: Separator = ".",
  index_style: IndexStyle = :brackets,
  // The most names and indexes that one key may have. The default is that of `json.parse`.
  max_depth: Depth = 100,
  // How many list items that no key gives may be restored as null, in the whole document. More
  // than 10,000,000 are never allowed.
  max_missing_items: Size = 0,
  // The most lists and objects that may lie inside one another in a value that's written or read as
  // text. The default fits the stack in JavaScript and Wasm. `flatten` and `restore` ignore this.
  max_value_depth: Depth = 500,
  // What every key begins with, so that the document can share its store. Restoring skips the pairs
  // that don't have it. It stands where a first name would, but is never quoted, and isn't a level.
  // If it's some text followed by the separator, that one separator is left off.
  prefix: Text = "",
  // Writes only what a message header can carry, and reads keys in any case. `separator` and
  // `index_style` are then ignored, and an empty prefix counts as "doc".
  for_headers: Bool = false,
  // Writes a text without its quotes, unless it would be taken for JSON or a store could damage it,
  // and reads a value that isn't JSON as a text. Only the two calls that use text look at this.
  bare_text: Bool = false,
}

// The separator that keys really have.
internal fn Options.joiner(self) -> Str {
  if @for_headers { "." } else { @separator }
}

internal fn Options.has_brackets(self) -> Bool { @index_style is :brackets and not @for_headers }

internal fn Options.allowance(self) -> Size { min(@max_missing_items, most_missing_items) }

fn is_separator(text: Str) -> Bool {
  not text.is_empty() and text.bytes.all(byte => byte is not '"' | '[' | '0'..='9')
}
