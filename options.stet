// The caller's choices: how a path is spelled as a key, and the limits.

// Quotes, brackets and digits have their own meanings in a key, so a separator that held one could
// be taken for part of a name or an index.
pub type Separator = Text where is_separator(it), "can't be empty, or hold a digit, \" or ["

// Whether a list's first item is at `tags[0]` or at `tags.0`.
pub type IndexStyle = brackets | separated

// The json package reads no deeper than this, and the stack has room for it.
pub const deepest = 10_000

pub type Depth = Int where 1 <= it <= deepest

// Restore pairs with the same options that flattened them.
pub data Options {
  separator: Separator = ".",
  index_style: IndexStyle = :brackets,
  // The most names and indexes that one key may have. The default is that of `json.parse`.
  max_depth: Depth = 100,
  // How many list items that no key gives may be restored as null, in the whole document.
  max_missing_items: Size = 0,
}

fn is_separator(text: Str) -> Bool {
  not text.is_empty() and text.bytes.all(byte => byte is not '"' | '[' | '0'..='9')
}
