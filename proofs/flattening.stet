// Which pairs a document has.

part of flattening

// A value that has no members or items, or that lies at the depth limit, and the path to it.
pub spec data Leaf { path: List<Step>, value: Tree }

pub spec fn are_pairs_of(pairs: [(Text, Tree)], all: [Leaf], options: Options) -> Bool {
  pairs.size == all.size and every at, leaf in all {
    pairs[at].0.bytes == key_spelling(leaf.path, options) and pairs[at].1 == leaf.value
  }
}

pub spec fn key_bytes_of(all: [Leaf], options: Options) -> Int {
  all.sum(leaf => key_spelling(leaf.path, options).size)
}

pub spec fn leaves_of(document: Tree, options: Options) -> [Leaf] {
  if document is :object(fields) and fields.names.is_empty() { return [] }
  leaves(document, [], options.max_depth)
}

// The leaves of a tree that's at `place`, down to `levels` more levels.
pub spec fn leaves(tree: Tree, place: [Step], levels: Int) -> [Leaf] {
  decreases (levels, children(tree).size + 1)
  claim result.size > 0
  claim every leaf in result {
    place.is_prefix_of(leaf.path) and leaf.path.size <= place.size + max(levels, 0)
  }

  if levels <= 0 or children(tree).is_empty() { return [Leaf { path: place, value: tree }] }
  first_leaves(tree, place, levels, children(tree).size)
}

// The leaves below the first `count` members or items.
pub spec fn first_leaves(tree: Tree, place: [Step], levels: Int, count: Int) -> [Leaf] {
  require levels > 0, 0 <= count <= children(tree).size
  decreases (levels, count)
  claim result.size >= count
  claim every leaf in result {
    place.is_prefix_of(leaf.path) and place.size < leaf.path.size <= place.size + levels
  }

  if count == 0 { return [] }
  at = count - 1
  first_leaves(tree, place, levels, at)
    + leaves(children(tree)[at], place + [step_to(tree, at)], levels - 1)
}

pub spec fn children(tree: Tree) -> [Tree] {
  match tree {
    :list(items) => items
    :object(fields) => fields.values
    else => []
  }
}

pub spec fn step_to(tree: Tree, at: Int) -> Step {
  require 0 <= at < children(tree).size

  if tree is :object(fields) { :name(fields.names[at]) } else { :index(at) }
}
