// Compares `restore` and `restore_from_text` with rules that look at only two pairs at a time.
// There are few names, indexes and values, so that pairs often collide.

import flatdoc { Contradiction, Gap, Options, Pair, Problems, TextPair }
import json { Tree }
import ./helpers { Outcome, parse }

table Part | word: Str | index: Int? {
  a        | "a"       | none
  b        | "b"       | none
  first    | "0"       | 0
  second   | "1"       | 1
  fourth   | "3"       | 3
}

table Leaf     | source: Str {
  one          | "1"
  two          | "2"
  empty_list   | "[]"
  empty_object | `{}`
}

type Fact { path: List<Part>, leaf: Leaf }

fn Fact.key(self) -> Text { @path.map(part => part.word).join(".") }

fn Fact.is_at_or_below(self, place: Str) -> Bool {
  place.is_empty() or "{@key()}.".starts_with("{place}.")
}

fn depth_of(place: Str) -> Size {
  if place.is_empty() { 0 } else { place.count(".") + 1 }
}

// The fact without the steps that it takes inside a contradicted place.
fn Fact.cut_at(self, reports: [Contradiction]) -> Fact {
  report = reports.first_where(found => @is_at_or_below(found.place)) else return self
  Fact { path: @path[..depth_of(report.place)], leaf: @leaf }
}

fn Fact.pair(self) -> Pair { (@key(), parse(@leaf.source)) }

fn contradict(x: Fact, y: Fact) -> Bool {
  for at in 0..min(x.path.size, y.path.size) {
    if x.path[at] != y.path[at] {
      return (x.path[at].index is none) != (y.path[at].index is none)
    }
  }

  x.path.size != y.path.size or x.leaf != y.leaf
}

// Counts the list items that some index skips, and that no fact gives.
fn count_missing(facts: [Fact]) -> Int {
  var given = Set<(Text, Int)>(), skipped = Set<(Text, Int)>()
  for fact in facts {
    for at, part in fact.path {
      index = part.index else continue
      list = "{fact.path[..at]}"
      given.add((list, index))
      for before in 0..index { skipped.add((list, before)) }
    }
  }

  skipped.difference(given).size
}

// Counts the values and the empty containers.
fn count_leaves(tree: Tree) -> Int {
  match tree {
    :list(items) if items.size > 0 => items.sum(item => count_leaves(item))
    :object(members) if members.values.size > 0 => members.values.sum(item => count_leaves(item))
    else => 1
  }
}

fn json_at(tree: Tree, path: [Part]) -> Text? {
  part = path.first() else return tree.json()
  index = part.index else return json_at(try tree.get(part.word), path[1..])
  :list(items) = tree else return none
  json_at(try items.get(index), path[1..])
}

fn outcome(facts: [Fact], max_missing_items: Size) -> Outcome {
  options = Options { index_style: :separated, max_missing_items }
  text_pairs: List<TextPair> = facts.map(fact => (fact.key(), copy fact.leaf.source))
  var document = flatdoc.restore(facts.map(fact => fact.pair()), options) catch found {
    expect flatdoc.restore_from_text(text_pairs, options) fails found
    return :refused(found)
  }

  expect flatdoc.restore_from_text(text_pairs, options) == document
  document.sort()
  :restored(document)
}

fn check_gap(facts: [Fact], gap: Gap) {
  is_given = List.filled_by(4, index => {
    item = if gap.place.is_empty() { "{index}" } else { "{gap.place}.{index}" }
    facts.any(fact => fact.is_at_or_below(item))
  })

  expect is_given.find_last_where(given => given) == gap.last_index
  expect is_given.find(false) == gap.first_missing
  expect is_given[..gap.last_index].count(given => not given) == gap.missing
}

// A report has just the keys at or below its place, each under what it takes that place to be.
fn check_contradiction(facts: [Fact], report: Contradiction) {
  depth = depth_of(report.place)
  var expected = Contradiction { place: report.place }
  for fact in facts.sorted_by(fact => fact.key()) {
    if not fact.is_at_or_below(report.place) { continue }
    match fact.path.get(depth) {
      none => expected.as_value.push(fact.key())
      some(part) if part.index is none => expected.as_object.push(fact.key())
      some(_) => expected.as_list.push(fact.key())
    }
  }

  expect report == expected
}

fn check_refusal(facts: [Fact], found: Problems, max_missing_items: Size) {
  reports = found.contradictions.map(report => report.as_value + report.as_list + report.as_object)
  for x in facts {
    for y in facts {
      if contradict(x, y) {
        expect reports.count(keys => keys.has(x.key()) and keys.has(y.key())) == 1
      }
    }
  }

  for keys in reports {
    named = facts.filter(fact => keys.has(fact.key()))
    expect named.any(x => named.any(y => contradict(x, y)))
  }

  // No key is named twice, as it would be if a place were reported along with one inside it.
  for fact in facts {
    expect found.gaps.count(gap => fact.is_at_or_below(gap.place)) <= 1
    expect found.contradictions.count(report => fact.is_at_or_below(report.place)) <= 1
  }

  expect reports.sum(keys => keys.size) <= facts.size
  for report in found.contradictions { check_contradiction(facts, report) }
  for gap in found.gaps { check_gap(facts, gap) }

  // Gaps are reported only if there are too many, and those inside a contradicted place don't
  // count.
  missing = count_missing(facts.map(fact => fact.cut_at(found.contradictions)))
  expect found.gaps.sum(gap => gap.missing + gap.missing_inside)
    == if missing > max_missing_items { missing } else { 0 }
}

// Where the facts are kept, under the prefix `app`, beside pairs that aren't theirs.
type Store = shared | headers

fn under_prefix(key: Str) -> Text {
  if key.is_empty() { "app" } else { "app.{key}" }
}

// Headers change the case of some keys, so that a place is often spelled in two ways.
fn Store.key(self, key: Str) -> Text {
  is_raised = self is :headers and depth_of(key) % 2 == 0
  if is_raised { under_prefix(key).upper_ascii() } else { under_prefix(key) }
}

fn Store.keys(self, keys: [Text]) -> List<Text> { keys.map(key => @key(key)).sorted() }

// The answer is the one that the facts get alone, but a report has the keys as the store gave them.
fn check_in_store(facts: [Fact], max_missing_items: Size, store: Store) {
  options = match store {
    :shared => Options { prefix: "app", index_style: :separated, max_missing_items }
    :headers => Options { prefix: "App", for_headers: true, max_missing_items }
  }

  var pairs = List<TextPair>()
  for fact in facts {
    pairs.push((fact.key(), "not JSON"))
    pairs.push((store.key(fact.key()), fact.leaf.source))
    pairs.push(("apple.{fact.key()}", "1"))
  }

  match outcome(facts, max_missing_items) {
    :restored(expected) => {
      var document = flatdoc.restore_from_text(pairs, options)
      document.sort()
      expect document == expected
    }
    :refused(alone) => {
      expected = Problems {
        contradictions: alone.contradictions.map(report => Contradiction {
          place: under_prefix(report.place),
          as_value: store.keys(report.as_value),
          as_list: store.keys(report.as_list),
          as_object: store.keys(report.as_object),
        }),
        gaps: alone.gaps.map(gap => Gap { ..gap, place: under_prefix(gap.place) }),
      }

      expect flatdoc.restore_from_text(pairs, options) fails expected
    }
  }
}

fn check(facts: [Fact], max_missing_items: Size) {
  is_consistent = facts.all(x => facts.all(y => not contradict(x, y)))
  is_acceptable = is_consistent and count_missing(facts) <= max_missing_items
  answer = outcome(facts, max_missing_items)
  expect (answer is :restored(_)) == is_acceptable

  match answer {
    :refused(found) => check_refusal(facts, found, max_missing_items)
    :restored(document) if facts.is_empty() => expect document.json() == `{}`
    :restored(document) => {
      for fact in facts { expect json_at(document, fact.path) == fact.leaf.source }
      places = Set.of(facts.map(fact => fact.key()))
      expect count_leaves(document) == places.size + count_missing(facts)
    }
  }

  for at in 0..facts.size {
    expect outcome(facts[at..] + facts[..at].reversed(), max_missing_items) == answer
  }

  for store in Store.all { check_in_store(facts, max_missing_items, store) }
}

test "any three short paths agree with the model" {
  parts: List<Part> = [:a, :first, :second]
  var facts: List<Fact> = [Fact { path: [], leaf: :one }]
  for part in parts {
    facts.push(Fact { path: [part], leaf: :one })
    facts.push(Fact { path: [part], leaf: :empty_list })
    for next in parts { facts.push(Fact { path: [part, next], leaf: :two }) }
  }

  max_missing_items = each(0, 1)
  for x in facts {
    for y in facts {
      for z in facts { check([x, y, z], max_missing_items) }
    }
  }
}

// The sizes keep the model's search over all couples of facts quick.
type FewFacts = List<Fact> where it.size <= 12 and it.all(fact => fact.path.size <= 6)

test "any facts agree with the model" (facts: FewFacts, max_missing_items: u8) {
  check(facts, max_missing_items)

  // Most random facts contradict one another, so try a set that doesn't too.
  var consistent = List<Fact>()
  for fact in facts {
    if consistent.all(kept => not contradict(kept, fact)) { consistent.push(fact) }
  }

  check(consistent, count_missing(consistent))
  check(consistent, max_missing_items)
}
