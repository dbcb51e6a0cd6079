import ./options { IndexStyle, Separator }

const brackets = Options {}
const separated = Options { index_style: :separated }

fn path_of(key: Str, options: Options) -> List<Step> {
  read_key(key, write_prefix(options).size, options)
}

test "an index is written in the chosen style" {
  path: List<Step> = [:name("a"), :index(0), :index(12), :name("b")]
  expect write_key(path, brackets) == "a[0][12].b"
  expect write_key(path, separated) == "a.0.12.b"
  expect write_key(path, Options { separator: "→" }) == "a[0][12]→b"
  expect write_key(path[1..], brackets) == "[0][12].b"
  expect write_key(path[1..], separated) == "0.12.b"
  expect write_key([], brackets) == ""
}

test "a name is quoted only if it could be misread" {
  expect write_key([:name("a.b"), :name("")], brackets) == `"a.b".""`
  expect write_key([:name(`"a"`), :name(`say "a"`)], brackets) == `"""a""".say "a"`
  expect write_key([:name("a[0]"), :name("7"), :name("]")], brackets) == `"a[0]".7.]`
  expect write_key([:name("a[0]"), :name("7"), :name("07")], separated) == `a[0]."7"."07"`
  expect write_key([:name("-1"), :name("1a"), :name(`C:\`)], separated) == `-1.1a.C:\`
}

test "a name that ends with the start of the separator is quoted" {
  path: List<Step> = [:name("max_size"), :name("a_"), :name("_b"), :name("c__d")]
  expect write_key(path, Options { separator: "__" }) == `max_size__"a_"___b__"c__d"`
}

test "a key is read in the chosen style" {
  expect path_of(`a[10].0."b.""c"`, brackets) == [:name("a"), :index(10), :name("0"), :name(`b."c`)]
  expect path_of(`a[1].0."0"`, separated) == [:name("a[1]"), :index(0), :name("0")]
  expect path_of("", brackets).is_empty()
}

test "other spellings with only one meaning are accepted" {
  expect path_of(`"a"."b"`, brackets) == [:name("a"), :name("b")]
  expect path_of("a__b_", Options { separator: "__" }) == [:name("a"), :name("b_")]
}

expect path_of(each(".", ".a", "a.", "a..b", "a.[0]"), brackets) fails :empty_name
expect path_of(each(`"`, `"a`, `a."b""`), brackets) fails :unclosed_quote
expect path_of(each(`"a"b`, "a[0]b", `[0]"a"`, "[0]é"), brackets) fails :no_separator
expect path_of(each("a[]", "a[x]", "a[-1]", "a[+1]", "a[01]", "a[ 1]"), brackets) fails :bad_index
expect path_of("a.007", separated) fails :bad_index
expect path_of(each("[", "a[0"), brackets) fails :unclosed_bracket
expect path_of(each("[9223372036854775807]", "[18446744073709551616]"), brackets) fails :huge_index
expect path_of("a.99999999999999999999", separated) fails :huge_index
expect path_of("a.b[0]", Options { max_depth: 3 }).size == 3
expect path_of("a.b[0]", Options { max_depth: 2 }) fails :too_deep

// Returns every text of up to `size` of these pieces.
fn texts_of(pieces: [Str], size: Size) -> List<Text> {
  if size == 0 { return [""] }
  var texts: List<Text> = [""]
  for rest in texts_of(pieces, size - 1) { texts.extend(pieces.map(piece => piece + rest)) }
  texts
}

test "every short path of awkward names reads back" {
  options = Options { separator: each("_", "__", "_é_", "]"), index_style: each(IndexStyle.all) }
  var steps: List<Step> = [:index(0), :index(10)]
  for name in texts_of(["_", "é", "\"", "[", "]", "0"], 2) { steps.push(:name(name)) }
  for first in steps {
    for second in steps {
      expect path_of(write_key([first, second], options), options) == [first, second]
    }
  }
}

test "any path reads back" (path: List<Step>, separator: Separator, index_style: IndexStyle) {
  options = Options { separator, index_style, max_depth: 10_000 }
  expect path_of(write_key(path, options), options) == path
}

test "every short text is refused, or read as a path that can be written" {
  options = Options { separator: each("_", "é_"), index_style: each(IndexStyle.all) }
  for key in texts_of(["_", "é", "\"", "[", "]", "0"], 5) {
    path = path_of(key, options) catch _ { continue }
    expect path_of(write_key(path, options), options) == path
  }
}
