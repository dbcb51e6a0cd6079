const brackets = Options {}
const separated = Options { index_style: :separated }

test "an index is written in the chosen style" {
  path: List<Step> = [:name("a"), :index(0), :index(12), :name("b")]
  expect write_key(path, brackets) == "a[0][12].b"
  expect write_key(path, separated) == "a.0.12.b"
  expect write_key(path, Options { separator: "→" }) == "a[0][12]→b"
  expect write_key(path[1..], brackets) == "[0][12].b"
  expect write_key(path[1..], separated) == "0.12.b"
  expect write_key([], brackets) == ""
}

test "a name is quoted only if it could be misread" {
  expect write_key([:name("a.b"), :name("")], brackets) == `"a.b".""`
  expect write_key([:name(`"a"`), :name(`say "a"`)], brackets) == `"""a""".say "a"`
  expect write_key([:name("a[0]"), :name("7"), :name("]")], brackets) == `"a[0]".7.]`
  expect write_key([:name("a[0]"), :name("7"), :name("07")], separated) == `a[0]."7"."07"`
  expect write_key([:name("-1"), :name("1a"), :name(`C:\`)], separated) == `-1.1a.C:\`
}

test "a name that ends with the start of the separator is quoted" {
  path: List<Step> = [:name("max_size"), :name("a_"), :name("_b"), :name("c__d")]
  expect write_key(path, Options { separator: "__" }) == `max_size__"a_"___b__"c__d"`
}
