// The pairs that `flatten` writes.

import flatdoc { Options, flatten }
import ./helpers { parse }

fn flat_lines(source: Str, options: Options = Options {}) -> List<Text> {
  flatten(parse(source), options).map(((key, value)) => "{key}={value.json()}")
}

test "a document flattens in order, with the chosen separator and index style" {
  source = `{"z":{"tags":["a",null],"on":true},"a":[[1.50],{"n":2}]}`
  expect flat_lines(source)
    == [`z.tags[0]="a"`, "z.tags[1]=null", "z.on=true", "a[0][0]=1.50", "a[1].n=2"]
  expect flat_lines(source, Options { separator: "/", index_style: :separated })
    == [`z/tags/0="a"`, "z/tags/1=null", "z/on=true", "a/0/0=1.50", "a/1/n=2"]
}

test "empty containers have pairs of their own" {
  expect flat_lines(`{"a":[],"b":{},"c":[{}]}`) == ["a=[]", `b={}`, `c[0]={}`]
}

test "the empty key is the whole document, and not the empty name" {
  expect flat_lines("7") == ["=7"]
  expect flat_lines("[]") == ["=[]"]
  expect flat_lines(`{"":7}`) == [`""=7`]
  expect flat_lines(`{}`).is_empty()
}

test "what lies below the depth limit stays together" {
  source = `{"a":{"b":[1]},"c":2}`
  expect flat_lines(source, Options { max_depth: 1 }) == [`a={"b":[1]}`, "c=2"]
  expect flat_lines(source, Options { max_depth: 2 }) == ["a.b=[1]", "c=2"]
  expect flat_lines(source, Options { max_depth: 3 }) == ["a.b[0]=1", "c=2"]
}
