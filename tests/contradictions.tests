// Keys that disagree about a place.

import flatdoc { BadValue, Contradiction, Problems, restore, restore_from_text }
import ./helpers { expect_problems, pairs_of, problems_of_text }

test "a place can't be both a value and a container" {
  value = each("a=1", "a=null", "a=[]", `a={}`)
  as_object = Contradiction { place: "a", as_value: ["a"], as_object: ["a.b", "a.c.d"] }
  expect_problems(["a.c.d=1", value, "b=1", "a.b=1"], Problems { contradictions: [as_object] })

  as_list = Contradiction { place: "a", as_value: ["a"], as_list: ["a[0]"] }
  expect_problems([value, "a[0]=1"], Problems { contradictions: [as_list] })
}

test "a place can't be both a list and an object" {
  both = Contradiction { place: "", as_list: ["[0]"], as_object: ["0"] }
  expect_problems(["[0]=1", "0=1"], Problems { contradictions: [both] })
}

test "a place can't have two values, however its key is spelled" {
  both = Contradiction { place: "a", as_value: [`"a"`, "a"] }
  expect_problems(["a=1", `"a"=2`], Problems { contradictions: [both] })
  expect restore(pairs_of(["a=1", `"a"=1`, "a=1"])).json() == `{"a":1}`
}

test "contradictions inside one another are reported as one" {
  outer = Contradiction { place: "a", as_value: ["a"], as_object: ["a.b", "a.b.c"] }
  expect_problems(["a.b=1", "a=1", "a.b.c=1"], Problems { contradictions: [outer] })
}

test "numbers are compared as written, and members in their order" {
  (first, second) = each(("1", "1.0"), (`{"x":1,"y":2}`, `{"y":2,"x":1}`))
  expect problems_of_text([("a", first), ("a", second)])
    == Problems { contradictions: [Contradiction { place: "a", as_value: ["a", "a"] }] }
}

test "spaces and escapes don't make two values differ" {
  expect restore_from_text([("a", `[1, "\u0041"]`), ("a", `[1,"A"]`)]).json() == `{"a":[1,"A"]}`
}

test "a value that can't be read is compared as null" {
  unreadable = Problems { bad_values: [BadValue { key: "a", fault: :unreadable }] }
  expect problems_of_text([("a", "x"), ("a", "null")]) == unreadable

  both = Contradiction { place: "a", as_value: ["a", "a"] }
  expect problems_of_text([("a", "x"), ("a", "1")])
    == Problems { ..unreadable, contradictions: [both] }
}
