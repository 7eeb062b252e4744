import json

fn read(text: Str) -> Tools? { json.try_decode<Tools>(text) }

fn naming(count: Int, each_count: Int) -> Text {
  json.encode(Map.of_pairs(List.filled_by(count, i => ("tool-{i}", each_count))))
}

test "tools are written in ASCII order, without their zeros" {
  expect json.encode(try read(`{"sim":1000000,"lint":0,"a_":1,"a0":2,"a-":3,"a":4,"aa":5}`))
    == `{"a":4,"a-":3,"a0":2,"a_":1,"aa":5,"sim":1000000}`
  expect read(`{"sim":0}`) == no_tools and json.encode(no_tools) == `{}`
}

test "there are at most 32 names, zeros included" {
  count = each(0, 1)
  expect read(naming(32, count)) is not none and read(naming(33, count)) is none
}

test "a name has 1 to 40 characters, from a-z, 0-9, - and _" {
  for name in ["a", "az-09_", "a".repeat(40)] { expect read("\{\"{name}\":1}") is not none }
  for name in ["", "Sim", "a b", "a.b", "é", "a".repeat(41)] {
    expect read("\{\"{name}\":{each(0, 1)}}") is none
  }
}

test "a count is a whole number from 0 to a million" {
  expect read("\{\"sim\":{each("-1", "1.5", "1000001", "null", `"1"`)}}") is none
}
