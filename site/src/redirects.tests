import ./helpers { rules_of }

test "an address with no rule is its own destination" {
  expect follow(Rules(), "/a") == Chain { hops: [], end: "/a" }
}

test "a chain is followed to its end" {
  rules = rules_of([("/b", "/c"), ("/a", "/b")])
  expect follow(rules, "/a") == Chain { hops: ["/b", "/c"], end: "/c" }
}

test "a loop has no end, and nor does a chain that runs into one" {
  rules = rules_of([("/in", "/a"), ("/a", "/b"), ("/b", "/a"), ("/self", "/self")])
  expect follow(rules, "/in") == Chain { hops: ["/a", "/b", "/a"], end: none }
  expect follow(rules, "/self") == Chain { hops: ["/self"], end: none }
}
