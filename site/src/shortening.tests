import ./helpers { rules_of }

test "shortening skips the hops between, and leaves out loops" {
  rules = rules_of([("/a", "/b"), ("/x", "/x"), ("/b", "/c"), ("/c", "/d"), ("/y", "/x")])
  expect shorten(rules, Set()).rules == rules_of([("/a", "/d"), ("/b", "/d"), ("/c", "/d")])
}

test "a shortcut is temporary if any of its hops was" {
  var rules = rules_of([("/a", "/b"), ("/c", "/d")])
  rules["/b"] = Rule { to: "/c", status: :found }
  expect shorten(rules, Set()).rules.map((from, rule) => "{from} {rule.status.code}")
    == ["/a 302", "/c 301", "/b 302"]
}

test "a shortcut keeps the latest query and fragment" {
  var rules = Rules()
  rules["/a"] = Rule { to: "/b", fragment: "#first" }
  rules["/b"] = Rule { to: "/c", fragment: "#second" }
  rules["/c"] = Rule { to: "/d", query: "?from=c" }
  expect shorten(rules, Set()).rules.get("/a")
    == Rule { to: "/d", query: "?from=c", fragment: "#second" }
}

fn status_of(code: Int) -> Status {
  Status.all.first_where(status => status.code == code) else panic("it's a redirect's status")
}

fn shortcut_code(first: Int, second: Int) -> Int {
  var rules = Rules()
  rules["/a"] = Rule { to: "/b", status: status_of(first) }
  rules["/b"] = Rule { to: "/c", status: status_of(second) }
  shorten(rules, Set()).rules["/a"].status.code
}

// A shortcut only sends a form on if every hop did.
test shortcut_code {
  307, 303 => 303
  301, 307 => 302
  307, 301 => 302
  308, 301 => 301
  308, 307 => 307
  308, 308 => 308
}
