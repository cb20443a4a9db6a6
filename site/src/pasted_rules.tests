import ./helpers { cleaned_lines, five_pages, notes_of }
import ./lists { Lists, read_lists }
import ./pasting { Pasted, Style, read_as, remark_note }
import ./survey { Survey }

// Apache's rules.

test "Apache's rules are read too" {
  rules = read_lists(Lists {
    redirects: "Redirect 308 /a /b\nRedirect /c /d\nredirect permanent /e /f",
  }).site.rules

  expect rules.map((from, rule) => "{from} {rule.to} {rule.status.code}")
    == ["/a /b 308", "/c /d 302", "/e /f 301"]
}

test "the first of Apache's rules gets a note, and so does the first path from another host" {
  lists = Lists {
    pages: five_pages,
    redirects: """
      Redirect 301 /old /b
      Redirect 301 /older /c
      http://www.example.org/x /b
      https://shop.example.org/a /b
      """,
  }

  expect notes_of(lists) == [
    "redirects 1: Apache's Redirect also forwards everything under /old. This page and the cleaned list don't, since they take each Redirect for one address.",
    "redirects 4: /b was taken for a path on your own site, example.org. A whole URL, such as https://shop.example.org/b, would stay on the other host.",
  ]
  expect cleaned_lines(read_lists(lists).site) == [
    "/old /b",
    "/older /c",
    "http://www.example.org/x https://example.org/b",
    "https://shop.example.org/a https://example.org/b",
  ]
}

// Conditions.

const condition_note = "Skipped. This rule has a condition, so it's only for some visitors. "
  + "It isn't in the cleaned list, and has to be put back on the server by hand."

// What may follow a rule's status.
table Extra | text: Str        | is_condition: Bool {
  country   | "Country=nz"     | true
  several   | "language=mi,en" | true
  no_value  | "X="             | true
  accented  | "Région=sud"     | true
  blank     | ""               | false
  word      | "moved"          | false
  no_name   | "=nz"            | false
  sum       | "a+1=2"          | false
  address   | "/a?x=1"         | false
}

test "a rule with a condition is skipped, and a later rule for its address applies" {
  lists = Lists {
    pages: five_pages,
    links: "/ /a",
    redirects: "/ /nz 302 Language=mi\n/a /nz 302 Country=au,nz\n/a /b 302\n/d /b 301 moved in 2019",
  }

  survey = Survey(read_lists(lists).site)
  expect cleaned_lines(survey.site) == ["/a /b 302", "/d /b"]
  expect survey.clicks("/") == 0 and survey.clicks("/b") == 1 and survey.clicks("/nz") is none
  expect notes_of(lists) == [
    "redirects 1: {condition_note}",
    "redirects 2: {condition_note}",
    "redirects 4: {remark_note}",
  ]
}

test "a rule's conditions aren't dropped in silence" {
  expect notes_of(Lists { redirects: "/a /b 302 Country=nz" }) == ["redirects 1: {condition_note}"]
}

test "conditions get their note after an empty cell, or in Apache's order" {
  redirects = each("/a,/b,302,,Country=nz", "Redirect 302 /a /b Country=nz")
  expect notes_of(Lists { redirects }) == ["redirects 1: {condition_note}"]
}

test "a rule with a condition changes nothing about the site, and always has a note" (
  rules: List<(Pasted, Pasted, [Extra; 2], Bool)>,
  style: Style,
) {
  var all = "", for_everyone = "", lines = List<Int>()
  for index, (from, to, extras, is_apache) in rules {
    ends: List<Text> = [from.text, to.text]
    rule = if is_apache { [Text("Redirect"), "302"] + ends } else { ends + [Text("302")] }
    cells = rule + extras.map(extra => Text(extra.text))
    line = style.unless_unclear(from == :with_space or to == :with_space).line(cells)
    all.add(line)
    if extras.any(extra => extra.is_condition) {
      lines.push(index + 1)
    } else {
      for_everyone.add(line)
    }
  }

  // The last page is /c, unless a redirect mentions /c,d.
  lists = Lists { pages: "https://example.org/\n/a\n/b\n/c,d Tea", links: "/ /a\n/a /b\n/b /c" }
  reading = read_lists(Lists { ..lists, redirects: all })
  expected = read_lists(Lists { ..lists, redirects: for_everyone }).site
  expect reading.site.pages == expected.pages
  expect reading.site == expected and cleaned_lines(reading.site) == cleaned_lines(expected)
  noted = reading.notes.filter(note => note.message == condition_note)
  expect noted.map(note => Int(note.line)) == lines
}

// The notes on a rule that's kept.

test "a rule has a note just when a remark follows its status, and another if it's Apache's" (
  more: List<Bool>,
  style: Style,
  is_apache: Bool,
) {
  rule: List<Text> = if is_apache { ["Redirect", "302", "/c", "/a"] } else { ["/c", "/a", "302"] }
  cells = rule + more.map(is_filled => Text(if is_filled { "moved" } else { "" }))
  reading = read_as(:redirects, [style.line(cells)])
  expect reading.site.rules.get("/c") == Rule { to: "/a", status: :found }
  expect reading.notes.count(note => note.message == remark_note) == Int(more.has(true))
  expect reading.notes.size == Int(more.has(true)) + Int(is_apache)
}

test "a destination's user name and password aren't dropped in silence" {
  reading =
    read_lists(Lists { pages: five_pages, redirects: "/old https://guest:hi@files.example/" })
  expect reading.notes.map(note => note.message)
    == ["The user name or password before @ is ignored, and isn't in the cleaned list."]
}

test "a rule's notes come in order, and the one on its remark hides the one on its *" {
  lists = Lists {
    pages: "https://example.org/ Home\n/about About",
    redirects: "Redirect 301 https://shop.example.org/a /about moved\n/b* /about 301 moved",
  }

  expect notes_of(lists) == [
    "redirects 1: /about was taken for a path on your own site, example.org. A whole URL, such as https://shop.example.org/about, would stay on the other host.",
    "redirects 1: Apache's Redirect also forwards everything under https://shop.example.org/a. This page and the cleaned list don't, since they take each Redirect for one address.",
    "redirects 1: {remark_note}",
    "redirects 2: {remark_note}",
  ]
  expect cleaned_lines(read_lists(lists).site)
    == ["https://shop.example.org/a https://example.org/about", "/b* /about"]
}
