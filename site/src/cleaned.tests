import ./helpers { Spelling, Spot, pasted_pages, pasted_rules }
import ./lists { Lists, read_lists }

const two_pages = "https://example.org/\nhttps://example.org/new"

fn site_with(redirects: Str) -> Website { read_lists(Lists { pages: two_pages, redirects }).site }

test "a rule for another host names the site's own" {
  site = site_with("http://old.example/a https://example.org/b\n/b /new?from=b#top 302")
  expect write(site, :plain)
    == "http://old.example/a\thttps://example.org/new?from=b#top\t302\n/b\t/new?from=b#top\t302\n"
}

test "a destination with http or www is written as any other on the site" {
  (rule, cleaned) = each(
    ("/old https://www.example.org/new?from=old#prices 302", "/old\t/new?from=old#prices\t302\n"),
    ("/old http://example.org/gone", "/old\t/gone\t301\n"),
    ("/old http://example.org/gone?from=old#top", "/old\t/gone?from=old#top\t301\n"),
    ("/old http://example.org/old", ""),
  )
  expect write(site_with(rule), :plain) == cleaned
}

const spellings: List<Text> = [
  "/", "/new", "/new?x=1", "/a,", "/a b", "/c#top", "https://example.org/c", "http://example.org/c",
  "https://example.org//d", "/é",
]

fn expect_to_read_back(lists: Lists, format: Format) {
  before = read_lists(lists).site
  after = read_lists(Lists { ..lists, redirects: write(before, format) }).site
  for from, _ in before.rules {
    if before.landing(from) == :looping {
      expect not after.rules.has(from)
    } else {
      expect after.landing(from) == before.landing(from)
      expect redirects.follow(after.rules, from).hops.size == 1
    }
  }

  expect write(after, format) == write(before, format)
}

test "the written list, read back in, sends everyone to the same place in one hop" (
  pairs: List<(Spot, Spot)>,
  format: Format,
) {
  rules = pairs.map(((from, to)) => "{spellings[from]}\t{spellings[to]}").join("\n")
  expect_to_read_back(Lists { pages: two_pages, redirects: rules }, format)
}

test "it reads back however the lists spell the site's name" (
  pages: [Spelling; 3],
  rules: List<(Spelling, Spelling)>,
  format: Format,
) {
  expect_to_read_back(Lists { pages: pasted_pages(pages), redirects: pasted_rules(rules) }, format)
}
