# Reviews

## 2027-01-08, at c8dcb8e

I read the code and its claims, and drove the built page in Chromium. I found one bug.

- An independent model agreed with the page on about 400 generated sites, with patterns, loops and another host, but no queries. It compared depths, links in, "would strand", a preview's stranded count, and where addresses end by the cleaned list, sorted or not, with and without a preview's forward.
- By hand I tried the ticket's six cases, long numbers and leading zeros in the sort, odd addresses and separators, queries through patterns, Undo twice and out of order, two tabs, changing the lists under a preview, lists too large to save, and a phone's width.
- Nothing was slow. With 10,000 pages and 90,000 links, pasting took 6 seconds, a keystroke in a list 2, and each other step under 1. I also tried 2,000 patterns among 12,000 redirects, a site 3,000 clicks deep, and a chain of 1,000 hops, where no step took 3 seconds.

Below, a semicolon separates the lines of a list.

### Bug: a preview's forward from another host can stay on that host, with no warning

- **Input.** The pages are `/ Home; /about About; https://shop.example.org/about Shop info`. The links are `/ /about; / https://shop.example.org/about`, and there are no redirects. Retire Shop info, and forward it to About. On Redirects, add the preview's forwards.
- **Right answer.** A rule that ends at About on the editor's own site, as the preview shows. Since these lists don't name that site, a warning that the rule can't be written yet would do. The same rule gets a note if it's pasted, and it gets `https://example.org/about` if the first page is a whole URL.
- **What it did.** The cleaned list is `https://shop.example.org/about /about 301`, with no note, flag or warning. A browser looks for `/about` on the shop's host, so this rule forwards to itself forever. With `https://shop.example.org/sale` as the page, the rule is just as silent, and leads to the shop's `/about`.

### For the owner to decide

These are deliberate, or follow from a limit in README.md. I saw each one, and each could hurt. What a server would do with the list is my reasoning, as I ran none. The worst is first.

1. **Cleaning can drop the query that picks the page.** The pages are `https://example.org/ Home; /shop Shop; /shop?id=5 Five`, and the redirects are `/old http://example.org/shop?id=5; http://example.org/* https://example.org/:splat`. A server that passes queries on takes `/old` to Five. The cleaned list says `/old /shop`, with no note or flag on that rule, though SPEC.md says that the destination never changes. A link from home to `http://example.org/shop?id=5` leaves Five "unreachable". `/ad /sale?id=5; /sale /shop` loses its query too. The limit is accepted, but an everyday rule from `http` to `https` is enough to meet it.
2. **Sorting can put a server's other wildcards above their exceptions.** `/blog/team /about; /blog/:slug /news/:slug` sorts with `/blog/:slug` first, with no note, so it would take the visitors of `/blog/team`. Likewise `/*.html` goes above `/a.html`, and Apache's `/blog` above `/blog/team`. Those two have notes, which don't mention order.
3. **The preview says nothing of a pattern that "May take more hops".** With `/blog/* /news/*`, retiring `/news/*` reports that the pattern would break. It doesn't if `/news/old /about` is also a rule, or once one of the retired pages is forwarded, though `/blog/b` then leads to nothing.
4. **A chain is shortened past a rule that has a condition.** `/old /x; /x /news 302 Language=mi; /x /about 302` gives `/old /about`. Putting line 2 back by hand, as its note says, no longer takes those visitors from `/old` to `/news`.
5. **A site that's listed with `http` loses its moves to `https`.** With home at `http://example.org/`, the rule `http://example.org/login https://example.org/login` is called a loop and left out. `/pay https://example.org/checkout` becomes `/pay /checkout`, with no note.
6. **A forward can loop on a server that ignores queries.** Retire `/shop`, and forward it to the page `/shop?id=5`. The list has `/shop /shop?id=5`, with no flag.
7. **A section that has gone from the preview can come back.** Retire `/news/*` and forward it to About. Then replace its pages in the list with `/news/z`, which leaves the preview empty, even after a reload. Retiring just `/news/z` brings back the section, and puts `/news/z /about` among the forwards.
8. **An Undo that's refused is used up.** Open one file over a list, and then another. The older Undo says that nothing was undone, and goes. The newer one brings back the first file, and the original list is lost.
9. **A title can be lost with no note.** `/about`, two tabs and `About us` is a page with no title, and `/b,Tea, coffee` is titled "Tea".

## 2027-01-08, at b7ecaec

I looked where the review above didn't, and drove the built page in Chromium. I found two bugs, of which the second is small. The code hasn't changed since that review, so its findings stand.

- I generated about 600 sites with queries, fragments, statuses, patterns, `http`, `www` and a subdomain, and passed over those with a loop. Pasting the cleaned list back in changed no page's figures. Carrying out a preview, by pasting in the sorted list with its forwards, stranded just the pages that it had named. Nothing panicked. These compare the page with itself, and I ran no server.
- By hand I tried catch-all patterns, mixed separators, escapes, addresses with `+`, `%` and `&` across a reload, Tab and Ctrl+Z in a list, turning the preview's forwards off under a sorted table, and copying and downloading 600 rules. I opened files that were empty, cut short, in UTF-16 or Windows-1252, or had a byte-order mark or bare carriage returns.
- Nothing took minutes. I tried 10,000 posts with links to the previous and the next, all retired and forwarded at once, 50,000 lines that are all skipped, and 1,000 looping patterns among 11,000 rules, where no step took 7 seconds. The slowest was 20,000 rules that all end in one runaway pattern, which took 12 seconds to open, and up to 11 to change screens.

Below, a semicolon separates the lines of a list.

### Bug: a pattern that covers every page hides all the loops, and the cleaned list

- **Input.** The pages are `/ Home; /about About`, the link is `/ /about`, and the redirects are `/a /b; /b /a; /* /`. The last is the common rule that sends unknown addresses to home. Open Problems.
- **Right answer.** Two forwarding loops, `/a → /b → /a` and `/* → / → /`, and the warnings that home leads to no page and that lines were skipped. SPEC.md says that a looping redirect is reported, and README.md calls that proved. All of these do appear if the page `https://shop.example.org/ Shop` is added.
- **What it did.** Problems says "There are no pages yet", and asks for the lists to be pasted, with no warning. So do Explore, Retire, Pages and Redirects. No loop is reported anywhere. The only sign is on Your lists, where each page and link is skipped because "A redirect forwards" it. Those notes don't name the rule, and the redirects have none.
- `/* /en/:splat` does the same, and so does `http://example.org/* https://example.org/:splat` on a site that's listed with `http`. So does a move to another domain, which has no loop: with `/old /older; /older /about; /* https://new.example/:splat`, there's no way to get the cleaned list.

### Bug: Undo can put one site's retirement plan on another site

- **Input.** The pages are `/ Home; /about About; /team Team`. Retire About, forward it to Team, and click "Keep every page". Within ten seconds, click "Clear all" on Your lists, paste the pages `https://other.example/ Other; /about Other about`, and click the Undo beside "Every page is kept."
- **Right answer.** Nothing is retired. README.md says that this Undo "does nothing, and says so, if the lists have since been cleared".
- **What it did.** It gave no message. The new site's `/about` is retired and forwarded to `/team`, which that site doesn't have. With the preview's forwards, the cleaned list has `/about /team 301`, flagged "No such page".

### For the owner to decide

These follow from rules in README.md. I saw each one, and each could hurt. What a server would do is my reasoning. The worst is first.

1. **A fallback pattern empties its section, and takes working rules out of the cleaned list.** The pages are `/ Home; /news/ News; /news/a A`, and the redirects are `/old /news/a; /news/* /news/`. A pattern wins over a page, so both pages are skipped with notes, both rules are shown as loops, and the cleaned list is empty. On a host that serves an existing page before it tries a pattern, both rules work.
2. **A home page that's listed without the others' `www` isn't home, and nothing says so.** The pages are `https://www.example.org/about About; https://www.example.org/news News; https://example.org/ Home`, and Home links to both. About is put at 0 clicks, and Home and News are "Unreachable", with no note or warning.
3. **A preview's forward can take a kept page's visitors.** With the pages `/shop Shop` and `/shop?id=5 Five`, retire Shop and forward it to About. The preview reports no harm, and the list has `/shop /about`. README.md says that a server may take that to match any query, which would forward Five too.
4. **`$1` in a pattern's new address is copied into other rules.** `/blog/* https://blog.example/$1; /flyer /blog/x` gives `/flyer https://blog.example/$1`, with no note. A server that fills in `$1` took `/flyer` to `https://blog.example/x`.
5. **The cleaned list escapes old addresses that a browser doesn't.** `/d?x=a|b` becomes `/d?x=a%7Cb`, and `/50%-off` becomes `/50%25-off`, with no note. Chromium leaves both as they were pasted, so a server that compares them as text would stop matching.
6. **An odd separator can become part of an address, with no note.** `/a https://other.example/x,302` is a 301 to `https://other.example/x,302`. `/about`, a full-width space and a Japanese title are read as one address, so links to `/about` are broken.
