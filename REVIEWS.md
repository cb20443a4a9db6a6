# Reviews

## 2027-01-08, at c8dcb8e

I read the code and its claims, and drove the built page in Chromium. I found one bug.

- An independent model agreed with the page on about 400 generated sites, with patterns, loops and another host, but no queries. It compared depths, links in, "would strand", a preview's stranded count, and where addresses end by the cleaned list, sorted or not, with and without a preview's forward.
- By hand I tried the ticket's six cases, long numbers and leading zeros in the sort, odd addresses and separators, queries through patterns, Undo twice and out of order, two tabs, changing the lists under a preview, lists too large to save, and a phone's width.
- Nothing was slow. With 10,000 pages and 90,000 links, pasting took 6 seconds, a keystroke in a list 2, and each other step under 1. I also tried 2,000 patterns among 12,000 redirects, a site 3,000 clicks deep, and a chain of 1,000 hops, where no step took 3 seconds.

Below, a semicolon separates the lines of a list.

### Bug: a preview's forward from another host can stay on that host, with no warning

- **Input.** The pages are `/ Home; /about About; https://shop.example.org/about Shop info`. The links are `/ /about; / https://shop.example.org/about`, and there are no redirects. Retire Shop info, and forward it to About. On Redirects, add the preview's forwards.
- **Right answer.** A rule that ends at About on the editor's own site, as the preview shows. Since these lists don't name that site, a warning that the rule can't be written yet would do. The same rule gets a note if it's pasted, and it gets `https://example.org/about` if the first page is a whole URL.
- **What it did.** The cleaned list is `https://shop.example.org/about /about 301`, with no note, flag or warning. A browser looks for `/about` on the shop's host, so this rule forwards to itself forever. With `https://shop.example.org/sale` as the page, the rule is just as silent, and leads to the shop's `/about`.

### For the owner to decide

These are deliberate, or follow from a limit in README.md. I saw each one, and each could hurt. What a server would do with the list is my reasoning, as I ran none. The worst is first.

1. **Cleaning can drop the query that picks the page.** The pages are `https://example.org/ Home; /shop Shop; /shop?id=5 Five`, and the redirects are `/old http://example.org/shop?id=5; http://example.org/* https://example.org/:splat`. A server that passes queries on takes `/old` to Five. The cleaned list says `/old /shop`, with no note or flag on that rule, though SPEC.md says that the destination never changes. A link from home to `http://example.org/shop?id=5` leaves Five "unreachable". `/ad /sale?id=5; /sale /shop` loses its query too. The limit is accepted, but an everyday rule from `http` to `https` is enough to meet it.
2. **Sorting can put a server's other wildcards above their exceptions.** `/blog/team /about; /blog/:slug /news/:slug` sorts with `/blog/:slug` first, with no note, so it would take the visitors of `/blog/team`. Likewise `/*.html` goes above `/a.html`, and Apache's `/blog` above `/blog/team`. Those two have notes, which don't mention order.
3. **The preview says nothing of a pattern that "May take more hops".** With `/blog/* /news/*`, retiring `/news/*` reports that the pattern would break. It doesn't if `/news/old /about` is also a rule, or once one of the retired pages is forwarded, though `/blog/b` then leads to nothing.
4. **A chain is shortened past a rule that has a condition.** `/old /x; /x /news 302 Language=mi; /x /about 302` gives `/old /about`. Putting line 2 back by hand, as its note says, no longer takes those visitors from `/old` to `/news`.
5. **A site that's listed with `http` loses its moves to `https`.** With home at `http://example.org/`, the rule `http://example.org/login https://example.org/login` is called a loop and left out. `/pay https://example.org/checkout` becomes `/pay /checkout`, with no note.
6. **A forward can loop on a server that ignores queries.** Retire `/shop`, and forward it to the page `/shop?id=5`. The list has `/shop /shop?id=5`, with no flag.
7. **A section that has gone from the preview can come back.** Retire `/news/*` and forward it to About. Then replace its pages in the list with `/news/z`, which leaves the preview empty, even after a reload. Retiring just `/news/z` brings back the section, and puts `/news/z /about` among the forwards.
8. **An Undo that's refused is used up.** Open one file over a list, and then another. The older Undo says that nothing was undone, and goes. The newer one brings back the first file, and the original list is lost.
9. **A title can be lost with no note.** `/about`, two tabs and `About us` is a page with no title, and `/b,Tea, coffee` is titled "Tea".
