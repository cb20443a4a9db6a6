# Clicks From Home

A link explorer for an editor who's about to redesign a website. Paste its pages, links and redirects, and see how many clicks each page lies from home, what retiring a page would strand, and which redirects can be shortened. It has no server: the lists stay in your browser, and it never visits the site.

It's written in Stet, whose pages are experimental.

    stet run --watch    # serves it on this computer, and needs Node 22.15 or later
    stet test           # runs the tests, some of them in Chromium
    stet prove          # proves the claims
    stet release        # writes the site to site/dist

After changing a screen or its tests, run `slow/plant_mistakes.py`. It takes several minutes, and checks that the tests still catch each planted mistake.

## Using it

It opens on an invented aquarium's site.

- **Explore** maps the pages by depth. Click one to stand on it, and see its shortest route and its links in and out, with menu links set apart from those in the text. Back retraces your steps. If this map or the preview's is zoomed, Tab brings each page into view.
- **Retire** previews removing some pages or a whole section, with or without forwarding their addresses. It shows what would be stranded, lie deeper or break. "Keep every page" can be undone for ten seconds, which brings back each retired page with its forward.
- **Pages** is a table of every page's figures.
- **Problems** lists forwarding loops, unreachable pages, dead ends and broken links.
- **Redirects** has the cleaned list, to copy or download, in the pasted order or from A to Z.
- **Your lists** is where you paste or drop your own, one item to a line, split by spaces, tabs or commas. A line that can't be used gets a note that says why. Opening a file, clearing the lists and loading the example can each be undone for ten seconds.

Problems and Redirects work whenever there's a redirect, even with no pages. If redirects forward every pasted page, Explore, Retire and Pages say so, and name the rule that forwards the first.

| List | A line has | For example |
|-|-|-|
| Pages | an address and its title | `/about About us` |
| Links | the page that it's on, where it points, and `menu` or `text` | `/ /about menu` |
| Redirects | the old address, the new one, and a status if it isn't 301 | `/about.html /about 302` or `/blog/* /news/*` |

### Patterns

An old address that ends in `/*`, with no query, is a pattern. It matches every path on its host that begins with what's before the `*`, whatever the query, so `/blog/*` matches `/blog/` and `/blog/a/b`, but not `/blog`.

- If its new address ends in `/*` or `/:splat`, the rest of the path goes there. With neither, everything goes to that one address. With `*` or `:splat` anywhere else in it, even before a query or a fragment, the pattern is skipped with a note.
- The first rule that matches wins, and a rule that one earlier pattern wholly covers is skipped with a note. A pattern wins over a page, and the note on that page or its links names the pattern.
- Every screen follows patterns, and the search finds any address that one matches. Counts and lists of redirects have each pattern once.
- A visitor whom patterns forward more than 20 times is in a loop. Exact hops don't count. A pattern is reported as a loop if a made-up address under it would loop.
- The cleaned list keeps the pasted order, unless you sort it. An exact rule is shortened all the way, unless its query picks the page. A pattern stays one rule, with its own `*` or `:splat`, and is shortened as far as all of its addresses take the same hops. If some would then be forwarded again, it's flagged "May take more hops".
- A looping pattern is left out if all of its addresses loop, even those that an earlier rule takes. Otherwise it stays as written, flagged.
- An unflagged pattern is a redirect to nothing if its cleaned new address is on your site and matches no page. The preview reports one that would become so.

### Queries

A shortened rule keeps the last query on its chain. But if the lists name the final address with that query, as a page or an old address, the rule isn't shortened at all. It keeps its own new address, query, fragment and status, and is flagged "Not shortened: its query picks the page". So with the page `/shop?id=5`, `/ad /sale?id=5` stays as it is beside `/sale /shop`.

That goes for a pattern too, which then has just this flag, and with the preview's forwards, where a retired page still counts as named. As for any flagged rule, its row in the table of chains goes only as far as the cleaned rule does. Whether it leads to nothing still goes by where its chain ends without the query.

### Sections

Typing `/news/*` in "Find a page to retire" offers the listed pages that it matches, with their number. Picking that retires them all, as one entry that opens to list them. You can keep the whole section, or forward it to one page outside it. You can still keep or forward any of its pages, and a page's own forward wins. The cleaned list gets an exact rule for each forwarded page. A section survives a reload, and Undo brings it back.

### Sorting

"Sort A to Z" orders the cleaned list by old address, with any forwards from the preview among the rest. It applies to what's shown, copied and downloaded, below the CSV's headings, and not to the table of chains. It's off whenever the page opens.

- Paths come first, and then whole URLs, which are compared from their `http` or `https` on. An address is sorted as the list writes it, so `é` counts as `%C3%A9`, and one of your own that's written whole, as with `www`, is among the whole URLs.
- Capitals count as small letters, and a run of digits counts as a number.
- Where two addresses first differ, the order is `?`, the end of the address, `/`, other punctuation in ASCII order, numbers, letters, and last a pattern's `*`.
- **So a pattern comes after every rule that's under it,** as in `/blog/2019/*`, `/blog/team`, `/blog/*`. The first rule that matches wins, and a pattern above them would take their visitors. Likewise `/shop?id=5` comes before `/shop`, which a server may take to match any query.
- If that leaves a tie, a capital goes before its small letter, at the first place where they differ. After that the addresses go in ASCII order, so `/page02` comes before `/page2`.

A server may match more than this page does, and then sorting can put a rule above its exception. So while the list is sorted, a warning says that your server may need the pasted order, and names the first old address, in that order, that:

- has a path segment that begins with `:`, or a `*` in its path that isn't a pattern's, as `/blog/:slug` and `/*.html` do;
- came from Apache's `Redirect`, and has another old address under it, as `/blog` has `/blog/team`, but not `/blogs` or `/blog?p=2`;
- or is on your own site but for `http` or `www`, at a path that a pattern with no host matches, as `https://www.example.org/blog/team` is beside `/blog/*`.

That goes by the rules in the cleaned list, as it writes them. **Other rules may depend on order too,** with no warning. For instance, a server may take the exact rule `/a` to match `https://www.example.org/a`.

## The rules

These are proved for any set of pages, links and redirects, patterns included, in the files of site/src that are named.

- **Click depth is the fewest working links from home, and redirects add no clicks.** A page's route works, and no route is shorter (depth.stet, survey.stet).
- **Shortening a chain never changes its final destination.** That holds for every address that doesn't loop, even one that no list mentions, but see the gap about queries below. Each cleaned rule gets there in one hop, unless it's flagged. Only rules that loop are left out. A looping rule that stays is a pattern, and is unchanged (redirects.stet, cleaned.stet).
- **A looping redirect is reported, and never counts as a working link.** Nothing else is reported as a loop. More than 20 hops by patterns count as a loop. A link that loops is always among the broken links, and never among those that get there (findings.stet, website.stet).
- A shortened rule is permanent just when every hop that it replaces was, and sends a posted form on (307 or 308) just when every one did. If they agree on a status, it has that one (redirects.stet).
- A shortened rule has the last fragment and the last query that those hops give. It drops the query only if a later hop's old address names it. The cleaned list has a row for each rule, with its addresses, query, fragment and status (redirects.stet, cleaned.stet).
- **Shortening never drops a query that picks the page or old address where its chain ends,** even a page that the preview retires. One that a hop has used up doesn't get that far. An exact rule with such a query stays just as it was, and every other is shortened all the way (redirects.stet, website.stet, retirement.stet).
- **The sorted list has the same rows as the unsorted one, each once, and two lists with the same rows come out the same.** Paths come before whole URLs. No rule is below a `/*` pattern that matches its old address. That doesn't cover a server's other wildcards, so `/blog/:slug`, or Apache's `/blog`, can be sorted above `/blog/team` and take its visitors. The warning about that is only tested (sorting.stet).
- The unreachable pages are just those with no route, and the dead ends are just those with no working link to another page. Neither list has a page twice (findings.stet).
- The broken links are just those that loop, or end at an address on the site that has no page. The redirects to nothing are just the exact rules that end at such an address, and the patterns whose cleaned new address is on the site and matches no page. The links to old addresses are just the forwarded ones that aren't broken (findings.stet).
- In a preview, a page is stranded just when it's kept, could be reached before, and can't be afterward. The preview also lists just the pages that would lie deeper, with both depths, and the dead ends, broken links and broken redirects that would be new. A link or an exact rule that's left pointing at a retired page counts as broken, even if that page was on another host. A pattern counts as broken if it would newly loop or be a redirect to nothing (retirement.stet).
- **Retiring a section makes the same plan as retiring its pages one by one.** It retires just the listed pages that it matches, and keeping it keeps just the pages that it matches. Each page has its own forward, or else that of the narrowest section over it that has one (sections.stet).
- Undoing "Keep every page" retires just the earlier pages and those retired since. Each has its forward again, unless another has been chosen since (retirement.stet).
- The "would strand" count beside a page is the number that the preview strands if that page alone is retired and isn't forwarded (dependents.stet, gates.stet).
- A page's incoming links are just those on other pages that end up there, and its outgoing links are just those on it (connections.stet). The table has a row for each page, with its own depth and counts of links (inventory.stet).

The proofs stop here:

- They begin once the text has been read, and end at the values that the screens are given. Reading is what forgives `http` and `www`, and decides whether a query is part of an address.
- **They don't follow a query that a server passes on.** So if a query picks the page, a depth, a problem or a preview can be wrong, and so can a cleaned rule if it picks a hop partway along. Limits has examples.
- They take every path to be on your own site. If the lists don't name your site, a browser may look for one on another host, and the warning about that is only tested.
- A pattern that's flagged "May take more hops" is never a redirect to nothing, today or in a preview, even if all of its pages have gone. The claims take the flag and the cleaned rule from the code. Nor is a pattern reported when only some of its pages go.
- They're about the answers that are given, and don't rule out a panic. Following a redirect is proved to finish, and so are the search for routes and the one behind "would strand".
- The claims share three things with the code: whether a whole URL is on your site, which statuses are permanent or send a form on, and whether a pattern matches an address. It's proved that a path is never taken for another site's.
- In the proofs, the narrowest rule that matches wins, while on a server the first does. Those agree only because a rule that an earlier pattern covers is skipped as the text is read.

These are only tested:

- The three things that the claims share with the code, on generated lists.
- The warnings above the cleaned list. Each kind of rule is followed as a browser would, to see if it gets to the wrong host. If sorting swaps two rules that match the same address by one of the wildcards that Sorting gives, there's a warning.
- Which plan Undo brings back and on which site, and how long a section and its forward last.
- That a pattern is shortened as far as it can be, isn't flagged without cause, and is left out if all of its addresses loop. That one which sends everyone to a retired page on another host counts as broken.
- Reading and writing patterns. On generated lists, a model of a server, in which the first rule that matches wins, sends each address to the same place as the page does, by the pasted list and by the cleaned one.
- Reading the pasted text. Generated lists give the site and titles that they were written from, whether they're split by spaces, tabs or commas, and a remark after a link or a rule doesn't change it. Apart from those that are passed over, as said below, each line adds to the site, repeats a link, or has a note that it was skipped. A rule with a condition always has one, and changes nothing about the site or the cleaned list. An address leads to the same place from a link as from a redirect, and a loop is a loop however its hops spell the site's name. The spellings of an address that are given below are read as one, and pages on your subdomains or on unrelated hosts don't change which site is yours.
- Joining the cleaned list's cells into plain text or CSV. A model of a browser, and of a server that passes queries on, gets the same address, query, fragment, caching and form from the written list as from the pasted one. A destination's query and fragment come out as they were pasted, apart from what has to be escaped. Two queries are never joined. Pasted back in, each rule ends where it did. Apart from flagged rules, the list has no loop or chain, and cleans to itself.
- Which of the two flags a rule gets, and that a pattern whose query picks the page isn't shortened partway. That a server which passes queries on ends at the same page by either list, on generated chains through patterns and from `http` to `https`.
- The rest of the order from A to Z: capitals, numbers, punctuation and ties. It's compared with a plain model on generated addresses. A model of a server takes each address by the same line whether or not the list is sorted.
- How looping addresses and menu links are grouped, and so the number of loops. The order of the unsorted list, and the pages that are suggested for retiring.
- That Problems shows every looping rule, on generated lists with any pages or none, and that Redirects then has the cleaned list.
- Everything that's drawn, searched or saved, including whether a screen shows today's site or the preview's. slow/mistakes.txt has mistakes to plant in the screens, and their tests catch each one.

No rule relies on a check at run time.

## Where the brief was silent

- Home is `/`, or the first page listed if nothing is at `/`. If home is forwarded, clicks count from where it lands.
- Menu links and text links both count as clicks. Repeats of a link count once, and `mailto:`, `tel:` and `javascript:` links are ignored. A link to another site isn't broken, but isn't a way out of a dead end.
- In "Broken links", "Links to old addresses" and the preview's "Links that would break", menu links that point to the same address are one entry, which opens to list their pages. All three word it as "In a menu on 2 pages", or name the page if there's just one. The totals count every link.
- If more than half of the titles have the same ending after their last ` | `, the maps' labels leave it off. A page with no title isn't counted.
- Blank lines and those that begin with `#` are passed over without a note, and so is a first row of headings such as `Old URL`.
- Each line is split in its own way. A title keeps its slashes and arrows, and a run of spaces in it is one space. An arrow just after an address only separates it from what follows.
- Some lines could mean two things. Among pages, `/a,b Tea` is the page `/a`, unless a link or a redirect mentions `/a,b`. Anywhere, `/a b.pdf` is two cells, and after a tab or a comma, `/b 302` is one address. For an address with a comma or a space, or a title that begins with an arrow, split the list by tabs, or write the line as CSV with quotes.
- A redirect wins over a page at the same address, and the first rule for an address wins over later ones.
- A pattern stands for its own made-up address, as in `/x/* → /y/* → /x/*`. If a browser would give up before an address comes round again, just the first three hops are shown.
- A pattern's addresses are taken to part ways at any rule for something under its new address. That holds even if the rule names a query, which a server may pass on, or an earlier rule takes the only address that would meet it.
- A pattern's new address keeps `http` or `www` in the cleaned list if the lists name anything under it that way. A pattern isn't shortened to an exact rule's new address that has `*` or `:splat` in it, and is flagged instead.
- Only a pattern may end in `/*` in the cleaned list's first column. So `Redirect /blog/* /b` is read as a rule for `/blog/%2A`, and a page whose address ends in `/*` can be retired but not forwarded.
- A section retires the pages that are listed when it's picked. Picking it again retires any that have been kept or added since. It goes once all of its pages are kept, and keeping it keeps those that were retired singly too.
- A rule has a condition if a cell after its status begins with letters and then `=`, as `Language=mi` does. It's skipped with a note, and has to be put back on the server by hand. A later rule for its address then applies. Any other remark after a status is ignored, with a note.
- Capitals and a final slash matter in a path. A fragment doesn't, and a query matters only if the lists name it. The usual port (`:443`, or `:80` with `http`), a segment such as `/../` and a needless escape such as `%7E` for `~` don't make another address.
- A link, or a redirect's new address, is forgiven `http` or `www`: it means your site's own address, unless the lists name it just as written, as a page or as an old address. The cleaned list writes it as any other on the site, with its query and fragment. Old addresses are read as written. Any other host, even a subdomain, is another site.
- The site is the one that the first page is on, however many pages other hosts have. But if that's a subdomain, as in a sorted list, and its main domain has more of the pages, it's the main domain. If the first page is a path, the links name the site when most of the pages that they're on are written whole there, and listed as paths.
- Paths and whole URLs can be mixed. If the lists don't say which site they're on, whole URLs in links and redirects count as another site's. To name your own, write the first page as a whole URL. A note says so on the first line of each list where such a URL's path is an old address, or a listed page other than `/`, and on the first page if most of the pages are on one such host.
- If the lists don't name your site, a cleaned rule may go from a whole URL to a path, or to one that begins with two slashes, and a browser would look on the wrong host. The list stays as it is, under a warning that names the first such rule in the pasted order, and says to write your first page as a whole URL.
- Each of these gets one note, on the first line of each list that it concerns. A link or a rule that's skipped doesn't count.
  - Apache's `Redirect` is a rule for one address, here and in the cleaned list, though Apache also forwards everything under it.
  - A path means your own site, even in a rule or a link from another host. A whole URL would stay on that host. Your own site with `http` or `www` isn't another host.
  - The first page names the site even if more than half of the pages are on one other host, with or without `http` or `www`.
- Undoing "Keep every page" leaves any page that has been retired since, and any forward that has been chosen since. It does nothing, and says so, if the lists have since been cleared or replaced by the example, in any tab, whatever has been entered after that. If that's undone first, it still works. Likewise a plan that was made after clearing or loading the example doesn't come back once that's undone. Editing a list or opening a file doesn't stop it, unless that leaves all three lists empty, or just like the example.
- A shortened rule is temporary if any of its hops was, and doesn't send a form on unless they all did, so a 301 and a 307 make a 302. A chain that ends at a missing page stays in the cleaned list, and is flagged. A query is passed on to a missing page or another site too.

## Limits

- The pattern `/*` doesn't match a path on your site that begins with two slashes, so no other pattern is shortened through it. A rule for such a path is written whole, so it's sorted below `/*`.
- Any other `*` in an old address is read as part of it, with a note. So is `/blog/:slug`, with none.
- A query that's passed on changes no depth, problem or preview. With `/ad /sale?id=5` and `/sale /shop`, a link to `/ad` counts as one to `/shop`, even if `/shop?id=5` is listed, which may then be called unreachable. The same happens through a pattern, even one from `http` to `https`.
- Nor does such a query change which hops are skipped, unless it picks the last. With `/p /q?a=1`, `/q /r`, `/r /shop` and `/r?a=1 /c`, a server would end at `/c`, but `/p` is cleaned to `/shop?a=1`. And once `/x /item?id=7` and `/item?id=7 /shop` are cleaned to `/x /shop`, a visitor's own query gets through to `/shop`. A page such as `/shop?ids=1,2` only keeps a rule from being shortened if it was read whole, so give it a tab or quotes.
- A forward for an address with no query may take more than its page, on a server that ignores queries, and nothing flags that. Forwarding `/shop` to `/about` would take the visitors of a kept `/shop?id=5` too, and forwarding it to `/shop?id=5` would loop.
- A pattern wins over a page, though some hosts serve a page that exists first. So a fallback such as `/news/* /news/` hides its section's pages, and it and the rules that lead there, such as `/old /news/a`, are called loops and left out of the cleaned list.
- The preview says nothing of a pattern that "May take more hops". With `/blog/* /news/*`, retiring `/news/*` doesn't report that the pattern would break if `/news/old /about` is a rule too, or once one of the retired pages is forwarded.
- A chain is shortened past a rule that has a condition. `/old /x`, `/x /news 302 Language=mi` and `/x /about 302` give `/old /about 302`, so putting the second back by hand no longer takes visitors from `/old` to `/news`.
- A site that's listed with `http` loses its moves to `https`. `http://example.org/login https://example.org/login` is called a loop and left out, and `/pay https://example.org/checkout` becomes `/pay /checkout`, with no note.
- A home page that's listed without the other pages' `www` isn't taken for home. The first page is, with no note, so the depths are wrong.
- `$1` in a pattern's new address is read as part of it, and copied into other rules with no note. `/blog/* https://blog.example/$1` and `/flyer /blog/x` give `/flyer https://blog.example/$1`.
- The cleaned list escapes some old addresses that a browser doesn't, with no note. `/d?x=a|b` becomes `/d?x=a%7Cb`, and `/50%-off` becomes `/50%25-off`, which a server that compares them as text would stop matching.
- A section can come back after it has gone from the preview. If `/news/*` is retired and forwarded, and its pages are then replaced in the list by `/news/z`, retiring just that page brings back the section and its forward.
- An Undo that's refused is used up. If two files are opened over a list, and the older Undo is clicked first, the list that was there before them is lost.
- A title can be lost with no note. `/about`, two tabs and `About us` is a page with no title, and `/b,Tea, coffee` is titled "Tea".
- An odd separator can become part of an address, with no note. `/a https://other.example/x,302` is a 301 to `https://other.example/x,302`, and `/about`, a full-width space and a title are read as one address.
- A link or a redirect with no tabs is split at its commas if the first comes before any space, and a path or a whole URL begins straight after it. So `/a,/b /c` is a rule from `/a` to `/b /c`, with no note, and an address such as `/a,/b` needs tabs or quotes. If anything else follows that comma, a remark can still be taken for the destination, as in `/a,b.html,301,was /c`.
- These are skipped with a note: a relative link such as `about.html`, a host with accents, quotes in an Apache rule, and a comment after a rule with no status. Semicolons don't split a line, and a CSV cell can't have a line break.
- The map draws up to 16 pages in a column, favoring those that concern the page you're on, and says how many it left out. On a phone it needs zooming.
- A title on the map is cut to its column's width, or an unreachable page's to its cell's. That goes by an estimate of each letter's width, so a wide font may overrun a little.
- With 2,000 pages and 30,000 links, pasting the links or opening the lists took up to two seconds in Chromium, and every other step about half a second or less. That holds with 200 patterns, or a section of 500 pages retired. If a third of the links run away as with `/docs/* /docs/v2/*`, a step of the preview takes about a second. Sorting 20,000 redirects takes about 0.4 seconds. Lists over the browser's 5 MB or so can be explored, but aren't saved.

## Stet's parts

It uses the look, icons, tabs, combobox, toasts, tooltips, uploads, data_table, zoomable and code_view. It leaves these, which might seem to fit:

- tree_view, since links don't make a tree, and the map has to draw those that cross it.
- diff_view, since a line's diff can't show which hops were skipped.
- panes, since they fill a fixed frame, and here the panel grows with the page and goes below the map on a phone.
- dialog, since clearing the lists has Undo in place of a question.
