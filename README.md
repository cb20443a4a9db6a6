# Clicks From Home

Clicks From Home is for an editor who's about to redesign a website. You paste lists of the site's pages, links and redirects, which are rules that forward an old address to a new one. It shows how many clicks each page lies from home, which links are broken, and what retiring a page would strand. It also writes a cleaned list of redirects that skips the hops between.

It's a web page with no server. Your lists stay in your browser, and it never visits your site.

## Try it

You need Stet, whose pages are experimental, and Node 22.15 or later. Run this in the project's folder, and open the address that it prints.

    stet run --watch

The page opens on an invented aquarium's site. To try a smaller one, go to **Your lists**, click "Clear all", and paste these three lists.

Each line of **Pages** has an address and its title.

    / Home
    /visit Plan a visit
    /tickets Tickets

Each line of **Links** has the page that the link is on, where it points, and whether it's in a `menu` or in the `text`.

    / /visit.html menu
    /visit /tickets text
    /tickets /join text

Each line of **Redirects** has the old address and the new one. A status such as `302` may follow, and is 301 if it doesn't.

    /visit.html /plan
    /plan /visit
    /join /members
    /members /join

Then look at the other screens.

1. **Explore** maps the pages by depth. Click Tickets to stand on it, and see its shortest route and its links in and out, with menu links set apart from those in the text. It's "2 clicks from home", by way of Plan a visit, since the two redirects on the way add no clicks. Back retraces your steps.
2. **Pages** is a table of every page's figures. Tickets is at the top, since it's the deepest.
3. **Problems** has one forwarding loop, `/join → /members → /join`. The link from Tickets runs into that loop, so it's the one broken link, and Tickets is the only dead end. No page is unreachable.
4. **Retire** previews the site without some of its pages. Click Plan a visit, and it says "1 page would be stranded", which is Tickets. Your lists don't change.
5. **Redirects** has the cleaned list, to copy or download. It says "1 chain shortened, and 2 looping rules left out", and the list is:

       /visit.html	/visit	301
       /plan	/visit	301

## What's proved, and what's only tested

Once the lists have been read, these are proved for any pages, links and redirects:

- Click depth is the fewest working links from home, and redirects add no clicks.
- Shortening a chain never changes its final destination.
- A looping redirect is reported, and never counts as a working link.
- Every unreachable page, dead end and broken link is listed, and no other. So is every page that a preview would strand.
- Sorting loses no rule, and puts none below a `/*` pattern that matches it.

The proofs don't follow a query that a server passes on, such as `?id=5`, so read [Queries](#queries) if your site has pages that are picked by one.

Reading the pasted text, writing the cleaned list as text, the notes and warnings, when Undo works, and everything that's drawn, searched or saved are only tested. The tests use models of a server, and never a real one. No rule relies on a check at run time.

## The rules and the limits

A rule that's proved is marked so, with its files in site/src. The rest are only tested.

### Reading the lists

You can paste a list, drop a file on it or open one. It has one item to a line, and each line is split in its own way, by spaces, tabs or commas.

- A line that can't be used is skipped, with a note that says why. Blank lines, those that begin with `#`, and a first row of headings such as `Old URL` are passed over with no note.
- A title keeps its slashes and arrows, and a run of spaces in it is one space. An arrow just after an address only separates it from what follows.
- Some lines could mean two things. Among pages, `/a,b Tea` is the page `/a`, unless a link or a redirect mentions `/a,b`. Anywhere, `/a b.pdf` is two cells, and after a tab or a comma, `/b 302` is one address. For an address with a comma or a space, or a title that begins with an arrow, split the list by tabs, or write the line as CSV with quotes.
- Capitals and a final slash matter in a path, and a fragment doesn't. The usual port (`:443`, or `:80` with `http`), a segment such as `/../` and a needless escape such as `%7E` for `~` don't make another address.

Limits:

- These are skipped with a note: a relative link such as `about.html`, a host with accents, quotes in an Apache rule, and a comment after a rule with no status. Semicolons don't split a line, and a CSV cell can't have a line break.
- A title can be lost with no note. `/about`, two tabs and `About us` is a page with no title, and `/b,Tea, coffee` is titled "Tea".
- An odd separator can become part of an address, with no note. `/a https://other.example/x,302` is a 301 to `https://other.example/x,302`, and `/about`, a full-width space and a title are read as one address.
- A link or a redirect with no tabs is split at its commas if the first comes before any space, and a path or a whole URL begins straight after it. So `/a,/b /c` is a rule from `/a` to `/b /c`, with no note. If anything else follows that comma, a remark can still be taken for the destination, as in `/a,b.html,301,was /c`.

### Which site is yours

Paths and whole URLs can be mixed. To name your site, write its first page as a whole URL.

- The site is the one that the first page is on, however many pages other hosts have. But if that's a subdomain, as in a sorted list, and its main domain has more of the pages, it's the main domain. If the first page is a path, the links name the site when most of the pages that they're on are written whole there, and listed as paths.
- The first page gets a note if it names the site, and yet more than half of the pages are on one other host, with or without `http` or `www`.
- If the lists don't name your site, whole URLs in links and redirects are another site's. A note says so on the first line of each list where such a URL's path is an old address, or a listed page other than `/`, and on the first page if most of the pages are on one such host.
- A link, or a redirect's new address, is forgiven `http` or `www`: it means your site's own address, unless the lists name it just as written, as a page or as an old address. The cleaned list writes it as any other on the site, with its query and fragment. Old addresses are read as written. Any other host, even a subdomain, is another site.
- A path means your own site, even in a rule or a link from another host, where a whole URL would stay on that host. The first such line of each list that isn't skipped gets a note. Your own site with `http` or `www` isn't another host. **Proved:** a path is never taken for another site's (website.stet).

Limits:

- A site that's listed with `http` loses its moves to `https`. `http://example.org/login https://example.org/login` is called a loop and left out, and `/pay https://example.org/checkout` becomes `/pay /checkout`, with no note.
- A home page that's listed without the other pages' `www` isn't taken for home. The first page is, with no note, so the depths are wrong.

### Redirects and loops

- The first rule that matches an address wins, so a rule that one earlier rule wholly covers is skipped with a note.
- A redirect wins over a page. That page and its links are skipped with a note, which names the rule if it's a pattern.
- **Proved:** a looping redirect is reported, and nothing else is reported as a loop. A visitor whom patterns forward more than 20 times is in a loop too, and exact hops don't count toward that. A link that loops is always among the broken links, and never among those that get there (findings.stet, website.stet).
- If a browser would give up before an address comes round again, just the first three hops are shown.
- Problems and Redirects work whenever there's a redirect, even with no pages. If redirects forward every pasted page, Explore, Retire and Pages say so, and name the rule that forwards the first.
- Apache's `Redirect` is a rule for one address, here and in the cleaned list, though Apache also forwards everything under it. The first such rule that isn't skipped gets a note.
- A rule has a condition if a cell after its status begins with letters and then `=`, as `Language=mi` does. It's skipped with a note, and has to be put back on the server by hand. A later rule for its address then applies. Any other remark after a status is ignored, with a note.

Limits:

- Some hosts serve a page that exists before they try a pattern. Here a fallback such as `/news/* /news/` hides its section's pages, and it and the rules that lead there, such as `/old /news/a`, are called loops and left out of the cleaned list.
- A chain is shortened past a rule that has a condition. `/old /x`, `/x /news 302 Language=mi` and `/x /about 302` give `/old /about 302`, so putting the second back by hand no longer takes visitors from `/old` to `/news`.

### Patterns

An old address that ends in `/*`, with no query, is a pattern, as in `/blog/* /news/*`. It matches every path on its host that begins with what's before the `*`, whatever the query, so `/blog/*` matches `/blog/` and `/blog/a/b`, but not `/blog`.

- If its new address ends in `/*` or `/:splat`, the rest of the path goes there. With neither, everything goes to that one address. With `*` or `:splat` anywhere else in it, even before a query or a fragment, the pattern is skipped with a note.
- Every screen follows patterns, and the search finds any address that one matches. Counts and lists of redirects have each pattern once.
- A pattern stands for a made-up address under it, as in `/x/* → /y/* → /x/*`, and is reported as a loop if that address would loop.
- Only a pattern may end in `/*` in the cleaned list's first column. So `Redirect /blog/* /b` is read as a rule for `/blog/%2A`, and a page whose address ends in `/*` can be retired but not forwarded.

Limits:

- Any other `*` in an old address is read as part of it, with a note. But that note is missing if the rule also has a remark, so `/b* /about 301 moved` has just the note on its remark. `/blog/:slug` is read as it stands too, with no note.
- `$1` in a pattern's new address is read as part of it, and copied into other rules with no note. `/blog/* https://blog.example/$1` and `/flyer /blog/x` give `/flyer https://blog.example/$1`.
- The pattern `/*` doesn't match a path on your site that begins with two slashes, so no other pattern is shortened through it. A rule for such a path is written whole, so it's sorted below `/*`.

### Click depth, links and problems

- Home is `/`, or the first page listed if nothing is at `/`. If home is forwarded, clicks count from where it lands.
- Menu links and text links both count as clicks. Repeats of a link count once, and `mailto:`, `tel:` and `javascript:` links are ignored. A link to another site isn't broken, but isn't a way out of a dead end.
- **Proved:** a page's route works, and no route has fewer clicks, however many redirects it goes through (depth.stet, survey.stet).
- **Proved:** a page's incoming links are just those on other pages that end up there, and its outgoing links are just those on it. The table has a row for each page, with its own depth and counts of links (connections.stet, inventory.stet).
- **Proved:** the unreachable pages are just those with no route, and the dead ends are just those with no working link to another page. Neither list has a page twice (findings.stet).
- **Proved:** the broken links are just those that loop, or end at an address on the site that has no page. The links to old addresses are just the forwarded ones that aren't broken. The redirects to nothing are just the exact rules that end at such an address, and the patterns whose cleaned new address is on the site and matches no page, apart from those that may take more hops (findings.stet).
- In "Broken links", "Links to old addresses" and the preview's "Links that would break", menu links that point to the same address are one entry, which opens to list their pages. All three word it as "In a menu on 2 pages", or name the page if there's just one. The totals count every link.

Limit:

- A pattern isn't reported when only some of its pages go. One that's flagged "May take more hops" is never a redirect to nothing, today or in a preview, even if all of them have gone. So with `/blog/* /news/*`, retiring `/news/*` doesn't report that the pattern would break if `/news/old /about` is a rule too, or once one of the retired pages is forwarded.

### Retiring pages and sections

You can retire any pages in the preview, with or without forwarding their addresses.

- **Proved:** a page is stranded just when it's kept, could be reached before, and can't be afterward. The preview also lists just the pages that would lie deeper, with both depths, and the dead ends, broken links and broken redirects that would be new. A link or an exact rule that's left pointing at a retired page counts as broken, even if that page was on another host. A pattern counts as broken if it would newly loop or be a redirect to nothing (retirement.stet).
- A pattern that sends everyone to a retired page on another host counts as broken too.
- **Proved:** the "would strand" count beside a page is the number that the preview strands if that page alone is retired and isn't forwarded (dependents.stet, gates.stet).
- Typing `/news/*` in "Find a page to retire" offers that section, with its number of pages. Picking it retires them as one entry, which opens to list them. You can keep the whole section or forward it to one page outside it, and still keep or forward any of its pages. The cleaned list gets an exact rule for each forwarded page.
- **Proved:** retiring a section makes the same plan as retiring its pages one by one. It retires just the pages that it matches and that are listed then. Keeping it keeps just the pages that it matches, even those that were retired singly. Each page has its own forward, or else that of the narrowest section over it that has one (sections.stet).
- A section survives a reload, and goes once all of its pages are kept. Picking it again retires any that have been kept or added since.

Limit:

- A section can come back after it has gone from the preview. If `/news/*` is retired and forwarded, and its pages are then replaced in the list by `/news/z`, retiring just that page brings back the section and its forward.

### The cleaned list

The list is plain text or CSV, and keeps the pasted order unless you sort it. A switch adds the preview's forwards.

- **Proved:** every address that doesn't loop ends where it did, even one that no list mentions. Each cleaned rule gets there in one hop, unless it's flagged. Only rules that loop are left out, and a looping rule that stays is a pattern, and is unchanged. The list has a row for each rule, with its addresses, query, fragment and status (shortening.stet, cleaned.stet).
- **Proved:** a shortened rule has the last fragment that its hops give. It's permanent just when every hop was, and sends a posted form on (307 or 308) just when every one did. If they agree on a status, it has that one (shortening.stet). A 301 and a 307 make a 302, and that choice is only tested.
- A chain that ends at a missing page stays in the list, and is flagged.
- A pattern stays one rule, with its own `*` or `:splat`, and is shortened as far as all of its addresses take the same hops. They're taken to part ways at any rule for something under its new address, even if that rule names a query, which a server may pass on, or an earlier rule takes the only address that would meet it. Nor is it shortened to an exact rule's new address that has `*` or `:splat` in it. If some of its addresses would then be forwarded again, it's flagged "May take more hops".
- A looping pattern is left out if all of its addresses loop, even those that an earlier rule takes. Otherwise it stays, flagged.
- A pattern's new address keeps `http` or `www` if the lists name anything under it that way.
- In the table of chains, a flagged rule's row goes only as far as the cleaned rule does.
- If the lists don't name your site, a cleaned rule may go from a whole URL to a path, or to one that begins with two slashes, and a browser would look on the wrong host. The list stays as it is, under a warning that names the first such rule in the pasted order, and says to write your first page as a whole URL.

Limit:

- The list escapes some old addresses that a browser doesn't, with no note. `/d?x=a|b` becomes `/d?x=a%7Cb`, and `/50%-off` becomes `/50%25-off`, which a server that compares them as text would stop matching.

### Queries

A query, such as `?id=5`, makes another address only if the lists name it, as part of a page or an old address. Any other is ignored while redirects are followed, and kept for the cleaned list.

- **Proved:** a shortened rule has the last query that its hops give. It drops that only if a later hop's old address names it, and so uses it up (shortening.stet).
- A query is passed on to a missing page or another site too, and two queries are never joined.
- **Proved:** shortening never drops a query that picks the page or old address where its chain ends, even a page that the preview retires. An exact rule with such a query keeps its own new address, query, fragment and status, and every other is shortened all the way (shortening.stet, website.stet, retirement.stet).
- That rule is flagged "Not shortened: its query picks the page". So with the page `/shop?id=5`, `/ad /sale?id=5` stays as it is beside `/sale /shop`. The same goes with the preview's forwards, and for a pattern, which isn't shortened partway and has just this flag. Whether the rule leads to nothing still goes by where its chain ends without the query.

Limits:

- A query that a server passes on changes no depth, problem or preview. With `/ad /sale?id=5` and `/sale /shop`, a link to `/ad` counts as one to `/shop`, even if `/shop?id=5` is listed, which may then be called unreachable. The same happens through a pattern, even one from `http` to `https`.
- Nor does such a query change which hops are skipped, unless it picks the last. With `/p /q?a=1`, `/q /r`, `/r /shop` and `/r?a=1 /c`, a server would end at `/c`, but `/p` is cleaned to `/shop?a=1`.
- Once `/x /item?id=7` and `/item?id=7 /shop` are cleaned to `/x /shop`, a visitor's own query gets through to `/shop`.
- A page such as `/shop?ids=1,2` only keeps a rule from being shortened if it was read whole, so give it a tab or quotes.
- A forward for an address with no query may take more than its page, on a server that ignores queries, and nothing flags that. Forwarding `/shop` to `/about` would take the visitors of a kept `/shop?id=5` too, and forwarding it to `/shop?id=5` would loop.

### Sorting

"Sort A to Z" orders the cleaned list by old address, with any forwards from the preview among the rest. It applies to what's shown, copied and downloaded, below the CSV's headings, and not to the table of chains. It's off whenever the page opens.

- **Proved:** the sorted list has the same rows as the unsorted one, each once, and two lists with the same rows come out the same. Paths come before whole URLs. A `/*` pattern comes after every rule that it matches, as in `/blog/2019/*`, `/blog/team`, `/blog/*`, since above them it would take their visitors (sorting.stet).
- Whole URLs are compared from their `http` or `https` on. An address is sorted as the list writes it, so `é` counts as `%C3%A9`, and one of your own that's written whole, as with `www`, is among the whole URLs.
- Capitals count as small letters, and a run of digits counts as a number.
- Where two addresses first differ, the order is `?`, the end of the address, `/`, other punctuation in ASCII order, numbers, letters, and last a pattern's `*`. So `/shop?id=5` comes before `/shop`, which a server may take to match any query.
- If that leaves a tie, a capital goes before its small letter, at the first place where they differ. After that the addresses go in ASCII order, so `/page02` comes before `/page2`.

A server may match more than this page does, and then sorting can put a rule above its exception. So while the list is sorted, a warning says that your server may need the pasted order. It goes by the rules in the cleaned list, as that writes them, and names the first old address, in the pasted order, that:

- has a path segment that begins with `:`, or a `*` in its path that isn't a pattern's, as `/blog/:slug` and `/*.html` do;
- came from Apache's `Redirect`, and has another old address under it, as `/blog` has `/blog/team`, but not `/blogs` or `/blog?p=2`;
- or is on your own site but for `http` or `www`, at a path that a pattern with no host matches, as `https://www.example.org/blog/team` is beside `/blog/*`.

Limit:

- Other rules may depend on order too, with no warning. For instance, a server may take the exact rule `/a` to match `https://www.example.org/a`.

### Undo

Opening a file, "Clear all", "Load the example" and "Keep every page" can each be undone for ten seconds. If that's no longer safe, because of what was done in any tab, Undo does nothing, and says so.

- Opening a file can be undone while that list is still as the file left it.
- Clearing the lists or loading the example can be undone while the lists are empty, or just like the example. That brings back the preview too. Typing in a list in the same tab takes the offer away.
- "Keep every page" can be undone unless the lists have since been cleared or replaced by the example, whatever has been entered after that. If that's undone first, it still works. Likewise a plan that was made after clearing or loading the example doesn't come back once that's undone. Editing a list or opening a file doesn't stop it, unless that leaves all three lists empty, or just like the example.
- **Proved:** undoing "Keep every page" retires just the earlier pages and sections, and those retired since. Each has its forward again, unless another has been chosen since (retirement.stet). Which plan is brought back is only tested.

Limit:

- An Undo that's refused is used up. If two files are opened over a list, and the older Undo is clicked first, the list that was there before them is lost.

### The maps, and large sites

- If a map is zoomed, Tab brings each page into view.
- If more than half of the titles have the same ending after their last ` | `, the maps' labels leave it off. A page with no title isn't counted.

Limits:

- A map draws up to 16 pages in a column, favoring those that concern the page you're on, and says how many it left out. On a phone it needs zooming.
- A title on a map is cut to its column's width, or an unreachable page's to its cell's. That goes by an estimate of each letter's width, so a wide font may overrun a little.
- With 2,000 pages and 30,000 links, pasting the links or opening the lists took up to two seconds in Chromium, and every other step about half a second or less. That holds with 200 patterns, or a section of 500 pages retired. If a third of the links run away as with `/docs/* /docs/v2/*`, a step of the preview takes about a second. Sorting 20,000 redirects takes under half a second.
- Lists over the browser's 5 MB or so can be explored, but aren't saved.

## Working on it

    stet test           # runs the tests, some of them in Chromium
    stet prove          # proves the claims
    stet release        # writes the site to site/dist

After changing a screen or its tests, run `slow/plant_mistakes.py`. It plants each mistake in slow/mistakes.txt, and checks that the tests still catch it. That takes about 40 minutes, or less if you name a file, as in `slow/plant_mistakes.py summary.stet`.

The code is in site/src, and each file's tests are beside it.

| For | See |
|-|-|
| Reading the lists | lists.stet, which uses rows, addresses, pasted_rules, own_site and names |
| Following redirects | redirects.stet and patterns.stet |
| Depths and problems | website.stet, depth.stet, survey.stet and findings.stet |
| The preview | retirement.stet, sections.stet and dependents.stet |
| The cleaned list | shortening.stet, cleaned.stet, sorting.stet and pasted_order.stet |
| What's saved, and Undo | workspace.stet, preview.stet and undoable.stet |
| The screens | app.stet and views/ |
| What the tests share | helpers.tests, pasting.tests, drawn_patterns.tests, servers.tests and views/steps.tests |

### Where the proofs stop

- They begin once the text has been read, and end at the values that the screens are given. Reading is what forgives `http` and `www`, and decides whether a query is part of an address.
- They take every path to be on your own site, even where a browser would look on the wrong host.
- The claims share three things with the code, which are tested on generated lists: whether a whole URL is on your site, which statuses are permanent or send a form on, and whether a pattern matches an address. To tell whether a pattern leads to nothing, they also take its flag and its cleaned rule from the code.
- In the proofs, the narrowest rule that matches wins, while on a server the first does. Those agree only because a rule that an earlier pattern covers is skipped as the text is read.
- They don't say which flag a rule gets, how loops and menu links are grouped, and so how many loops there are, or which pages are suggested for retiring.
- They're about the answers that are given, and don't rule out a panic. Following a redirect is proved to finish, and so are the search for routes and the one behind "would strand".

### What the generated tests check

- **Reading.** Lists give the site and titles that they were written from, however they're split, whatever remark follows a link or a rule, and however an address is spelled. Each line that isn't passed over adds to the site, repeats a link, or has a note that it was skipped. An address leads to the same place from a link as from a redirect. A rule with a condition changes nothing, and nor do other hosts' pages change which site is yours.
- **The cleaned list.** Three models of a server, in servers.tests, take each address to the same place by the pasted list and by the cleaned one. Between them they cover patterns, sorting, queries that are passed on, `http` and `www`, fragments, caching and forms. A destination's query and fragment come out as they were pasted, apart from what has to be escaped. Pasted back in, each rule ends where it did, and apart from flagged rules, the list has no loop or chain, and cleans to itself.
- **Sorting.** The order is compared with a plain model.
- **The screens.** Problems shows every looping rule, and Redirects has the cleaned list, with any pages or none. Each kind of rule is followed as a browser would, to see if it's warned of the wrong host. If sorting swaps two rules that match the same address by one of the wildcards above, there's a warning.

### Stet's parts

It uses the look, icons, tabs, combobox, toasts, tooltips, uploads, data_table, zoomable and code_view. It leaves these, which might seem to fit:

- tree_view, since links don't make a tree, and the map has to draw those that cross it.
- diff_view, since a line's diff can't show which hops were skipped.
- panes, since they fill a fixed frame, and here the panel grows with the page and goes below the map on a phone.
- dialog, since clearing the lists has Undo in place of a question.
