# Notes

## Open questions
- **What are "visitors' links"?** Taken to mean every way that a visitor is known to reach a page: a link on a page that stays, a recorded link from another site, or a former address that redirects to it. A retired page with none of these is marked gone without a question.
- **Where do pages come from?** The spec doesn't say. The console keeps an inventory (address, title and links) that a crawler or an editor fills in. It holds no page bodies, so publishing lists the edits for the content system to make.
- **May a move take over an address if it isn't silent?** Taken as yes: the editor says `TAKEOVER` for that one page, and the review shows it. The address then leads to the page that took it.
- **Should a merge into a page hold back its staged retirement?** Taken as no. If one editor has staged `RETIRE /b GONE` and another then publishes `MERGE /c /b`, the first change set needs a new review, which shows `gone /c`, but it's ready and asks nothing. The alternative is to make the step stale.
- **Should a takeover of a gone address list other sites' links to it?** Taken as no, since they were dead already. They start to reach the page that took it, and the review has just the `takeover` line.
- **Are the limits wide enough?** The spec gives none, and three can be met with no way around. `LINKS` takes one line, so a page with over 128 KB of hrefs can't be recorded whole. A page with more than about 350,000 links to it can't be moved, since one step can't be split. And a move can lengthen a link past 2,000 bytes, which is published, but which `LINKS` then refuses.
- **How long should reports be kept?** They're kept for good, in memory as well as on disk, and the largest take tens of megabytes each.

## Rules that must always hold
1. Every former address leads to a live page in one hop, or is marked gone. No address is ever forgotten.
2. A rewritten link reaches the same page as before, or the successor that the editor chose.
3. A move never silently takes over another page's current or former address, and never overwrites a page.
4. A page that visitors' links still point at isn't retired until an editor gives it a successor or says that it's gone.
5. What's published is what was reviewed. It's saved whole or not at all, and a confirmed publication survives a crash.
6. Only a signed-in editor can see or change anything.

## Other rules
- Addresses are case-sensitive, and `/a`, `/a/` and `/a/index.html` are three addresses. Record an alias with `FORMER`. Dot segments, repeated slashes and percent escapes don't make an address different.
- An absolute link is the site's own if it's http or https, and it has the name and port of a `--host`. Case and a final dot don't matter, and no port, 80 and 443 all count as the same port. A page's `<base>` isn't known, so record such a page's links from the root.
- `LINKS` refuses the whole list if it can't read one href. That includes one with a backslash, and one such as `12:30.html`, which has to be written `./12:30.html`. A space in an href has to be sent as `%20`.
- A rewritten link keeps its style (absolute, from the root or relative), its query and its fragment. An affected link that went through a redirect is pointed straight at the page.
- A relative link to something that isn't in the inventory, such as a picture, is rewritten so that it still asks for the same address. Put a file in the inventory to have it move with its folder.
- Links to a page that's retired with no successor are removed. So are links to a gone address that a move takes over.
- A page needs `TAKEOVER` for any address that the console knows, even one that's being vacated in the same change set, except one that the page itself moved away from. An address from `FORMER` or a merged page doesn't count as its own. A wildcard can't take over, and nothing can take the address of a page that stays.
- A former address can't be edited or given a new page directly. Move a page onto it with `TAKEOVER`.
- A successor has to be a page that stays or moves. If it's merged or retired in the same change set, the editor has to choose again. It may be named by its new address, if no page is there now.
- Staging a page again replaces its step. A wildcard skips pages that have a step, except that `RETIRE folder/*` also answers those with no successor yet, and never retires the successor.
- A step is stale, and has to be staged again or undone, once another publication has moved, merged or retired a page at an address that it names, or moved one there.
- A review's code is good for as long as the review would read the same.
- Every editor can work in, publish or discard any change set. An open one is kept across connections and restarts.
- A connection is closed if its first line isn't a good `LOGIN`, after a minute's silence before that, and after 30 minutes' silence later.
