# Notes

## Open questions
None.

## Rules that must always hold
1. Every former address leads to a live page in one hop, or is marked gone. No address is ever forgotten.
2. A rewritten link reaches the same page as before, or the successor that the editor chose.
3. A move never silently takes over another page's current or former address, and never overwrites a page.
4. A page that visitors' links still point at isn't retired until an editor gives it a successor or says that it's gone.
5. What's published is what was reviewed. It's saved whole or not at all, and a confirmed publication survives a crash.
6. Only a signed-in editor can see or change anything.
7. A page that has taken in another is never retired by a step that was staged before it did.
8. Every recorded link from another site that a publication sends to an unrelated page is listed in its review.
9. A page's aliases always lead to it, and the redirect table never has a line for one.
10. All that's promised of a page's address holds for its aliases: none is forgotten, none is silently taken over, and a link through one still reaches the same page or its chosen successor.
11. A transfer never loses, doubles or overwrites a step. Its steps all go across or none do, even in a crash.
12. A successor that's named by its new address is the only page that's staged to have that address, by a move that isn't stale.
13. A review calls every stale step stale, unless its page is no longer there.
14. Only staging a page by name can make its stale step good again.

## Other rules
- "Visitors' links" are every way that a visitor is known to reach a page: a link on a page that stays, a recorded link from another site, or a former address that redirects to it. A retired page with none of these is marked gone without a question.
- Pages come from an inventory (address, title and links) that a crawler or an editor fills in. It holds no page bodies, so publishing lists the edits for the content system to make.
- A move may take over an address if the editor says `TAKEOVER` for that one page, and the review shows it. The address then leads to the page that took it.
- Addresses are case-sensitive. Until `INDEX`, `/a`, `/a/` and `/a/index.html` are three unrelated addresses. Dot segments, repeated slashes and percent escapes don't make an address different, and nor do escapes in the index name.
- If `/f/name` would be over 1,000 bytes, it isn't an address, so the page has only its other alias.
- If two folders' pages would share an alias, as `/f/` and `/f/index.html/` would, that's a clash for each of them at `INDEX`. If that address redirects to one of them, `INDEX` lists a clash only for the other.
- At `INDEX`, a former address that redirects to the page whose alias it would be becomes that alias. Clashes are listed in order of page, and then of address. Open change sets stay open, under the new rules.
- A former address `/f/` or `/f/name`, at `INDEX` or from a later `FORMER`, brings in whichever of the other two are still unknown, as former addresses just like it. Where those two forms disagree, `/f` follows `/f/`. An address that's brought in brings in no more.
- `REFERRERS` takes an alias, and so does `FORMER` as its page. Elsewhere, naming a page by an alias gets `no_page`, except that `UNDO` and `TRANSFER` still take a step that was staged when that address was a page's own. `PUT` and `FORMER` get `taken` for an alias, and so does `PUT` of a new page whose aliases aren't free.
- A move claims its destination and the aliases that the page will have there. Each counts as a destination for problems, staleness, and `takeover`, `catch`, `break` and `divert` lines. One `TAKEOVER` covers them all, if any was another's when the move was staged. A problem names the destination if that's at fault, or else the first alias that is.
- Of the moves that claim one address, the first in order of page gets no `contested` line, even if it was staged last.
- A `contested` line names the rival first when two moves have one destination, and the address first when it's an alias for either move.
- When a page moves, merges or retires, its aliases become former addresses just as its address does, except those that a move claims.
- A link or a referrer to an alias is one to its page. Aliases alone raise no question. A link is left as it is if it will reach its page or successor at an alias, and one that has to be rewritten points at the page's own address.
- An absolute link is the site's own if it's http or https, and it has the name and port of a `--host`. Case and a final dot don't matter, and no port, 80 and 443 all count as the same port. A page's `<base>` isn't known, so record such a page's links from the root. A `--host` has only ASCII letters, digits, hyphens and dots, so a link to any other name isn't counted. A path parameter such as `;jsessionid=1` makes a different address.
- `LINKS` refuses the whole list if it can't read one href. That includes one with a backslash, and one such as `12:30.html`, which has to be written `./12:30.html`. A space in an href or an address has to be sent as `%20`, or it ends that word.
- A line with a direction mark, such as U+200F in a title, gets `bad_text`.
- A rewritten link keeps its style (absolute, from the root or relative), its query and its fragment. Its whole path is spelled as the console spells addresses, so `C%2B%2B` becomes `C++`. An affected link that would still go through a redirect is pointed straight at the page.
- A relative link to something that isn't in the inventory, such as a picture, is rewritten so that it still asks for the same address. Put a file in the inventory to have it move with its folder.
- Links to a page that's retired with no successor are removed. So are links to a gone address that a move takes over.
- When a page moves to a gone address, each of that address's referrers gets a `divert` line, which doesn't hold up publishing. Like a `break` line, it's shown even before the editor says `TAKEOVER`, and counts toward a publication's size. The two kinds are listed together, in order of address. A referrer whose address leads to a page until this publication can only get `break`.
- A leftover retirement of a page that's already gone still shows `break` lines, until it's undone.
- A page needs `TAKEOVER` for any address that the console knows, even one that's being vacated in the same change set, except its own address, its aliases and those that it moved away from. An address from `FORMER` or a merged page doesn't count as its own. A wildcard can't take over, and nothing can take the address or an alias of a page that stays.
- A former address can't be edited or given a new page directly. Move a page onto it with `TAKEOVER`.
- A successor has to be a page that stays or moves. If it's merged or retired in the same change set, the editor has to choose again. It may be named by its new address, if no page or alias is there now. A step keeps the successor that it was staged with, whatever becomes of that move.
- `ERR ambiguous` comes before `no_page` for the first page, `no_match` and `same`. A successor's address that moves claim only as an alias gets `no_page`.
- A wildcard's `*` has to be typed straight after a slash. `/p/q*`, `/p/.*` and `/p/%2E%2E*` all get `bad_folder`, and `/p/./*` is `/p/*`.
- Staging a page again replaces its step. A wildcard skips pages that have a step, except that `RETIRE folder/*` also answers those that have no successor yet and aren't stale, and never retires the successor. If that leaves nothing to stage, it gets `no_match`. The wildcards of `UNDO` and `TRANSFER` do cover stale steps.
- A wildcard covers the pages that are there when it's sent, and none that's added later.
- A step is stale, and has to be staged again or undone, once another publication has moved, merged or retired a page at an address that it names or claims, or moved one there. A page is at its aliases too.
- A stale step gets its `stale` line, and then the line for its other problem if it has one, in a review or a transfer. Each line counts as a problem. The `stale` line names the step's own page if that was altered. A step whose page is no longer there gets only `not_live`.
- A page takes in another when a publication merges a page into it, or retires one with it as the successor. That makes any retirement that's already staged for it stale, whether that has a successor, `GONE` or no answer. Its move or merge stays good, and so does a step that has it as the successor. Publications from before the console kept this record don't count.
- A transfer isn't staging again. A step that was stale stays stale in the other change set, and a `TAKEOVER` covers no more than it did.
- A transfer's reply has the `problem` lines of just the steps that went across. A problem that they cause for another step, in either change set, shows in its review.
- A refused transfer gets the first of these that applies: `no_change_set`, `not_open` for either change set, `same`, what `UNDO` would say, `clash` and `full`. Even the same step in the other change set is a clash.
- A review doesn't warn of a redirect that a web server may send back by itself, such as `/f/` to `/f`.
- A review's code is good for as long as the review would read the same.
- Every editor can work in, publish or discard any change set. An open one is kept across connections and restarts.
- A connection is closed if its first line isn't a good `LOGIN`, after a minute's silence before that, and after 30 minutes' silence later.
- The limits in README.md stand, including the three that have no way around.
- Reports are kept for good, in memory as well as on disk.
