# Notes

## Rules that must always hold
1. Every former address leads to a live page in one hop, or is marked gone. No address is ever forgotten.
2. A rewritten link reaches the same page as before, or the successor that the editor chose. A successor that's named by its new address is the only page that's staged to have that address, by a move that isn't stale.
3. A move never silently takes over another page's current or former address, and never overwrites a page.
4. A page's aliases always lead to it, and the redirect table never has a line for one. All that's promised of its address holds for them too: none is forgotten or silently taken over, and a link through one still reaches the same page or its chosen successor.
5. A page that visitors' links still point at isn't retired until an editor gives it a successor or says that it's gone.
6. Every recorded link from another site that a publication sends to an unrelated page is listed in its review.
7. A page that has taken in another is never retired by a step that was staged before it did. A review calls that step stale, as it does every stale step whose page is still there, and only staging the page by name can make a stale step good again.
8. What's published is what was reviewed. It's saved whole or not at all, and a confirmed publication survives a crash.
9. A transfer never loses, doubles or overwrites a step. Its steps all go across or none do, even in a crash.
10. Only a signed-in editor can see or change anything.

## Other rules

### Addresses and aliases
- Addresses are case-sensitive. Until `INDEX`, `/a`, `/a/` and `/a/index.html` are three unrelated addresses. Dot segments, repeated slashes and percent escapes don't make an address different, and nor do escapes in the index name.
- If `/f/name` would be over 1,000 bytes, it isn't an address, so the page has only its other alias.
- `INDEX` lists clashes in order of page, and then of address. Two folders' pages that would share a free alias, as `/f/` and `/f/index.html/` would, each get one. Once it's accepted, open change sets stay open, under the new rules.
- The addresses that a former `/f/` or `/f/name` brings in, at `INDEX` or from a later `FORMER`, are just like it, and bring in no more. Where those two forms disagree, `/f` follows `/f/`.
- Naming a page by an alias, where that isn't allowed, gets `no_page`. But `UNDO` and `TRANSFER` still take a step that was staged when that address was a page's own.
- `PUT` and `FORMER` get `taken` for an alias or a former address, and so does `PUT` of a new page whose aliases aren't free.

### Links
- An absolute link is the site's own if it's http or https, and it has the name and port of a `--host`. Case and a final dot don't matter, and no port, 80 and 443 all count as the same port. A `--host` has only ASCII letters, digits, hyphens and dots. Any path parameter makes a different address. A page's `<base>` isn't known, so record such a page's links from the root.
- `LINKS` refuses the whole list if it can't read one href. That includes one with a backslash, and one such as `12:30.html`, which has to be written `./12:30.html`.
- A rewritten link keeps its style (absolute, from the root or relative), its query and its fragment, and points at its page's own address. An affected link that would still go through a redirect is rewritten too.
- A relative link to something that isn't in the inventory, such as a picture, is rewritten so that it still asks for the same address. Put a file in the inventory to have it move with its folder.
- Links to a gone address that a move takes over are removed.

### Moves and takeovers
- A page needs `TAKEOVER` for any address that the console knows, even one that's being vacated in the same change set, except its own address, its aliases and those that it moved away from. An address from `FORMER` or a merged page doesn't count as its own. A wildcard can't take over, and nothing can take the address or an alias of a page that stays.
- Each address that a move claims counts as a destination for problems, staleness, and `takeover`, `catch`, `break` and `divert` lines. One `TAKEOVER` covers them all, if any was another's when the move was staged, and a transfer doesn't make it cover more. A problem names the destination if that's at fault, or else the first alias that is.
- An address that's the moving page's own gets no `takeover` line. But until `INDEX`, a stale move keeps that line even if its destination has become its page's own.
- Of the moves that claim one address, the first in order of page gets no `contested` line, even if it was staged last. That line names the rival first when two moves have one destination, and the address first when it's an alias for either move.
- When a page moves to a gone address, each of that address's referrers gets a `divert` line, which doesn't hold up publishing. A referrer whose address leads to a page until this publication can only get `break`. Both kinds are shown even before the editor says `TAKEOVER`, and they're listed together, in order of address.

### Retirements and successors
- A retired page that no visitors' links point at is marked gone without a question. A referrer to one of its aliases is such a link, but the aliases alone aren't.
- A successor has to be a page that stays or moves. If it's merged or retired in the same change set, the editor has to choose again. A step keeps the successor that it was staged with, whatever becomes of that page's move.
- A successor can be named by its new address only if no page or alias is there now. An address that moves claim only as an alias gets `no_page`. `ERR ambiguous` comes before `no_page` for the first page, `no_match` and `same`.

### Staging and wildcards
- Staging a page again replaces its step. A wildcard skips pages that have a step, except that `RETIRE folder/*` also answers those that have no successor yet and aren't stale, and never retires the successor. If that leaves nothing to stage, it gets `no_match`. The wildcards of `UNDO` and `TRANSFER` do cover stale steps.
- A wildcard's `*` has to be typed straight after a slash. `/p/q*`, `/p/.*` and `/p/%2E%2E*` all get `bad_folder`, and `/p/./*` is `/p/*`.

### Stale steps
- In deciding what's stale, a page is at its aliases too. When a page takes in another, its retirement goes stale whether that has a successor, `GONE` or no answer. Its move or merge stays good, and so does a step that has it as the successor. Publications from before the console recorded who took in whom don't count.
- A stale step gets its `stale` line, and then the line for its other problem if it has one, in a review or a transfer. Each line counts as a problem. The `stale` line names the step's own page if that was altered. A step whose page is no longer there gets only `not_live` as its problem, though a retirement of a page that's already gone still shows `break` lines until it's undone.

### Transfers
- A transfer's reply has the `problem` lines of just the steps that went across. A problem that they cause for another step, in either change set, shows in its review.
- A refused transfer gets the first of these that applies: `no_change_set`, `not_open` for either change set, `same`, what `UNDO` would say, `clash` and `full`. Even the same step in the other change set is a clash.

### Change sets and connections
- Every editor can work in, publish or discard any change set. An open one is kept across connections and restarts.
- A review's code is good for as long as the review would read the same.
- Reports are kept for good, in memory as well as on disk.
- Any line with a direction mark gets `bad_text`, and not just one with a title.
- A connection is closed if its first line isn't a good `LOGIN`, after a minute's silence before that, and after 30 minutes' silence later.
