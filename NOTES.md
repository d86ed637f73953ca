# Notes

## Open questions
- **What are "visitors' links"?** Taken to mean every way that a visitor is known to reach a page: a link on a page that stays, a recorded link from another site, or a former address that redirects to it. A retired page with none of these is marked gone without a question.
- **Where do pages come from?** The spec doesn't say. The console keeps an inventory (address, title and links) that a crawler or an editor fills in. It holds no page bodies, so publishing lists the edits for the content system to make.
- **May a move take over an address if it isn't silent?** Taken as yes: the editor says `TAKEOVER` for that one page, and the review shows it. The address then leads to the page that took it.

## Rules that must always hold
1. Every former address leads to a live page in one hop, or is marked gone. No address is ever forgotten.
2. A rewritten link reaches the same page as before, or the successor that the editor chose.
3. A move never silently takes over another page's current or former address, and never overwrites a page.
4. A page that visitors' links still point at isn't retired until an editor gives it a successor or says that it's gone.
5. What's published is what was reviewed. It's saved whole or not at all, and a confirmed publication survives a crash.
6. Only a signed-in editor can see or change anything.
