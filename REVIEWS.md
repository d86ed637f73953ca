# Reviews

## 2027-01-08, at 64f410b

### Bugs, worst first

**1. A successor that's named by its new address can become an unrelated page, with no problem line.** On a fresh site, where "publish" is `REVIEW` and then `PUBLISH` with its code:

    PUT /a Admissions
    PUT /b Apply
    PUT /z Zoology
    PUT /p Home
    LINKS /p /b
    OPEN One
    MOVE /a /n
    OPEN Two
    MOVE /a /m
    MOVE /z /a TAKEOVER
    (publish)
    RESUME 1
    MERGE /b /n
    REVIEW              (says that the step for /a is stale, and has no other problem)
    UNDO /a
    MOVE /m /n
    (publish)

- Right: `MERGE /b /n` is refused or held back, or Apply ends up in Admissions. The only page that anyone sent to `/n` is Admissions. SPEC.md and rule 2 in NOTES.md say that a rewritten link reaches the successor that the editor chose, and nobody chose Zoology.
- Seen: `MERGE /b /n` replies `merge /b /a` and `OK staged 1 step`, and that step is never called stale. It's published with `rewrite /p /b /a` and `redirect /b /a`, while `/a` is Zoology and `/n` is Admissions. The review does show `/a`, but that's what it would have shown for Admissions before.
- Also seen, with no second publication: stage `MOVE /c /n`, `MOVE /a /n` and `RETIRE /b /n`, and settle the contest with `UNDO /a`. That publishes `redirect /c /n` and `redirect /b /a`. Nothing said that the successor was a guess between two pages.

**2. Minor: `.*` and `..*` are taken as wildcards, and the second reaches outside its folder.** Put `/p/.htaccess`, `/p/q` and `/x`, open a change set, stage `MOVE /x /y`, and send `UNDO /p/..*`.

- Right: `ERR bad_folder`, as `RETIRE /p/q* GONE` gets. README.md's only wildcard is `folder/*`, and `/x` isn't in `/p/`.
- Seen: `OK removed 1 step`, and the move of `/x` is gone. `RETIRE /p/.* GONE` stages `/p/q` as well as the dot file. `RETIRE /p/..* GONE` stages the whole site, and `TRANSFER /p/..* 2` hands over every step.

### For the owner to decide

Each was tried, and none breaks a written rule.

1. **A wildcard clears a stale retirement without saying so.** Stage `RETIRE /old/*`, and elsewhere publish `MERGE /adm /old/b`. Then `RETIRE /old/* GONE`, the usual way to answer the questions, makes the review ready. The editor may never see a `stale` line, and `gone /adm` is the only sign. Should a wildcard skip stale steps?
2. **The table can have a line that a web server loops on.** Even after `INDEX`, `MOVE /f/ /f` publishes `redirect /f/ /f` while `/f/staff` stays, and many servers send a folder's `/f` back to `/f/`. Before `INDEX`, `MOVE /f/ /f/index.html` publishes `redirect /f/ /f/index.html`. Should the review warn?
3. **`TAKEOVER` can grow after it's sent.** After `INDEX` and `FORMER /n GONE`, stage `MOVE /x /n/ TAKEOVER`. A later `FORMER /n/ /adm` is taken over too, with no new consent. The review does list it.
4. **A mistyped `FORMER` can't be corrected directly.** After `FORMER /old /a`, `FORMER /old /b` gets `ERR taken`. It goes into the redirect table with no review.
5. **Staging steps one at a time slows as the change set grows.** Piping in 10,000 single `MOVE`s took 41 s with 42-byte addresses, and 106 s with 188-byte ones. One wildcard stages as many in 0.04 s.
6. **A title with a direction mark is refused.** U+200E and U+200F, which Hebrew and Arabic titles can have, get `ERR bad_text`. A crawler that ignores the error leaves that page and its links out of every review.
7. **The three limits with no way around** bite as README.md says: an index page of 6,000 links, a page with 600,000 links to it, and a link lengthened past 2,000 bytes. Each gets a clear error, and NOTES.md has them as settled.

### Tried, with nothing found

- 4,227 random sessions through the built server, with about 50,000 publications and 7,900 transfers, before and after `INDEX`. A separate model applied only the printed link edits, and checked links, redirects, aliases, takeovers, questions, rule 7, reports, and the `catch`, `break` and `divert` lines. It took each step from the server's reply, so it couldn't see bug 1.
- Some 40 odd hrefs, Unicode addresses, huge numbers, lines at the size limit, a last line cut short, and strangers.
- Eight editors publishing to one address at once, each twice. Sixty kills during 10,000-step transfers and publications.
- Each data file cut short, the folder replaced while in use or reached through a link, a second server on it, and data from two earlier versions.
- A site of 420,000 addresses, 980,000 links and 499,000 referrers. No command took over 3 s, and memory stayed under 500 MB.
