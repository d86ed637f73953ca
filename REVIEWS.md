# Reviews

The three bugs below have been fixed, and so has the first question in each review. The owner has settled the other questions as the program stands.

## 2027-01-08, at 64f410b

### Bugs, worst first

**1. A successor that's named by its new address can become an unrelated page, with no problem line.** On a fresh site, where "publish" is `REVIEW` and then `PUBLISH` with its code:

    PUT /a Admissions
    PUT /b Apply
    PUT /z Zoology
    PUT /p Home
    LINKS /p /b
    OPEN One
    MOVE /a /n
    OPEN Two
    MOVE /a /m
    MOVE /z /a TAKEOVER
    (publish)
    RESUME 1
    MERGE /b /n
    REVIEW              (says that the step for /a is stale, and has no other problem)
    UNDO /a
    MOVE /m /n
    (publish)

- Right: `MERGE /b /n` is refused or held back, or Apply ends up in Admissions. The only page that anyone sent to `/n` is Admissions. SPEC.md and rule 2 in NOTES.md say that a rewritten link reaches the successor that the editor chose, and nobody chose Zoology.
- Seen: `MERGE /b /n` replies `merge /b /a` and `OK staged 1 step`, and that step is never called stale. It's published with `rewrite /p /b /a` and `redirect /b /a`, while `/a` is Zoology and `/n` is Admissions. The review does show `/a`, but that's what it would have shown for Admissions before.
- Also seen, with no second publication: stage `MOVE /c /n`, `MOVE /a /n` and `RETIRE /b /n`, and settle the contest with `UNDO /a`. That publishes `redirect /c /n` and `redirect /b /a`. Nothing said that the successor was a guess between two pages.

**2. Minor: `.*` and `..*` are taken as wildcards, and the second reaches outside its folder.** Put `/p/.htaccess`, `/p/q` and `/x`, open a change set, stage `MOVE /x /y`, and send `UNDO /p/..*`.

- Right: `ERR bad_folder`, as `RETIRE /p/q* GONE` gets. README.md's only wildcard is `folder/*`, and `/x` isn't in `/p/`.
- Seen: `OK removed 1 step`, and the move of `/x` is gone. `RETIRE /p/.* GONE` stages `/p/q` as well as the dot file. `RETIRE /p/..* GONE` stages the whole site, and `TRANSFER /p/..* 2` hands over every step.

### For the owner to decide

Each was tried, and none breaks a written rule.

1. **A wildcard clears a stale retirement without saying so.** Stage `RETIRE /old/*`, and elsewhere publish `MERGE /adm /old/b`. Then `RETIRE /old/* GONE`, the usual way to answer the questions, makes the review ready. The editor may never see a `stale` line, and `gone /adm` is the only sign. Should a wildcard skip stale steps?
2. **The table can have a line that a web server loops on.** Even after `INDEX`, `MOVE /f/ /f` publishes `redirect /f/ /f` while `/f/staff` stays, and many servers send a folder's `/f` back to `/f/`. Before `INDEX`, `MOVE /f/ /f/index.html` publishes `redirect /f/ /f/index.html`. Should the review warn?
3. **`TAKEOVER` can grow after it's sent.** After `INDEX` and `FORMER /n GONE`, stage `MOVE /x /n/ TAKEOVER`. A later `FORMER /n/ /adm` is taken over too, with no new consent. The review does list it.
4. **A mistyped `FORMER` can't be corrected directly.** After `FORMER /old /a`, `FORMER /old /b` gets `ERR taken`. It goes into the redirect table with no review.
5. **Staging steps one at a time slows as the change set grows.** Piping in 10,000 single `MOVE`s took 41 s with 42-byte addresses, and 106 s with 188-byte ones. One wildcard stages as many in 0.04 s.
6. **A title with a direction mark is refused.** U+200E and U+200F, which Hebrew and Arabic titles can have, get `ERR bad_text`. A crawler that ignores the error leaves that page and its links out of every review.
7. **The three limits with no way around** bite as README.md says: an index page of 6,000 links, a page with 600,000 links to it, and a link lengthened past 2,000 bytes. Each gets a clear error, and NOTES.md has them as settled.

### Tried, with nothing found

- 4,227 random sessions through the built server, with about 50,000 publications and 7,900 transfers, before and after `INDEX`. A separate model applied only the printed link edits, and checked links, redirects, aliases, takeovers, questions, rule 7, reports, and the `catch`, `break` and `divert` lines. It took each step from the server's reply, so it couldn't see bug 1.
- Some 40 odd hrefs, Unicode addresses, huge numbers, lines at the size limit, a last line cut short, and strangers.
- Eight editors publishing to one address at once, each twice. Sixty kills during 10,000-step transfers and publications.
- Each data file cut short, the folder replaced while in use or reached through a link, a second server on it, and data from two earlier versions.
- A site of 420,000 addresses, 980,000 links and 499,000 referrers. No command took over 3 s, and memory stayed under 500 MB.

## 2027-01-08, second review, at c179a61

The code is the same as above, so those two bugs still stand. This review looked elsewhere.

### Bugs

**1. When many moves have one well-linked destination, `REVIEW` takes minutes, and a refused `PUBLISH` holds up everyone's writes for as long.** An editor's script can do this by sending `MOVE` for `MERGE`, or by giving a folder as the destination, as one does with `mv`. On a fresh site:

    PUT /news/ News
    PUT /p/N P              (for N from 0 to 99,999)
    LINKS /p/N /news/       (the same)
    PUT /astro/N N          (for N from 0 to 4,999)
    OPEN Wrong
    MOVE /astro/N /news/    (the same)
    REVIEW
    PUBLISH x

- Right: the same replies, within seconds. This is a tenth of the links allowed and half of the steps. README.md says that the largest publication holds up other editors' writes for about five seconds. On this site, `MOVE /news/ /n/` is reviewed in 0.3 s, with all 100,000 links rewritten.
- Seen: `REVIEW` took 144 s to say `OK not ready: 5,000 problems and 0 questions`. `PUBLISH` took 139 s to say `ERR blocked`, and another editor's `RESUME` waited two minutes for it. With 1,000 moves they took 31 s and 34 s, and another editor's `PUT` waited 33 s. No answer was wrong, and nothing was lost.

### For the owner to decide

Each was tried, and none breaks a written rule.

1. **Another problem hides `stale`, and following its advice moves the wrong page.** With `/a` Admissions, `/z` Zoology and `FORMER /old GONE`, stage `MOVE /a /old`. Elsewhere publish `MOVE /a /m` with `MOVE /z /a TAKEOVER`. The first review's only problem says `MOVE with TAKEOVER to take it`. Doing so publishes Zoology at `/old`, and the editor never sees `stale`. NOTES.md gives this order. Should `stale` come first?
2. **A rewrite respells the part of a link that didn't have to change.** When `/d/p` moves to `/e/p`, its link `C%2B%2B%3Bv2.pdf` becomes `../d/C++;v2.pdf`. Likewise `%27` becomes `'`, `%26` becomes `&`, and `thumb/https://o.org/x.png` loses a slash. NOTES.md calls these the same address, but some web servers don't, and a bare `'` or `&` can break the HTML that it's pasted into.
3. **Some working links aren't counted, so their page is retired with no question.** `RETIRE /a` is ready despite links to `/a;jsessionid=1` and `https://universität.example/a`. `--host` refuses that name, and giving its `xn--` form doesn't match the link. It refuses a name with an underscore too.
4. **A space in `PUT`'s address silently records another page.** `PUT /docs/annual report.pdf Annual report` and `PUT /docs/annual budget.pdf Budget` both get `OK saved /docs/annual`, and leave one page, whose address is never forgotten. Only NOTES.md mentions `%20`, and only for hrefs.
5. **A wildcard misses a page that's added later.** Stage `MOVE /astro/* /physics/*`, and then `PUT /astro/b B`. It's published with `/astro/b` left behind, and no line says so.
6. **Whether staging warns of a contest depends on the alphabet.** After `MOVE /z /n`, `MOVE /a /n` gets no `problem` line. The review does have one.
7. **A flat folder of over 10,000 pages can't be staged by a wildcard.** It gets `ERR full`, and no wildcard names part of it. The extra pages have to go first, one command each.
8. **A large import stops partway if its client sends everything before it reads.** Of 30,000 pages with their links (22 MB), 4,520 were saved, and the connection was closed a minute later. The client's send succeeded, and only its read failed. 10,000 pages were fine. Should README.md say to read while sending?

### Tried, with nothing found

- 4,030 random sessions, with about 41,000 publications, 15,000 transfers and 2,000 kills. This model worked out each step from the command, and knew pages by title. It checked wildcards, `UNDO`, successors, rule 7 and `TREE`, and stayed clear of the first review's bugs.
- 55,000 generated hrefs on a moving page, with escaped dots, repeated slashes, colons, queries and fragments, against a separate resolver. Unicode spaces in addresses, and invisible marks in titles.
- Eight editors mixing good writes with ones that are refused at the 10,001st step, reading their writes on other connections, and then a kill. An `INDEX` that's one address over the limit.
- A disk that refuses writes during `PUBLISH` and then recovers, SIGTERM during a long one, a half-closed connection, and the sign-in and unfinished-line timeouts in real time.
- A million links between addresses of nearly 1,000 bytes, and a restart. `SHOW` of the page that they all lead to took 24 s and 6.6 GB, and other editors could still read.
