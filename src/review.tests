import ./console { console_after, indexed_site }

test "a move rewrites the links to a page and the relative links on it, and no others" {
  var console = console_after("""
    PUT /arts/ Arts
    PUT /astro/ Astronomy
    PUT /astro/staff Staff
    FORMER /people /astro/staff
    LINKS /arts/ ../astro/staff#ann /people https://example.edu/astro/ https://other.edu/astro/ ./
    LINKS /astro/ staff ../arts/ /arts/ logo.png #top mailto:a@example.edu
    OPEN Merger
    MOVE /astro/* /physics/sky/*
    """)
  expect console.send("REVIEW").cut_last('\n').0 == """
    move /astro/ /physics/sky/
    move /astro/staff /physics/sky/staff
    rewrite /arts/ ../astro/staff#ann ../physics/sky/staff#ann
    rewrite /arts/ /people /physics/sky/staff
    rewrite /arts/ https://example.edu/astro/ https://example.edu/physics/sky/
    rewrite /astro/ ../arts/ ../../arts/
    rewrite /astro/ logo.png ../../astro/logo.png
    redirect /astro/ /physics/sky/
    redirect /astro/staff /physics/sky/staff
    redirect /people /physics/sky/staff
    """
}

test "review shows what a retirement would break, and asks until it's told" {
  var console = console_after("""
    PUT /a A
    PUT /b B
    PUT /old Old
    FORMER /older /old
    LINKS /a old#x /older
    REFERRERS /older https://news.org/story
    OPEN Tidying
    RETIRE /old
    """)
  expect console.send("REVIEW") == """
    retire /old
    unlink /a /older
    unlink /a old#x
    break https://news.org/story /older
    gone /old
    gone /older
    ask /old has 2 links, 1 referrer, 1 former address; send RETIRE /old with a successor or GONE
    OK not ready: 0 problems and 1 question
    """

  console.run("RETIRE /old GONE")
  expect console.reviewed("OK").starts_with("OK ready")
  expect console.reviewed("unlink") == "unlink /a /older\nunlink /a old#x"

  console.run("RETIRE /old /b")
  expect console.reviewed("rewrite") == "rewrite /a /older /b\nrewrite /a old#x b#x"
  expect console.reviewed("break") == ""
}

test "any one way of reaching a retired page raises the question" {
  var console = console_after("PUT /a A\nPUT /b B\nPUT /old Old\nOPEN Tidying\nRETIRE /old")
  expect console.reviewed("OK").starts_with("OK ready")
  console.run(
    each(
      "LINKS /a old",
      "LINKS /a old\nMERGE /a /b",
      "REFERRERS /old http://x.org",
      "FORMER /x /old",
    )
  )
  expect console.reviewed("ask").starts_with("ask /old ")
}

test "links among pages that all retire raise no question" {
  var console =
    console_after("PUT /x/a A\nPUT /x/b B\nLINKS /x/a b #top\nOPEN Tidying\nRETIRE /x/*")
  expect console.reviewed("OK").starts_with("OK ready")
  expect console.reviewed("unlink") == ""
}

test "a takeover is a problem until it's agreed, and then the review shows who loses by it" {
  var console = console_after("""
    PUT /a A
    PUT /b B
    FORMER /old /b
    LINKS /b /old
    REFERRERS /old https://news.org/story
    OPEN Renaming
    """)
  expect console.send("MOVE /a /old").contains("\nproblem /a takeover /old ")
  expect console.reviewed("OK") == "OK not ready: 1 problem and 0 questions"

  console.run("MOVE /a /old TAKEOVER")
  expect console.send("REVIEW").starts_with("""
    move /a /old
    takeover /old was redirect /old /b
    rewrite /b /old /b
    break https://news.org/story /old
    redirect /a /old
    OK ready
    """)
}

test "other sites' links to a gone address are listed before its takeover is agreed, among the breaks" {
  var console = console_after("""
    PUT /a A
    PUT /d D
    PUT /z Z
    FORMER /old GONE
    FORMER /untouched GONE
    REFERRERS /a https://x.org/
    REFERRERS /old https://y.org/ https://x.org/
    REFERRERS /untouched https://x.org/
    REFERRERS /z https://x.org/
    OPEN Renaming
    RETIRE /z GONE
    RETIRE /a GONE
    MOVE /d /old
    """)
  expect console.send("REVIEW").contains("""
    retire /z GONE
    break https://x.org/ /a
    divert https://x.org/ /old
    divert https://y.org/ /old
    break https://x.org/ /z
    gone /a
    """)
  expect console.reviewed("problem").starts_with("problem /d takeover /old ")
}

test "another site's link that reaches a page until the takeover gets only a break line" {
  var console = console_after("""
    PUT /c C
    PUT /d D
    FORMER /old /c
    REFERRERS /old https://other.org/apply
    OPEN Renaming
    MOVE /d /old TAKEOVER
    """)
  console.run(each("", "RETIRE /c GONE"))
  expect console.reviewed("break") == "break https://other.org/apply /old"
  expect console.reviewed("divert") == ""
}

test "a step for a page that's already gone diverts nothing" {
  var console = console_after("PUT /b B\nREFERRERS /b https://x.org/\nOPEN Slow\nRETIRE /b GONE")
  console.publish_elsewhere("RETIRE /b GONE")
  expect console.reviewed("problem").starts_with("problem /b not_live ")
  expect console.reviewed("break") == "break https://x.org/ /b"
  expect console.reviewed("divert") == ""
}

test "agreeing to take a free address doesn't cover a page that gets it later" {
  var console = console_after("PUT /a A\nOPEN Renaming\nMOVE /a /x TAKEOVER\nFORMER /x GONE")
  expect console.reviewed("problem").starts_with("problem /a takeover /x ")
}

test "a dead link never starts to reach a page unannounced" {
  var console = console_after("""
    PUT /a A
    PUT /b B
    PUT /d/c C
    FORMER /closed GONE
    LINKS /d/c /closed /planned ../planned
    OPEN Renaming
    MOVE /a /closed TAKEOVER
    MOVE /b /planned
    MOVE /d/c /c/d/e
    """)
  expect console.reviewed("unlink") == "unlink /d/c /closed"
  expect console.reviewed("catch") == "catch /d/c ../planned /planned\ncatch /d/c /planned /planned"
}

test "a change set that's too large to publish is refused at review" {
  folder = "/{"x".repeat(980)}/"
  var console = console_after("OPEN Huge")
  for page in 0..12 {
    console.run(
      "PUT /d/{page} Page\nLINKS /d/{page} {List.filled_by(10_000, i => "#{i}").join(" ")}"
    )
  }

  console.run("MOVE /d/* {folder}*")
  expect console.rejection("REVIEW") == "too_large"
  expect console.rejection("PUBLISH 0") == "too_large"
}

test "the links that retire with their pages count toward that size" {
  folder = "/{"x".repeat(980)}/"
  var console = console_after("OPEN Huge")
  hrefs = List.filled_by(6_000, i => "tel:{i}").join(" ")
  for page in 0..12 {
    console.run("PUT {folder}{page} Page\nLINKS {folder}{page} {hrefs}")
  }

  console.run("RETIRE {folder}*")
  expect console.send("REVIEW").lines().last() is some(last) and last.starts_with("ERR too_large ")

  console.run("UNDO {folder}0\nUNDO {folder}1")
  expect console.approve().starts_with("PUBLISH ")
}

test "redirects and other sites' links count toward that size too" {
  state = console_after("PUT /a A\nREFERRERS /a https://news.org/\nOPEN Tidying\nRETIRE /a").state
  plan = state.plan(ChangeId(1))
  var used_up = Budget()
  used_up.spend(budget.max_bytes - 200)  // This leaves room for one item, but none of its text.
  if each(true, false) {
    expect redirect_lines(state.directory, plan, edit used_up) fails :too_large
  } else {
    expect referrer_lines(state, plan, edit used_up) fails :too_large
  }
}

test "diverted links count toward that size as broken ones do" {
  var console = console_after("PUT /a A\nFORMER /old GONE\nOPEN Renaming\nMOVE /a /old TAKEOVER")
  without_link = console.counted_size()
  console.run("REFERRERS /old https://news.org/")
  expect console.counted_size() - without_link
    == budget.bytes_per_item + "https://news.org/".size + "/old".size
}

test "a percent sign that begins no escape doesn't hide a link, or spoil one that's rewritten" {
  var console = console_after("""
    PUT /100%-zürich Zürich
    PUT /shop/a A
    LINKS /shop/a /100%-z%C3%BCrich 50%-off%20sale.pdf
    OPEN Tidying
    RETIRE /100%-zürich
    MOVE /shop/a /a
    """)
  expect console.reviewed("ask").starts_with("ask /100%25-z%C3%BCrich has 1 link,")
  expect console.reviewed("rewrite")
    == "rewrite /shop/a 50%-off%20sale.pdf shop/50%25-off%20sale.pdf"
}

test "a rewrite respells a link's whole path" {
  var console = console_after("""
    PUT /d/p P
    LINKS /d/p C%2B%2B.pdf O%27Neil.pdf a//b.png
    OPEN Renaming
    MOVE /d/p /e/p
    """)
  expect console.reviewed("rewrite") == """
    rewrite /d/p C%2B%2B.pdf ../d/C++.pdf
    rewrite /d/p O%27Neil.pdf ../d/O'Neil.pdf
    rewrite /d/p a//b.png ../d/a/b.png
    """
}

test "a link with a path parameter isn't a link to its page" {
  var console = console_after("PUT /a A\nPUT /p P\nLINKS /p /a;jsessionid=1")
  expect console.send("SHOW /p")
    == "page /p P\nlink /a;jsessionid=1 unknown /a;jsessionid=1\nOK found"

  console.run("OPEN Tidying\nRETIRE /a")
  line = console.approve()
  expect console.send("REVIEW") == "retire /a\ngone /a\nOK ready; send {line}"
}

test "the first page to claim an address isn't called contested, even if it was staged last" {
  var console = console_after("PUT /a A\nPUT /z Z\nOPEN Renaming\nMOVE /z /n")
  expect console.send("MOVE /a /n") == "move /a /n\nOK staged 1 step"
  expect console.reviewed("problem") == "problem /z contested /a is moving to /n too"
}

test "a move's problem names its destination if that's at fault, or else the first alias that is" {
  (steps, problem) = each(
    ("MOVE /x /physics/index.html TAKEOVER", "problem /x occupied /physics/index.html is "),
    ("MOVE /astro/ /x/ TAKEOVER", "problem /astro/ occupied /x is "),
    (
      "MOVE /astro/ /n/\nMOVE /x /n",
      "problem /x contested /n is claimed by the move of /astro/ too",
    ),
    (
      "MOVE /astro/ /n\nMOVE /x /n/",
      "problem /x contested /n is claimed by the move of /astro/ too",
    ),
    ("MOVE /astro/ /n/\nMOVE /x /n/", "problem /x contested /astro/ is moving to /n/ too"),
    ("FORMER /n GONE\nMOVE /x /n/", "problem /x takeover /n is "),
    ("FORMER /n/ GONE\nMOVE /x /n/index.html", "problem /x takeover /n/index.html is "),
    ("FORMER /x/ GONE\nMOVE /astro/ /x/", "problem /astro/ takeover /x/ is "),
    ("RETIRE /physics/\nMOVE /x /physics", "problem /x takeover /physics is "),
  )
  var console = indexed_site("OPEN Renaming\n{steps}")
  expect console.reviewed("problem").lines() is [line] and line.starts_with(problem)
}

test "one TAKEOVER covers all that a move claims, and the review shows who loses each" {
  var console = indexed_site("""
    REFERRERS /physics https://other.org/a
    REFERRERS /physics/index.html https://other.org/b
    OPEN Renaming
    MOVE /physics/ /n
    MOVE /x /physics/ TAKEOVER
    """)
  expect console.send("REVIEW").starts_with("""
    move /physics/ /n
    move /x /physics/
    takeover /physics/ was page /physics/ Physics
    takeover /physics was alias /physics /physics/
    takeover /physics/index.html was alias /physics/index.html /physics/
    break https://other.org/a /physics
    break https://other.org/b /physics/index.html
    redirect /x /physics/
    OK ready
    """)

  // They lose nothing if their page is merged into the one that takes its place.
  console.run("MERGE /physics/ /x")
  expect console.reviewed("break") == ""
}

test "a page's own address gets no takeover line, even if its move takes another's" {
  var console = indexed_site("FORMER /x/ GONE\nOPEN Renaming\nMOVE /x /x/ TAKEOVER")
  expect console.reviewed("takeover")
    == "takeover /x/ was gone /x/\ntakeover /x/index.html was gone /x/index.html"
}

test "a destination that has become the page's own keeps its takeover line, but only before INDEX" {
  var console = console_after("PUT /a A\nPUT /b B\nOPEN One\nMOVE /a /b TAKEOVER")
  console.publish_elsewhere("MOVE /a /c\nMOVE /b /a TAKEOVER")
  rest = """
    redirect /a /b
    problem /a stale another change set has altered /a; stage this again or UNDO it
    OK not ready: 1 problem and 0 questions
    """
  expect console.send("REVIEW") == "move /a /b\ntakeover /b was redirect /b /a\n{rest}"

  console.run("INDEX index.html")
  expect console.send("REVIEW") == "move /a /b\n{rest}"
}

test "a TAKEOVER that was needed covers what its move's other addresses become later" {
  var console = console_after("""
    PUT /x X
    PUT /adm Admissions
    INDEX index.html
    FORMER /n GONE
    OPEN Renaming
    MOVE /x /n/ TAKEOVER
    FORMER /n/ /adm
    """)
  line = console.approve()
  expect console.send("REVIEW") == """
    move /x /n/
    takeover /n/ was redirect /n/ /adm
    takeover /n was gone /n
    takeover /n/index.html was redirect /n/index.html /adm
    redirect /x /n/
    OK ready; send {line}
    """
}

test "aliases alone raise no question, but links and referrers to them do" {
  var console = indexed_site("OPEN Tidying\nRETIRE /astro/")
  expect console.reviewed("OK").starts_with("OK ready")
  expect console.reviewed("gone") == "gone /astro\ngone /astro/\ngone /astro/index.html"

  console.run("LINKS /physics/ /astro\nREFERRERS /astro/index.html https://other.org/a")
  expect console.reviewed("ask")
    .starts_with("ask /astro/ has 1 link, 1 referrer, 0 former addresses;")

  console.run("RETIRE /astro/ GONE")
  expect console.reviewed("OK").starts_with("OK ready")
  expect console.reviewed("unlink") == "unlink /physics/ /astro"
  expect console.reviewed("break") == "break https://other.org/a /astro/index.html"
}

test "a dead link never starts to reach a page at an alias unannounced" {
  var console = indexed_site("""
    FORMER /n GONE
    LINKS /physics/ /n /n/index.html
    OPEN Renaming
    MOVE /x /n/ TAKEOVER
    """)
  expect console.reviewed("unlink") == "unlink /physics/ /n"
  expect console.reviewed("catch") == "catch /physics/ /n/index.html /n/index.html"
}

test "a link to an alias that's taken over follows its page, or stays for its successor" {
  var console = indexed_site("LINKS /astro/ /physics\nOPEN Renaming\nMOVE /x /physics/ TAKEOVER")
  console.run("MOVE /physics/ /n/index.html")
  expect console.reviewed("rewrite") == "rewrite /astro/ /physics /n/index.html"
  console.run("MERGE /physics/ /x")
  expect console.reviewed("rewrite") == "" and console.reviewed("OK").starts_with("OK ready")
}
