import ./console { console_after, indexed_site }

test "TREE lists one level, and counts the pages in each folder" {
  var console = console_after("""
    PUT / Home
    PUT /physics/ Physics
    PUT /physics/staff.html Our   staff
    PUT /physics/labs/optics Optics
    PUT /physics-society Society
    """)
  expect console.send("TREE") == """
    page / Home
    page /physics-society Society
    folder /physics/ 3
    OK 5 pages
    """
  expect console.send("tree /physics/") == """
    page /physics/ Physics
    page /physics/staff.html Our staff
    folder /physics/labs/ 1
    OK 3 pages
    """
  expect console.send("TREE /arts/") == "OK 0 pages"
}

test "another spelling of an address is the same page" {
  var console = console_after("PUT /~ann Old\nPUT /%7Eann New")
  expect console.send("TREE") == "page /~ann New\nOK 1 page"
}

test "a space ends an address, unless it's sent as %20" {
  var console = console_after("")
  expect console.send("PUT /docs/annual report.pdf Annual report") == "OK saved /docs/annual"
  expect console.send("PUT /docs/annual%20report.pdf Annual report")
    == "OK saved /docs/annual%20report.pdf"
}

test "an old chain of redirects is recorded as single hops" {
  var console = console_after("""
    PUT /new New
    FORMER /older /new
    FORMER /oldest /older
    FORMER /closed GONE
    FORMER /closed-earlier /closed
    """)
  expect console.send("REDIRECTS") == """
    gone /closed
    gone /closed-earlier
    redirect /older /new
    redirect /oldest /new
    OK 4 former addresses
    """
  expect console.send("FIND /oldest") == "redirect /oldest /new\nOK found"
  expect console.send("FIND /new") == "page /new New\nOK found"
  expect console.send("FIND /other") == "OK /other was never used"
  expect console.send("TREE") == "page /new New\nOK 1 page"
}

test "the inventory never reuses an address, or redirects to nowhere" {
  var console = console_after("PUT /a A\nFORMER /old /a\nFORMER /closed GONE")
  for line in ["PUT /old B", "PUT /closed B", "FORMER /a GONE", "FORMER /%6Fld GONE"] {
    expect console.rejection(line) == "taken"
  }

  expect console.rejection("FORMER /x /nowhere") == "no_page"
  expect console.rejection("FORMER /x /x") == "no_page"
}

test "SHOW resolves a page's links, and finds all that leads to it" {
  var console = console_after("""
    PUT /a/ A
    PUT /a/b B
    FORMER /old /a/b
    FORMER /closed GONE
    LINKS /a/ b ../old#top https://example.edu/a/b https://other.edu/a/b
    LINKS /a/b ./ /closed /old logo.png mailto:b@example.edu ./
    REFERRERS /old https://news.org/story
    """)
  expect console.send("SHOW /a/b") == """
    page /a/b B
    link ./ reaches /a/
    link /closed gone /closed
    link /old redirects /a/b
    link logo.png unknown /a/logo.png
    link mailto:b@example.edu outside
    from /a/ b
    from /a/ https://example.edu/a/b
    from /a/ ../old#top
    from /a/b /old
    referrer https://news.org/story /old
    former /old
    OK found
    """

  console.run("LINKS /a/\nLINKS /a/b /a/\nREFERRERS /old")
  expect console.send("SHOW /a/b") == "page /a/b B\nlink /a/ reaches /a/\nformer /old\nOK found"
}

test "links are checked as they're recorded" {
  var console = console_after("PUT /a A\nFORMER /old /a\nLINKS /a kept")
  for line in ["LINKS /old x", "REFERRERS /b https://news.org/", "SHOW /old"] {
    expect console.rejection(line) == "no_page"
  }

  expect console.rejection("LINKS /a x a\\b") == "bad_link"
  expect console.rejection("REFERRERS /a news.org") == "bad_referrer"
  expect console.send("SHOW /a").contains("link kept ")
}

test "a link is the site's own even if it, or the server's option, spells out the usual port" {
  (host, href) = each(
    ("example.edu:443", "https://example.edu:443/a"),
    ("example.edu:443", "https://example.edu/a"),
    ("example.edu", "https://example.edu:/a"),
  )
  var console = console_after("PUT /a A\nPUT /b B\nLINKS /b {href}")
  console.session.hosts = [Host(host)]
  expect console.send("SHOW /a") == "page /a A\nfrom /b {href}\nOK found"
}

test "the site may have a million links, and a publication can still rewrite them" {
  set_time_limit(120s)
  var console = console_after("PUT /a A\nPUT /b B\nLINKS /b a")
  hrefs = List.filled_by(999, i => "tel:{i}")
  for page in 0..1_001 { console.state.links.set_links(Address("/p/{page}"), hrefs) }

  expect console.rejection("LINKS /a b") == "full"
  expect console.publish("MOVE /a /c").contains("\nrewrite /b a c\n")
  console.run("LINKS /b\nLINKS /c b")
}

test "the site may have half a million referrers" {
  set_time_limit(120s)
  var console = console_after("PUT /a A")
  urls = List.filled_by(1_000, i => "//x/{i}")
  for page in 0..499 {
    console.state.links.set_referrers(Address("/p/{page}"), urls)
  }

  console.run("REFERRERS /a {urls.join(" ")}")
  expect console.rejection("REFERRERS /a {urls.join(" ")} //x/more") == "full"
}

test "INDEX gives each folder's page its aliases, and so does PUT from then on" {
  var console = indexed_site("PUT /index.html Home\nPUT /astro/ Stars")
  expect console.send("FIND /astro") == "alias /astro /astro/\nOK found"
  expect console.send("SHOW /astro/") == """
    page /astro/ Stars
    alias /astro /astro/
    alias /astro/index.html /astro/
    OK found
    """
  expect console.send("SHOW /index.html") == "page /index.html Home\nalias / /index.html\nOK found"
  expect console.send("SHOW /x") == "page /x X\nOK found"
  expect console.send("TREE /physics/") == "page /physics/ Physics\nOK 1 page"
  expect console.send("REDIRECTS") == "OK 0 former addresses"
}

test "the index name is given once" {
  var console = indexed_site()
  expect console.send("INDEX %69ndex.html") == "OK saved index.html"
  expect console.rejection("INDEX default.htm") == "taken"
  expect console.rejection("INDEX a/b") == "bad_address"
  expect console.send("FIND /astro/default.htm") == "OK /astro/default.htm was never used"
}

test "the inventory never reuses an alias, and only REFERRERS and FORMER take one for its page" {
  var console = indexed_site("FORMER /closed GONE")
  for line in ["PUT /astro T", "PUT /x/ T", "PUT /closed/ T", "FORMER /astro/index.html GONE"] {
    expect console.rejection(line) == "taken"
  }

  expect console.rejection(each("SHOW /astro", "LINKS /astro x")) == "no_page"
  console.run("REFERRERS /astro https://other.org/a\nFORMER /stars /astro")
  expect console.send("FIND /stars") == "redirect /stars /astro/\nOK found"
}

test "a former folder address brings in the other two, at INDEX or afterwards" {
  formers = "FORMER /a/ /x\nFORMER /b/index.html GONE\nFORMER /c /x\nFORMER /x/ /x"
  var console =
    console_after("PUT /x X\n" + each("{formers}\nINDEX index.html", "INDEX index.html\n{formers}"))
  expect console.send("REDIRECTS") == """
    redirect /a /x
    redirect /a/ /x
    redirect /a/index.html /x
    gone /b
    gone /b/
    gone /b/index.html
    redirect /c /x
    redirect /x/ /x
    redirect /x/index.html /x
    OK 9 former addresses
    """
}

test "where a folder's two former addresses disagree, /f follows /f/" {
  var console =
    console_after("PUT /x X\nFORMER /f/index.html GONE\nFORMER /f/ /x\nINDEX index.html")
  expect console.send("REDIRECTS")
    == "redirect /f /x\nredirect /f/ /x\ngone /f/index.html\nOK 3 former addresses"
}

test "FORMER can name its page by an alias, and what it brings in redirects to the page itself" {
  expect indexed_site("FORMER /stars/index.html /astro").state.directory.former_addresses("/astro/")
    == ["/stars", "/stars/", "/stars/index.html"]
}

test "a link or a referrer to an alias is one to its page" {
  var console = indexed_site("""
    LINKS /astro/ index.html ../physics
    LINKS /x astro
    REFERRERS /astro https://other.org/a
    """)
  expect console.send("SHOW /astro/") == """
    page /astro/ Astronomy
    alias /astro /astro/
    alias /astro/index.html /astro/
    link ../physics reaches /physics/
    link index.html reaches /astro/
    from /x astro
    from /astro/ index.html
    referrer https://other.org/a /astro
    OK found
    """
}
