import ./console { console_after, indexed_site }

test "TREE lists one level, and counts the pages in each folder" {
  var console = console_after("""
    PUT / Home
    PUT /physics/ Physics
    PUT /physics/staff.html Our   staff
    PUT /physics/labs/optics Optics
    PUT /physics-society Society
    """)
  expect console.send("TREE") == """
    page / Home
    page /physics-society Society
    folder /physics/ 3
    OK 5 pages
    """
  expect console.send("tree /physics/") == """
    page /physics/ Physics
    page /physics/staff.html Our staff
    folder /physics/labs/ 1
    OK 3 pages
    """
  expect console.send("TREE /arts/") == "OK 0 pages"
}

test "SHOW resolves a page's links, and finds all that leads to it" {
  var console = console_after("""
    PUT /a/ A
    PUT /a/b B
    FORMER /old /a/b
    FORMER /closed GONE
    LINKS /a/ b ../old#top https://example.edu/a/b https://other.edu/a/b
    LINKS /a/b ./ /closed /old logo.png mailto:b@example.edu ./
    REFERRERS /old https://news.org/story
    """)
  expect console.send("SHOW /a/b") == """
    page /a/b B
    link ./ reaches /a/
    link /closed gone /closed
    link /old redirects /a/b
    link logo.png unknown /a/logo.png
    link mailto:b@example.edu outside
    from /a/ b
    from /a/ https://example.edu/a/b
    from /a/ ../old#top
    from /a/b /old
    referrer https://news.org/story /old
    former /old
    OK found
    """

  console.run("LINKS /a/\nLINKS /a/b /a/\nREFERRERS /old")
  expect console.send("SHOW /a/b") == "page /a/b B\nlink /a/ reaches /a/\nformer /old\nOK found"
}

test "a link is the site's own even if it, or the server's option, spells out the usual port" {
  (host, href) = each(
    ("example.edu:443", "https://example.edu:443/a"),
    ("example.edu:443", "https://example.edu/a"),
    ("example.edu", "https://example.edu:/a"),
  )
  var console = console_after("PUT /a A\nPUT /b B\nLINKS /b {href}")
  console.session.hosts = [Host(host)]
  expect console.send("SHOW /a") == "page /a A\nfrom /b {href}\nOK found"
}

test "a link or a referrer to an alias is one to its page" {
  var console = indexed_site("""
    LINKS /astro/ index.html ../physics
    LINKS /x astro
    REFERRERS /astro https://other.org/a
    """)
  expect console.send("SHOW /astro/") == """
    page /astro/ Astronomy
    alias /astro /astro/
    alias /astro/index.html /astro/
    link ../physics reaches /physics/
    link index.html reaches /astro/
    from /x astro
    from /astro/ index.html
    referrer https://other.org/a /astro
    OK found
    """
}
