// PUT, LINKS, REFERRERS and FORMER.
import ./console { console_after, indexed_site }

test "another spelling of an address is the same page" {
  var console = console_after("PUT /~ann Old\nPUT /%7Eann New")
  expect console.send("TREE") == "page /~ann New\nOK 1 page"
}

test "a space ends an address, unless it's sent as %20" {
  var console = console_after("")
  expect console.send("PUT /docs/annual report.pdf Annual report") == "OK saved /docs/annual"
  expect console.send("PUT /docs/annual%20report.pdf Annual report")
    == "OK saved /docs/annual%20report.pdf"
}

test "an old chain of redirects is recorded as single hops" {
  var console = console_after("""
    PUT /new New
    FORMER /older /new
    FORMER /oldest /older
    FORMER /closed GONE
    FORMER /closed-earlier /closed
    """)
  expect console.send("REDIRECTS") == """
    gone /closed
    gone /closed-earlier
    redirect /older /new
    redirect /oldest /new
    OK 4 former addresses
    """
  expect console.send("FIND /oldest") == "redirect /oldest /new\nOK found"
  expect console.send("FIND /new") == "page /new New\nOK found"
  expect console.send("FIND /other") == "OK /other was never used"
  expect console.send("TREE") == "page /new New\nOK 1 page"
}

test "the inventory never reuses an address, or redirects to nowhere" {
  var console = console_after("PUT /a A\nFORMER /old /a\nFORMER /closed GONE")
  for line in ["PUT /old B", "PUT /closed B", "FORMER /a GONE", "FORMER /%6Fld GONE"] {
    expect console.rejection(line) == "taken"
  }

  expect console.rejection("FORMER /x /nowhere") == "no_page"
  expect console.rejection("FORMER /x /x") == "no_page"
}

test "the inventory never reuses an alias, and only REFERRERS and FORMER take one for its page" {
  var console = indexed_site("FORMER /closed GONE")
  for line in ["PUT /astro T", "PUT /x/ T", "PUT /closed/ T", "FORMER /astro/index.html GONE"] {
    expect console.rejection(line) == "taken"
  }

  expect console.rejection(each("SHOW /astro", "LINKS /astro x")) == "no_page"
  console.run("REFERRERS /astro https://other.org/a\nFORMER /stars /astro")
  expect console.send("FIND /stars") == "redirect /stars /astro/\nOK found"
}

test "FORMER can name its page by an alias, and what it brings in redirects to the page itself" {
  expect indexed_site("FORMER /stars/index.html /astro").state.directory.former_addresses("/astro/")
    == ["/stars", "/stars/", "/stars/index.html"]
}

test "links are checked as they're recorded" {
  var console = console_after("PUT /a A\nFORMER /old /a\nLINKS /a kept")
  for line in ["LINKS /old x", "REFERRERS /b https://news.org/", "SHOW /old"] {
    expect console.rejection(line) == "no_page"
  }

  expect console.rejection("LINKS /a x a\\b") == "bad_link"
  expect console.rejection("REFERRERS /a news.org") == "bad_referrer"
  expect console.send("SHOW /a").contains("link kept ")
}

test "the site may have a million links, and a publication can still rewrite them" {
  set_time_limit(120s)
  var console = console_after("PUT /a A\nPUT /b B\nLINKS /b a")
  hrefs = List.filled_by(999, i => "tel:{i}")
  for page in 0..1_001 { console.state.links.set_links(Address("/p/{page}"), hrefs) }

  expect console.rejection("LINKS /a b") == "full"
  expect console.publish("MOVE /a /c").contains("\nrewrite /b a c\n")
  console.run("LINKS /b\nLINKS /c b")
}

test "the site may have half a million referrers" {
  set_time_limit(120s)
  var console = console_after("PUT /a A")
  urls = List.filled_by(1_000, i => "//x/{i}")
  for page in 0..499 {
    console.state.links.set_referrers(Address("/p/{page}"), urls)
  }

  console.run("REFERRERS /a {urls.join(" ")}")
  expect console.rejection("REFERRERS /a {urls.join(" ")} //x/more") == "full"
}
