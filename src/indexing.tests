import ./console { console_after, indexed_site, TestConsole }

test "INDEX gives each folder's page its aliases, and so does PUT from then on" {
  var console = indexed_site("PUT /index.html Home\nPUT /astro/ Stars")
  expect console.send("FIND /astro") == "alias /astro /astro/\nOK found"
  expect console.send("SHOW /astro/") == """
    page /astro/ Stars
    alias /astro /astro/
    alias /astro/index.html /astro/
    OK found
    """
  expect console.send("SHOW /index.html") == "page /index.html Home\nalias / /index.html\nOK found"
  expect console.send("SHOW /x") == "page /x X\nOK found"
  expect console.send("TREE /physics/") == "page /physics/ Physics\nOK 1 page"
  expect console.send("REDIRECTS") == "OK 0 former addresses"
}

test "the index name is given once" {
  var console = indexed_site()
  expect console.send("INDEX %69ndex.html") == "OK saved index.html"
  expect console.rejection("INDEX default.htm") == "taken"
  expect console.rejection("INDEX a/b") == "bad_address"
  expect console.send("FIND /astro/default.htm") == "OK /astro/default.htm was never used"
}

test "a former folder address brings in the other two, at INDEX or afterwards" {
  formers = "FORMER /a/ /x\nFORMER /b/index.html GONE\nFORMER /c /x\nFORMER /x/ /x"
  var console =
    console_after("PUT /x X\n" + each("{formers}\nINDEX index.html", "INDEX index.html\n{formers}"))
  expect console.send("REDIRECTS") == """
    redirect /a /x
    redirect /a/ /x
    redirect /a/index.html /x
    gone /b
    gone /b/
    gone /b/index.html
    redirect /c /x
    redirect /x/ /x
    redirect /x/index.html /x
    OK 9 former addresses
    """
}

test "where a folder's two former addresses disagree, /f follows /f/" {
  var console =
    console_after("PUT /x X\nFORMER /f/index.html GONE\nFORMER /f/ /x\nINDEX index.html")
  expect console.send("REDIRECTS")
    == "redirect /f /x\nredirect /f/ /x\ngone /f/index.html\nOK 3 former addresses"
}

// ## Clashes

// The lines before ERR clash.
fn TestConsole.clashes(edit self) -> Text {
  (lines, last) = @send("INDEX index.html").cut_last('\n')
  expect last is some(line) and line.starts_with("ERR clash ")
  lines
}

test "INDEX lists each would-be alias that's another page, redirects to another or is gone" {
  var console = console_after("""
    PUT /c/ C
    PUT /b/index.html B
    PUT /a/ A
    PUT /a Not A
    PUT /fine/ Fine
    FORMER /b/ /a/
    FORMER /b GONE
    FORMER /c /c/
    FORMER /c/index.html /a
    """)
  expect console.clashes() == """
    clash /a/ /a
    clash /b/index.html /b
    clash /b/index.html /b/
    clash /c/ /c/index.html
    """
  expect console.send("FIND /fine") == "OK /fine was never used"
  expect console.send("FIND /c") == "redirect /c /c/\nOK found"
}

test "two pages in one folder clash with each other, until one is merged" {
  var console = console_after("""
    PUT /astro/ Astronomy
    PUT /astro/staff Staff
    PUT /physics/ Physics
    PUT /x X
    PUT /astro/index.html Copy
    FORMER /old/ /x
    """)
  expect console.clashes() == "clash /astro/ /astro/index.html\nclash /astro/index.html /astro/"
  expect console.send("FIND /old") == "OK /old was never used"

  _ = console.publish("MERGE /astro/index.html /astro/")
  expect console.send("INDEX index.html") == "OK saved index.html"
  expect console.send("FIND /astro/index.html") == "alias /astro/index.html /astro/\nOK found"
  expect console.send("REDIRECTS") == """
    redirect /old /x
    redirect /old/ /x
    redirect /old/index.html /x
    OK 3 former addresses
    """
}

test "two folders' pages can't share an alias" {
  var console = console_after("PUT /f/ F\nPUT /f/index.html/ Odd")
  expect console.clashes() == "clash /f/ /f/index.html\nclash /f/index.html/ /f/index.html"
  expect console.send("INDEX home.html") == "OK saved home.html"
}

test "if the alias that they'd share redirects to one of them, only the other has a clash" {
  (owner, other) = each(("/f/", "/f/index.html/"), ("/f/index.html/", "/f/"))
  var console = console_after("PUT /f/ F\nPUT /f/index.html/ Odd\nFORMER /f/index.html {owner}")
  expect console.clashes() == "clash {other} /f/index.html"
}

test "a page can win a former address that clashes, by moving there and back" {
  var console = console_after("PUT /f/ F\nPUT /x X\nFORMER /f {each("GONE", "/x")}")
  expect console.clashes() == "clash /f/ /f"
  _ = console.publish("MOVE /f/ /f TAKEOVER")
  _ = console.publish("MOVE /f /f/")
  console.run("INDEX index.html")
  expect console.send("REDIRECTS") == "OK 0 former addresses"
}
