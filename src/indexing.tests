import ./console { console_after, TestConsole }

// The lines before ERR clash.
fn TestConsole.clashes(edit self) -> Text {
  (lines, last) = @send("INDEX index.html").cut_last('\n')
  expect last is some(line) and line.starts_with("ERR clash ")
  lines
}

test "INDEX lists each would-be alias that's another page, redirects to another or is gone" {
  var console = console_after("""
    PUT /c/ C
    PUT /b/index.html B
    PUT /a/ A
    PUT /a Not A
    PUT /fine/ Fine
    FORMER /b/ /a/
    FORMER /b GONE
    FORMER /c /c/
    FORMER /c/index.html /a
    """)
  expect console.clashes() == """
    clash /a/ /a
    clash /b/index.html /b
    clash /b/index.html /b/
    clash /c/ /c/index.html
    """
  expect console.send("FIND /fine") == "OK /fine was never used"
  expect console.send("FIND /c") == "redirect /c /c/\nOK found"
}

test "two pages in one folder clash with each other, until one is merged" {
  var console = console_after("""
    PUT /astro/ Astronomy
    PUT /astro/staff Staff
    PUT /physics/ Physics
    PUT /x X
    PUT /astro/index.html Copy
    FORMER /old/ /x
    """)
  expect console.clashes() == "clash /astro/ /astro/index.html\nclash /astro/index.html /astro/"
  expect console.send("FIND /old") == "OK /old was never used"

  _ = console.publish("MERGE /astro/index.html /astro/")
  expect console.send("INDEX index.html") == "OK saved index.html"
  expect console.send("FIND /astro/index.html") == "alias /astro/index.html /astro/\nOK found"
  expect console.send("REDIRECTS") == """
    redirect /old /x
    redirect /old/ /x
    redirect /old/index.html /x
    OK 3 former addresses
    """
}

test "two folders' pages can't share an alias" {
  var console = console_after("PUT /f/ F\nPUT /f/index.html/ Odd")
  expect console.clashes() == "clash /f/ /f/index.html\nclash /f/index.html/ /f/index.html"
  expect console.send("INDEX home.html") == "OK saved home.html"
}

test "if the alias that they'd share redirects to one of them, only the other has a clash" {
  (owner, other) = each(("/f/", "/f/index.html/"), ("/f/index.html/", "/f/"))
  var console = console_after("PUT /f/ F\nPUT /f/index.html/ Odd\nFORMER /f/index.html {owner}")
  expect console.clashes() == "clash {other} /f/index.html"
}

test "a page can win a former address that clashes, by moving there and back" {
  var console = console_after("PUT /f/ F\nPUT /x X\nFORMER /f {each("GONE", "/x")}")
  expect console.clashes() == "clash /f/ /f"
  _ = console.publish("MOVE /f/ /f TAKEOVER")
  _ = console.publish("MOVE /f /f/")
  console.run("INDEX index.html")
  expect console.send("REDIRECTS") == "OK 0 former addresses"
}
