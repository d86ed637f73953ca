import ./console { console_after }

test "a refusal lists what's in the way, and then says what to do" {
  var console = console_after("PUT /a A\nPUT /f/ Folder\nPUT /f File")
  expect console.send("INDEX index.html") == """
    clash /f/ /f
    ERR clash those pages can't have those aliases; move or merge pages first
    """

  console.run("OPEN One\nMOVE /a /n\nOPEN Two\nMOVE /a /n")
  expect console.send("TRANSFER /a 1") == """
    move /a /n
    ERR clash the other change set already has those steps; UNDO them there, or yours here
    """

  console.run("MOVE /f /n")
  expect console.send("MERGE /f/ /n") == """
    move /a /n
    move /f /n
    ERR ambiguous the move there is stale or contested; use the page's present address
    """
}

test "refusals that share a word each have their own explanation" {
  var console = console_after("PUT /a A\nINDEX index.html\nOPEN One\nMOVE /a /b")
  for (line, refusal) in [
    ("INDEX a/b", "ERR bad_address an index name is one file name, such as index.html"),
    ("INDEX default.htm", "ERR taken the site has another index name, which can't be changed"),
    ("TRANSFER /a 1", "ERR same that's the change set that you're working in"),
    ("MOVE /a /a", "ERR same a page can't be its own destination or successor"),
  ] {
    expect console.send(line) == refusal
  }
}

test "a title with a direction mark is refused" {
  var console = console_after("PUT /a A\nINDEX index.html\nOPEN One\nMOVE /a /b")
  expect console.send("PUT /he a\u{200f}b")
    == "ERR bad_text a line has to be UTF-8, with no control characters"
}
