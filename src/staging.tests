import ./console { console_after, indexed_site, TestConsole }

fn with_change_set() -> TestConsole {
  console_after("""
    PUT /astro/ Astronomy
    PUT /astro/staff Staff
    PUT /astro/labs/radio Radio
    PUT /astrology Not ours
    PUT /physics/ Physics
    OPEN The merger
    """)
}

test "a wildcard stages a folder's pages, apart from those already decided" {
  var console = with_change_set()
  expect console.send("MERGE /astro/ /physics/") == "merge /astro/ /physics/\nOK staged 1 step"
  expect console.send("MOVE /astro/* /physics/sky/*") == """
    move /astro/labs/radio /physics/sky/labs/radio
    move /astro/staff /physics/sky/staff
    OK staged 2 steps
    """
  expect console.rejection("RETIRE /astro/*") == "no_match"
  expect console.send("UNDO /astro/labs/*") == "OK removed 1 step"
  expect console.send("CHANGES") == "open 1 ann 2 The merger\nOK 1 change set"
  expect console.send("FIND /astro/staff") == "page /astro/staff Staff\nOK found"
}

test "a wildcard answers the retirements that are undecided, and spares their successor" {
  var console = with_change_set()
  console.run("RETIRE /astro/staff GONE\nRETIRE /astro/labs/*")
  expect console.send("RETIRE /astro/* /astro/")
    == "retire /astro/labs/radio /astro/\nOK staged 1 step"
}

test "a wildcard doesn't cover a page that's added later" {
  var console =
    console_after("PUT /astro/a A\nOPEN Merger\nMOVE /astro/* /physics/*\nPUT /astro/b B")
  line = console.approve()
  expect console.send(line)
    == "move /astro/a /physics/a\nredirect /astro/a /physics/a\nOK published change set 1"
  expect console.send("FIND /astro/b") == "page /astro/b B\nOK found"
}

test "a star that follows a dot isn't a wildcard" {
  var console = console_after("PUT /p/.htaccess Rules\nPUT /p/q Q\nPUT /x X")
  console.run("OPEN One\nOPEN Two\nMOVE /x /y")
  for line in [
    "UNDO /p/..*",
    "TRANSFER /p/..* 1",
    "RETIRE /p/.* GONE",
    "RETIRE /p/%2E%2E* GONE",
    "MOVE /p/.* /r/*",
    "MOVE /p/* /r/..*",
  ] {
    expect console.rejection(line) == "bad_folder"
  }

  expect console.send("REVIEW").starts_with("move /x /y\nredirect /x /y\nOK ready; ")
  expect console.send("RETIRE /p/./* GONE")
    == "retire /p/.htaccess GONE\nretire /p/q GONE\nOK staged 2 steps"
  expect console.send("TREE /p/.") == console.send("TREE /p/")
}

test "a successor can be named by the address that it's moving to" {
  var console = with_change_set()
  console.run("MOVE /physics/ /science/")
  expect console.send("MERGE /astro/ /science/") == "merge /astro/ /physics/\nOK staged 1 step"
  expect console.rejection("RETIRE /physics/ /science/") == "same"
}

test "a step that can never make sense is rejected" {
  var console = with_change_set()
  for (line, rejection) in [
    ("MOVE /nowhere /a", "no_page"),
    ("MERGE /astro/ /nowhere", "no_page"),
    ("MOVE /astro/ /astro/.", "same"),
    ("MOVE /astro/* /astro/*", "same"),
    ("MERGE /astro/ /astro/", "same"),
    ("MOVE /arts/* /a/*", "no_match"),
    ("UNDO /astro/", "no_match"),
    ("MOVE /astro/* /{"x".repeat(990)}/*", "bad_address"),
  ] {
    expect console.rejection(line) == rejection
  }

  expect console.send("CHANGES").starts_with("open 1 ann 0 ")
}

test "staging needs an open change set, and a number is never used twice" {
  var console = console_after("PUT /a A")
  expect console.rejection("RETIRE /a") == "no_change_set"
  console.run("OPEN First\nRETIRE /a\nOPEN Second\nDISCARD")
  for line in ["RETIRE /a", "UNDO /a", "DISCARD", "RESUME 2"] {
    expect console.rejection(line) == "not_open"
  }

  expect console.send("OPEN Third") == "OK working in change set 3"
  console.run("RESUME 1\nUNDO /a")
}

test "a hundred change sets may be open" {
  var console = console_after("OPEN Another\n".repeat(100))
  expect console.rejection("OPEN Another") == "full"
  console.run("DISCARD\nOPEN Another")
}

test "a change set may have ten thousand steps" {
  var console = console_after("PUT /other Other\nOPEN Large")
  for page in 0..10_000 {
    console.state.directory.put_page(Address("/a/{page}"), "Page")
  }

  console.run("MOVE /a/* /b/*\nRETIRE /a/0")
  expect console.rejection("RETIRE /other") == "full"
}

test "a step can't name a page by an alias, even one that it's about to have or to lose" {
  var console =
    indexed_site("OPEN Tidying\nMOVE /physics/ /n/\nMOVE /astro/staff /physics TAKEOVER")
  for line in [
    "MOVE /astro /y", "MERGE /astro /x", "MERGE /x /astro", "RETIRE /astro", "RETIRE /x /astro",
    "UNDO /physics", "MERGE /x /n", "MERGE /x /physics",
  ] {
    expect console.rejection(line) == "no_page"
  }

  expect console.send("MERGE /x /n/") == "merge /x /physics/\nOK staged 1 step"
}

// ## Naming a successor by its new address

test "the destination of two moves names no successor, and that's the first reason given" {
  var console = console_after("PUT /a A\nPUT /b B\nPUT /c C\nPUT /d/x X")
  console.run("OPEN One\nMOVE /c /n\nMOVE /a /n")
  for line in [
    "RETIRE /b /n",
    "RETIRE /d/* /n",
    "MERGE /a /n",
    "MERGE /nowhere /n",
    "RETIRE /nowhere/* /n",
  ] {
    response = console.send(line)
    expect response.starts_with("move /a /n\nmove /c /n\nERR ambiguous ")
    expect response.ends_with(" present address")
  }

  expect console.send("CHANGES") == "open 1 ann 2 One\nOK 1 change set"

  console.run("RETIRE /d/x /c\nUNDO /a")
  expect console.send("RETIRE /b /n") == "retire /b /c\nOK staged 1 step"
  console.run("MOVE /a /n")
  expect console.send("REVIEW").lines().has("retire /b /c")
}

test "a destination that another move claims as an alias names no successor" {
  var console = console_after("PUT /a A\nPUT /b B\nPUT /c C\nINDEX index.html")
  console.run("OPEN One\nMOVE /a /n/\nMOVE /c /n/index.html")
  expect console.send("MERGE /b /n/")
    .starts_with("move /a /n/\nmove /c /n/index.html\nERR ambiguous ")
  expect console.rejection("MERGE /b /n") == "no_page"

  // A move to /n contests an alias of /n/, but doesn't claim /n/ itself.
  console.run(each("UNDO /c", "MOVE /c /n"))
  expect console.send("MERGE /b /n/") == "merge /b /a\nOK staged 1 step"
}
