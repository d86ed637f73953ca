import ./console { console_after, indexed_site, TestConsole }

fn with_change_set() -> TestConsole {
  console_after("""
    PUT /astro/ Astronomy
    PUT /astro/staff Staff
    PUT /astro/labs/radio Radio
    PUT /astrology Not ours
    PUT /physics/ Physics
    OPEN The merger
    """)
}

test "a wildcard stages a folder's pages, apart from those already decided" {
  var console = with_change_set()
  expect console.send("MERGE /astro/ /physics/") == "merge /astro/ /physics/\nOK staged 1 step"
  expect console.send("MOVE /astro/* /physics/sky/*") == """
    move /astro/labs/radio /physics/sky/labs/radio
    move /astro/staff /physics/sky/staff
    OK staged 2 steps
    """
  expect console.rejection("RETIRE /astro/*") == "no_match"
  expect console.send("UNDO /astro/labs/*") == "OK removed 1 step"
  expect console.send("CHANGES") == "open 1 ann 2 The merger\nOK 1 change set"
  expect console.send("FIND /astro/staff") == "page /astro/staff Staff\nOK found"
}

test "a wildcard answers the retirements that are undecided, and spares their successor" {
  var console = with_change_set()
  console.run("RETIRE /astro/staff GONE\nRETIRE /astro/labs/*")
  expect console.send("RETIRE /astro/* /astro/")
    == "retire /astro/labs/radio /astro/\nOK staged 1 step"
}

test "a successor can be named by the address that it's moving to" {
  var console = with_change_set()
  console.run("MOVE /physics/ /science/")
  expect console.send("MERGE /astro/ /science/") == "merge /astro/ /physics/\nOK staged 1 step"
  expect console.rejection("RETIRE /physics/ /science/") == "same"
}

test "a step that can never make sense is rejected" {
  var console = with_change_set()
  for (line, rejection) in [
    ("MOVE /nowhere /a", "no_page"),
    ("MERGE /astro/ /nowhere", "no_page"),
    ("MOVE /astro/ /astro/.", "same"),
    ("MOVE /astro/* /astro/*", "same"),
    ("MERGE /astro/ /astro/", "same"),
    ("MOVE /arts/* /a/*", "no_match"),
    ("UNDO /astro/", "no_match"),
    ("MOVE /astro/* /{"x".repeat(990)}/*", "bad_address"),
  ] {
    expect console.rejection(line) == rejection
  }

  expect console.send("CHANGES").starts_with("open 1 ann 0 ")
}

test "staging needs an open change set, and a number is never used twice" {
  var console = console_after("PUT /a A")
  expect console.rejection("RETIRE /a") == "no_change_set"
  console.run("OPEN First\nRETIRE /a\nOPEN Second\nDISCARD")
  for line in ["RETIRE /a", "UNDO /a", "DISCARD", "RESUME 2"] {
    expect console.rejection(line) == "not_open"
  }

  expect console.send("OPEN Third") == "OK working in change set 3"
  console.run("RESUME 1\nUNDO /a")
}

test "a hundred change sets may be open" {
  var console = console_after("OPEN Another\n".repeat(100))
  expect console.rejection("OPEN Another") == "full"
  console.run("DISCARD\nOPEN Another")
}

test "a change set may have ten thousand steps" {
  var console = console_after("PUT /other Other\nOPEN Large")
  for page in 0..10_000 {
    console.state.directory.put_page(Address("/a/{page}"), "Page")
  }

  console.run("MOVE /a/* /b/*\nRETIRE /a/0")
  expect console.rejection("RETIRE /other") == "full"
}

test "a step can't name a page by an alias, even one that it's about to have or to lose" {
  var console =
    indexed_site("OPEN Tidying\nMOVE /physics/ /n/\nMOVE /astro/staff /physics TAKEOVER")
  for line in [
    "MOVE /astro /y", "MERGE /astro /x", "MERGE /x /astro", "RETIRE /astro", "RETIRE /x /astro",
    "UNDO /physics", "MERGE /x /n", "MERGE /x /physics",
  ] {
    expect console.rejection(line) == "no_page"
  }

  expect console.send("MERGE /x /n/") == "merge /x /physics/\nOK staged 1 step"
}
