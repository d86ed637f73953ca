import ./console { publish_line, TestConsole, two_change_sets }

// Leaves the console in change set 2.
fn TestConsole.both_reviews(edit self) -> List<Text> {
  [1, 2].map(number => {
    @run("RESUME {number}")
    @send("REVIEW")
  })
}

test "doubtful steps can be handed over, so that the rest can be published" {
  var console = two_change_sets("", "RETIRE /astro/news/*\nMOVE /astro/staff /physics/staff")
  expect console.send("TRANSFER /astro/news/* 1") == """
    retire /astro/news/a
    retire /astro/news/b
    OK transferred 2 steps to change set 1
    """
  line = console.approve()
  expect console.send("REVIEW") == """
    move /astro/staff /physics/staff
    rewrite /physics/ /astro/staff /physics/staff
    redirect /astro/staff /physics/staff
    OK ready; send {line}
    """

  console.run("{line}\nRESUME 1")
  review = console.send("REVIEW")
  expect review.starts_with("retire /astro/news/a\nretire /astro/news/b\n")
  expect review.ends_with("\nOK not ready: 0 problems and 1 question")
}

test "a transferred move keeps its TAKEOVER, and the emptied change set stays open" {
  var console = two_change_sets("MOVE /physics/ /science/", "")
  expect console.send("MOVE /astro/ /physics/ TAKEOVER").contains("\nproblem /astro/ occupied ")
  expect console.send("TRANSFER /* 1")
    == "move /astro/ /physics/\nOK transferred 1 step to change set 1"
  expect console.send("REVIEW") == "OK nothing is staged"
  expect console.send("CHANGES") == "open 1 ann 2 Later\nopen 2 ann 0 Now\nOK 2 change sets"

  review = console.both_reviews()[0]
  expect review.contains("\ntakeover /physics/ ") and review.contains("\nOK ready; ")
}

test "a transferred step keeps its successor or GONE" {
  var console = two_change_sets(
    "",
    "RETIRE /astro/news/a GONE\nMERGE /astro/news/b /x\nRETIRE /astro/staff /physics/\nMOVE /x /y",
  )
  expect console.send("TRANSFER /astro/* 1") == """
    retire /astro/news/a GONE
    merge /astro/news/b /x
    retire /astro/staff /physics/
    OK transferred 3 steps to change set 1
    """
  reviews = console.both_reviews()
  expect reviews[0].contains("\nOK ready; ")
  expect reviews[1].starts_with("move /x /y\nredirect /x /y\nOK ready; ")
}

test "a problem in the other change set is listed, and doesn't stop a transfer" {
  var console = two_change_sets("MOVE /astro/staff /n", "MOVE /x /n")
  expect console.send("TRANSFER /x 1") == """
    move /x /n
    problem /x contested /astro/staff is moving to /n too
    OK transferred 1 step to change set 1
    """
}

test "nothing is transferred if the other change set has a step for one of the pages" {
  (theirs, listed) = each(
    ("MOVE /x /y", "move /x /y"),
    ("RETIRE /x", "retire /x"),
    ("MOVE /x /y\nRETIRE /astro/\nMERGE /astro/staff /x", "merge /astro/staff /x\nmove /x /y"),
  )
  var console = two_change_sets(theirs, "MOVE /astro/staff /physics/staff\nRETIRE /x")
  reviews = console.both_reviews()
  expect console.send("TRANSFER /* 1").starts_with("{listed}\nERR clash ")
  expect console.both_reviews() == reviews
}

test "a refused transfer gets the first reason that applies" {
  var console = two_change_sets("", "MOVE /x /y")
  for (line, rejection) in [
    ("TRANSFER /x 2", "same"),
    ("TRANSFER /physics/ 2", "same"),
    ("TRANSFER /x 9", "not_open"),
    ("TRANSFER /physics/ 9", "not_open"),
    ("TRANSFER /physics/ 1", "no_match"),
    ("TRANSFER /astro/* 1", "no_match"),
    ("TRANSFER /x", "usage"),
  ] {
    expect console.rejection(line) == rejection
  }

  console.run("INDEX index.html")
  expect console.rejection("TRANSFER /astro 1") == "no_page"

  console.run(each("DISCARD", console.approve()))
  for line in ["TRANSFER /x 1", "TRANSFER /x 2"] { expect console.rejection(line) == "not_open" }

  console.run("RESUME 1\nRETIRE /astro/")
  expect console.rejection("TRANSFER /astro/ 2") == "not_open"

  console.session.selected = none
  for line in ["TRANSFER /x 1", "TRANSFER /x 9"] {
    expect console.rejection(line) == "no_change_set"
  }
}

test "a transfer may fill the other change set, but not overfill it" {
  var console = two_change_sets("", "MOVE /x /y")
  for page in 0..10_000 {
    console.state.directory.put_page(Address("/big/{page}"), "Page")
  }

  console.run("RESUME 1\nRETIRE /big/*\nRESUME 2")
  expect console.rejection("TRANSFER /x 1") == "full"
  expect console.send("CHANGES") == "open 1 ann 10000 Later\nopen 2 ann 1 Now\nOK 2 change sets"

  console.run("RETIRE /big/0 GONE")
  expect console.send("TRANSFER /* 1").starts_with("retire /big/0\nERR clash ")

  console.run("RESUME 1\nUNDO /big/0\nRESUME 2")
  expect console.rejection("TRANSFER /* 1") == "full"
  console.run("TRANSFER /x 1")
  expect console.send("CHANGES") == "open 1 ann 10000 Later\nopen 2 ann 1 Now\nOK 2 change sets"
}

test "a transfer doesn't let TAKEOVER cover an address that was free when it was sent" {
  var console = two_change_sets("", "MOVE /x /n TAKEOVER\nFORMER /n /astro/")
  expect console.send("TRANSFER /x 1").contains("\nproblem /x takeover /n ")
}

test "a step whose page has left can be transferred, even if its address has become an alias" {
  var console = two_change_sets("", "INDEX index.html\nRETIRE /x")
  console.publish_elsewhere("MOVE /x " + each("/y", "/x/"))
  expect console.send("TRANSFER /x 1").starts_with("retire /x\nproblem /x not_live ")
}

test "a transfer outdates the codes of both change sets" {
  var console = two_change_sets("MOVE /astro/ /n", "MOVE /x /y\nRETIRE /astro/news/b")
  lines = console.both_reviews().map(review => publish_line(review))
  console.run("TRANSFER /x 1")
  expect console.rejection(lines[1]) == "changed"
  console.run("RESUME 1")
  expect console.rejection(lines[0]) == "changed"
}
