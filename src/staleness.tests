import ./console { console_after, indexed_site, TestConsole, two_change_sets, with_staged }

const a_is_stale = "problem /a stale another change set has altered /a; stage this again or UNDO it"
const b_is_stale = "problem /b stale another change set has altered /b; stage this again or UNDO it"

// Change set 1 has these steps, and since then another has moved Admissions from /a to /m, and
// Zoology from /z to /a.
fn after_zoology_takes_a(steps: Str) -> TestConsole {
  var console = console_after("""
    PUT /a Admissions
    PUT /b Apply
    PUT /z Zoology
    PUT /p Home
    LINKS /p /b
    FORMER /old GONE
    OPEN One
    {steps}
    """)
  console.publish_elsewhere("MOVE /a /m\nMOVE /z /a TAKEOVER")
  console
}

// ## Addresses that change hands

test "a step is held back if another change set gave one of its addresses to a different page" {
  var console = console_after("PUT /a A\nPUT /b B\nPUT /c C\nPUT /d D")
  step = each("RETIRE /a GONE", "MERGE /c /a", "MOVE /c /a TAKEOVER\nMOVE /a /e")
  console.run("OPEN Slow\n{step}\nMOVE /d /unrelated")
  line = console.approve()

  console.publish_elsewhere("MOVE /a /b TAKEOVER\nMOVE /b /a TAKEOVER")
  expect console.rejection(line) == "blocked"
  expect console.send("REVIEW").contains(" stale another change set has altered /a;")

  console.run(step)
  expect console.approve().starts_with("PUBLISH ")
}

test "a step for a page that another change set has moved has to be undone" {
  var console = console_after("PUT /a A\nPUT /b B\nPUT /c C\nOPEN Slow\nRETIRE /a\nMERGE /b /c")
  console.publish_elsewhere("MOVE /a /x\nMOVE /c /y")
  problems = console.send("REVIEW")
  expect problems.contains("problem /a not_live ")
    and problems.contains("problem /b no_successor /c ")
  console.run("UNDO /a\nMERGE /b /y")
  expect console.approve().starts_with("PUBLISH ")
}

test "a move is stale once an alias that it claims has changed hands" {
  var console = indexed_site("FORMER /n GONE\nOPEN Slow\nMOVE /x /n/ TAKEOVER")
  console.publish_elsewhere("MOVE /astro/staff /n TAKEOVER")
  console.publish_elsewhere("MOVE /n /m")
  expect console.send("REVIEW").contains("\nproblem /x stale another change set has altered /n;")
}

test "a move is stale once its destination has been another page's alias" {
  var console = indexed_site("OPEN Slow\nMOVE /x /astro TAKEOVER")
  console.publish_elsewhere("MOVE /astro/ /n/")
  expect console.send("REVIEW")
    .contains("\nproblem /x stale another change set has altered /astro;")
}

test "a step whose page's address has become an alias can still be undone" {
  var console = indexed_site("OPEN Slow\nRETIRE /x")
  console.publish_elsewhere("MOVE /x /x/")
  expect console.send("REVIEW").starts_with("retire /x\nproblem /x not_live ")
  expect console.send("UNDO /x") == "OK removed 1 step"
}

// ## Pages that take in others

test "a retirement is held back once its page has taken in another, until it's staged again" {
  var console = with_staged("RETIRE /b GONE")
  line = console.approve()
  console.publish_elsewhere(each("MERGE /c /b", "RETIRE /c /b"))
  expect console.send("REVIEW").ends_with("\n{b_is_stale}\nOK not ready: 1 problem and 0 questions")
  expect console.rejection(line) == "blocked"
  expect console.send("FIND /c") == "redirect /c /b\nOK found"

  console.run("RETIRE /b GONE")
  expect console.send("REVIEW").starts_with("retire /b GONE\ngone /b\ngone /c\nOK ready")

  console.publish_elsewhere("MERGE /d /b")
  expect console.send("REVIEW").contains(b_is_stale)
}

test "such a retirement names its own page, even if its successor has changed too, and can be undone" {
  var console = with_staged("RETIRE /b /d")
  console.publish_elsewhere("MERGE /c /b\n" + each("", "MOVE /d /e TAKEOVER\nMOVE /e /d TAKEOVER"))
  expect console.send("REVIEW").ends_with("\n{b_is_stale}\nOK not ready: 1 problem and 0 questions")
  console.run("UNDO /b")
  expect console.send("REVIEW") == "OK nothing is staged"
}

test "a retirement with no answer goes stale too, and is asked about what its page took in" {
  var console = with_staged("RETIRE /b")
  expect console.approve().starts_with("PUBLISH ")
  console.publish_elsewhere("MERGE /c /b")
  expect console.send("REVIEW").contains("\n{b_is_stale}\nask /b ")
  expect console.send("REVIEW").ends_with("\nOK not ready: 1 problem and 1 question")
}

test "a page that has taken in another can still move, merge or be a successor" {
  (steps, redirects) = each(
    ("MOVE /b /n\nRETIRE /d /b", "redirect /b /n\nredirect /c /n\nredirect /d /n"),
    ("MERGE /b /e", "redirect /b /e\nredirect /c /e"),
    ("MERGE /d /b", "redirect /c /b\nredirect /d /b"),
  )
  var console = with_staged(steps)
  console.publish_elsewhere("MERGE /c /b")
  line = console.approve()
  expect console.send(line).ends_with("\n{redirects}\nOK published change set 1")
}

test "a retirement that's staged after its page took in another is good, even in an older change set" {
  var console = with_staged("RETIRE /e GONE")
  console.publish_elsewhere("MERGE /c /b")
  console.run("RETIRE /b GONE")
  expect console.approve().starts_with("PUBLISH ")
}

// ## What a review says

test "a stale step is called stale before its other problem, in a review and in a transfer" {
  var console = after_zoology_takes_a("MOVE /a /old")
  both = """
    {a_is_stale}
    problem /a takeover /old is or was another page's address; MOVE with TAKEOVER to take it
    """
  expect console.send("REVIEW").ends_with("\n{both}\nOK not ready: 2 problems and 0 questions")

  console.run("OPEN Three\nRESUME 1")
  expect console.send("TRANSFER /a 3")
    == "move /a /old\n{both}\nOK transferred 1 step to change set 3"
}

test "a stale line names its own page first, and a page that has left gets only not_live" {
  var console = after_zoology_takes_a("MERGE /a /z\nMOVE /z /y")
  expect console.send("REVIEW").ends_with("""
    {a_is_stale}
    problem /a no_successor /z is no longer a page
    problem /z not_live it's no longer a page; UNDO this step
    OK not ready: 3 problems and 0 questions
    """)
}

test "a stale line names the successor or the destination, if only that was altered" {
  var console = after_zoology_takes_a("MERGE /b /z\nMOVE /p /m")
  expect console.reviewed("problem") == """
    problem /b stale another change set has altered /z; stage this again or UNDO it
    problem /b no_successor /z is no longer a page
    problem /p stale another change set has altered /m; stage this again or UNDO it
    problem /p occupied /m is a page that stays; MERGE into it, or move or retire it
    """
}

// ## Wildcards

// Change set 1 retires /old/a and /old/b, and since then /old/b has taken in Admissions.
fn with_stale_retirement() -> TestConsole {
  var console = console_after("""
    PUT /old/a A
    PUT /old/b B
    PUT /adm Admissions
    PUT /p Home
    LINKS /p /adm /old/a
    OPEN One
    RETIRE /old/*
    """)
  console.publish_elsewhere("MERGE /adm /old/b")
  console
}

test "a wildcard skips a stale retirement, which has to be staged by name" {
  var console = with_stale_retirement()
  expect console.send("RETIRE /old/*") == "retire /old/a\nOK staged 1 step"
  answer = each("GONE", "/p")
  expect console.send("RETIRE /old/* {answer}") == "retire /old/a {answer}\nOK staged 1 step"
  expect console.rejection("RETIRE /old/* /p") == "no_match"
  review = console.send("REVIEW")
  expect review.contains("\nproblem /old/b stale ")
  expect review.ends_with("\nOK not ready: 1 problem and 1 question")

  console.run("RETIRE /old/b /p")
  expect console.send("REVIEW").contains("\nredirect /adm /p\nOK ready; ")
}

test "a wildcard still undoes or transfers a stale retirement" {
  var console = with_stale_retirement()
  console.run("OPEN Three\nRESUME 1\n" + each("UNDO /old/*", "TRANSFER /old/* 3"))
  expect console.send("REVIEW") == "OK nothing is staged"
}

// ## Naming a successor by its new address

test "the destination of a stale move names no successor" {
  var console = after_zoology_takes_a("MOVE /a /n")
  expect console.send("MERGE /b /n").starts_with("move /a /n\nERR ambiguous ")

  console.run("UNDO /a\nMOVE /m /n")
  expect console.send("MERGE /b /n") == "merge /b /m\nOK staged 1 step"
  line = console.approve()
  published = console.send(line).lines()
  expect published.has("rewrite /p /b /n") and published.has("redirect /b /n")
}

test "nor does the destination of a move whose page has left, but a present address does" {
  var console = after_zoology_takes_a("MOVE /z /n\nMOVE /a /p")
  expect console.send("MERGE /b /n").starts_with("move /z /n\nERR ambiguous ")
  expect console.send("MERGE /b /p") == "merge /b /p\nOK staged 1 step"
}

// ## Transfers

test "a stale step is still stale after a transfer, until it's staged again" {
  (step, published) = each(
    ("RETIRE /x GONE", "MERGE /astro/ /x"),
    ("MOVE /x /y", "MOVE /x /astro/ TAKEOVER\nMOVE /astro/ /x TAKEOVER"),
  )
  var console = two_change_sets("", step)
  console.publish_elsewhere(published)
  console.run("OPEN Newer\nRESUME 2")
  expect console.send("TRANSFER /x 4").contains("\nproblem /x stale ")
  console.run("RESUME 4")
  expect console.send("REVIEW").ends_with("\nOK not ready: 1 problem and 0 questions")

  console.run(step)
  expect console.approve().starts_with("PUBLISH ")
}

test "a step that's up to date doesn't go stale in an older change set" {
  var console = two_change_sets("RETIRE /astro/", "MERGE /astro/news/b /x")
  console.run("{console.approve()}\nOPEN Newer\nRETIRE /x GONE")
  expect console.send("TRANSFER /x 1") == "retire /x GONE\nOK transferred 1 step to change set 1"
}
