import ./console { console_after, indexed_site, TestConsole }
import ./change_sets { ChangeId }

fn linked_site() -> TestConsole {
  console_after("""
    PUT / Home
    PUT /x/a A
    PUT /y/b B
    LINKS / x/a /y/b
    LINKS /x/a ../y/b#top logo.png
    LINKS /y/b ../
    """)
}

test "publishing prints the edits and the whole table, with earlier reorganizations flattened" {
  var console = linked_site()
  _ = console.publish("MOVE /x/a /x/first")
  expect console.publish("MOVE /x/first /x/second") == """
    move /x/first /x/second
    rewrite / x/first x/second
    redirect /x/a /x/second
    redirect /x/first /x/second
    OK published change set 2
    """
  expect console.send("REPORT 1") == "move /x/a /x/first\nrewrite / x/a x/first\nOK change set 1"
  expect console.send("CHANGES").starts_with("published 1 ann 1970-01-01T00:00:00")
  expect console.rejection("REPORT 3") == "not_published"
  expect console.rejection("REVIEW") == "not_open"
}

test "a merge carries a page's links along, and a retirement drops them" {
  var console = linked_site()
  _ = console.publish("MERGE /x/a /y/b")
  expect console.send("SHOW /y/b") == """
    page /y/b B
    link ../ reaches /
    link ../x/logo.png unknown /x/logo.png
    link ../y/b#top reaches /y/b
    from / /y/b
    from / y/b
    from /y/b ../y/b#top
    former /x/a
    OK found
    """

  _ = console.publish("RETIRE /y/b GONE")
  expect console.send("SHOW /") == "page / Home\nOK found"
  expect console.send("REDIRECTS") == "gone /x/a\ngone /y/b\nOK 2 former addresses"
}

test "pages that swap addresses keep their own links" {
  var console = console_after("PUT /a A\nPUT /b B\nLINKS /a b /a\nLINKS /b a")
  _ = console.publish("MOVE /a /b TAKEOVER\nMOVE /b /a TAKEOVER")
  expect console.send("SHOW /b")
    .starts_with("page /b A\nlink /b reaches /b\nlink a reaches /a\nfrom ")
  expect console.send("SHOW /a").starts_with("page /a B\nlink b reaches /b\nfrom ")
}

test "a change set that's empty, or has a problem or a question, can't be published with any code" {
  var console = linked_site()
  console.run("OPEN Trouble\n" + each("", "MOVE /x/a /y/b", "RETIRE /x/a"))
  code = Review(console.state, ChangeId(1), []).code()
  expect console.rejection("PUBLISH {code}") == "blocked"
}

test "a code lasts only until its review would read differently" {
  var console = linked_site()
  console.run("OPEN Renaming\nMOVE /x/a /x/c")
  line = console.approve()
  console.run("PUT /unrelated Unrelated")
  expect console.approve() == line

  console.run(
    each("LINKS /unrelated /x/a", "MOVE /x/a /x/d", "FORMER /old /x/a", "OPEN Twin\nMOVE /x/a /x/c")
  )
  expect console.rejection(line) == "changed"
}

test "a step is held back if another change set gave one of its addresses to a different page" {
  var console = console_after("PUT /a A\nPUT /b B\nPUT /c C\nPUT /d D")
  step = each("RETIRE /a GONE", "MERGE /c /a", "MOVE /c /a TAKEOVER\nMOVE /a /e")
  console.run("OPEN Slow\n{step}\nMOVE /d /unrelated")
  line = console.approve()

  console.publish_elsewhere("MOVE /a /b TAKEOVER\nMOVE /b /a TAKEOVER")
  expect console.rejection(line) == "blocked"
  expect console.send("REVIEW").contains(" stale another change set has altered /a;")

  console.run(step)
  expect console.approve().starts_with("PUBLISH ")
}

test "a step for a page that another change set has moved has to be undone" {
  var console = console_after("PUT /a A\nPUT /b B\nPUT /c C\nOPEN Slow\nRETIRE /a\nMERGE /b /c")
  console.publish_elsewhere("MOVE /a /x\nMOVE /c /y")
  problems = console.send("REVIEW")
  expect problems.contains("problem /a not_live ")
    and problems.contains("problem /b no_successor /c ")
  console.run("UNDO /a\nMERGE /b /y")
  expect console.approve().starts_with("PUBLISH ")
}

// Runs a script in change set 1, on a site of four pages.
fn with_staged(script: Str) -> TestConsole {
  console_after("PUT /b B\nPUT /c C\nPUT /d D\nPUT /e E\nOPEN Slow\n{script}")
}

const b_is_stale = "problem /b stale another change set has altered /b; stage this again or UNDO it"

test "a retirement is held back once its page has taken in another, until it's staged again" {
  var console = with_staged("RETIRE /b GONE")
  line = console.approve()
  console.publish_elsewhere(each("MERGE /c /b", "RETIRE /c /b"))
  expect console.send("REVIEW").ends_with("\n{b_is_stale}\nOK not ready: 1 problem and 0 questions")
  expect console.rejection(line) == "blocked"
  expect console.send("FIND /c") == "redirect /c /b\nOK found"

  console.run("RETIRE /b GONE")
  expect console.send("REVIEW").starts_with("retire /b GONE\ngone /b\ngone /c\nOK ready")

  console.publish_elsewhere("MERGE /d /b")
  expect console.send("REVIEW").contains(b_is_stale)
}

test "such a retirement names its own page, even if its successor has changed too, and can be undone" {
  var console = with_staged("RETIRE /b /d")
  console.publish_elsewhere("MERGE /c /b\n" + each("", "MOVE /d /e TAKEOVER\nMOVE /e /d TAKEOVER"))
  expect console.send("REVIEW").ends_with("\n{b_is_stale}\nOK not ready: 1 problem and 0 questions")
  console.run("UNDO /b")
  expect console.send("REVIEW") == "OK nothing is staged"
}

test "a retirement with no answer goes stale too, and is asked about what its page took in" {
  var console = with_staged("RETIRE /b")
  expect console.approve().starts_with("PUBLISH ")
  console.publish_elsewhere("MERGE /c /b")
  expect console.send("REVIEW").contains("\n{b_is_stale}\nask /b ")
  expect console.send("REVIEW").ends_with("\nOK not ready: 1 problem and 1 question")
}

test "a page that has taken in another can still move, merge or be a successor" {
  (steps, redirects) = each(
    ("MOVE /b /n\nRETIRE /d /b", "redirect /b /n\nredirect /c /n\nredirect /d /n"),
    ("MERGE /b /e", "redirect /b /e\nredirect /c /e"),
    ("MERGE /d /b", "redirect /c /b\nredirect /d /b"),
  )
  var console = with_staged(steps)
  console.publish_elsewhere("MERGE /c /b")
  line = console.approve()
  expect console.send(line).ends_with("\n{redirects}\nOK published change set 1")
}

test "a retirement that's staged after its page took in another is good, even in an older change set" {
  var console = with_staged("RETIRE /e GONE")
  console.publish_elsewhere("MERGE /c /b")
  console.run("RETIRE /b GONE")
  expect console.approve().starts_with("PUBLISH ")
}

test "a report that's saved in parts is printed again whole and in order" {
  var console = console_after("PUT /a A\nPUT /b B")
  link_count = each(98, 99, 100, 1_150)
  console.run("LINKS /b {List.filled_by(link_count, i => "a#{i}").join(" ")}")
  edits = console.publish("MOVE /a /c").cut_text("\nredirect ").0
  _ = console.publish("MOVE /b /d")
  expect edits.lines().size == 1 + link_count
  expect console.send("REPORT 1") == "{edits}\nOK change set 1"
}

test "a code doesn't cover a takeover whose loser has changed, or another site's new link" {
  var console =
    console_after("PUT /a A\nPUT /b B\nPUT /c C\nFORMER /old /b\nOPEN Slow\nMOVE /a /old TAKEOVER")
  line = console.approve()
  if each(true, false) {
    console.publish_elsewhere("MERGE /b /c")
  } else {
    console.run("REFERRERS /old https://news.org/story")
  }

  expect console.rejection(line) == "changed"
}

test "a takeover of a gone address lists other sites' links to it, in the review and afterwards" {
  var console =
    with_staged("FORMER /old GONE\nREFERRERS /old https://other.org/apply\nMOVE /d /old TAKEOVER")
  effects = "move /d /old\ntakeover /old was gone /old\ndivert https://other.org/apply /old"
  line = console.approve()
  expect console.send("REVIEW") == "{effects}\nredirect /d /old\nOK ready; send {line}"
  expect console.send(line) == "{effects}\nredirect /d /old\nOK published change set 1"
  expect console.send("REPORT 1") == "{effects}\nOK change set 1"
}

test "a code doesn't cover a diverted link that's recorded after the review" {
  var console = with_staged("FORMER /old GONE\nMOVE /d /old TAKEOVER")
  line = console.approve()
  console.run("REFERRERS /old https://other.org/apply")
  expect console.rejection(line) == "changed"
}

test "a page's aliases become former addresses with it, except those that a move claims" {
  (step, table_lines) = each(
    (
      "MOVE /astro/ /n/",
      "redirect /astro /n/\nredirect /astro/ /n/\nredirect /astro/index.html /n/\n",
    ),
    (
      "MERGE /astro/ /x",
      "redirect /astro /x\nredirect /astro/ /x\nredirect /astro/index.html /x\n",
    ),
    ("RETIRE /astro/", "gone /astro\ngone /astro/\ngone /astro/index.html\n"),
    ("MOVE /astro/ /astro", "redirect /astro/ /astro\nredirect /astro/index.html /astro\n"),
    ("MOVE /astro/ /astro/index.html", ""),
  )
  var console = indexed_site("OPEN Tidying\n{step}")
  line = console.approve()
  expect console.send("REVIEW") == "{step.lower_ascii()}\n{table_lines}OK ready; send {line}"
  expect console.send(line) == "{step.lower_ascii()}\n{table_lines}OK published change set 1"
}

test "a takeover of a gone address as an alias is listed, and takes it out of the table" {
  var console = indexed_site("FORMER /n GONE\nREFERRERS /n https://other.org/a")
  expect console.publish("MOVE /x /n/ TAKEOVER") == """
    move /x /n/
    takeover /n was gone /n
    divert https://other.org/a /n
    redirect /x /n/
    OK published change set 1
    """
  expect console.send("FIND /n") == "alias /n /n/\nOK found"
}

test "a move is stale once an alias that it claims has changed hands" {
  var console = indexed_site("FORMER /n GONE\nOPEN Slow\nMOVE /x /n/ TAKEOVER")
  console.publish_elsewhere("MOVE /astro/staff /n TAKEOVER")
  console.publish_elsewhere("MOVE /n /m")
  expect console.send("REVIEW").contains("\nproblem /x stale another change set has altered /n;")
}

test "a move is stale once its destination has been another page's alias" {
  var console = indexed_site("OPEN Slow\nMOVE /x /astro TAKEOVER")
  console.publish_elsewhere("MOVE /astro/ /n/")
  expect console.send("REVIEW")
    .contains("\nproblem /x stale another change set has altered /astro;")
}

test "a step whose page's address has become an alias can still be undone" {
  var console = indexed_site("OPEN Slow\nRETIRE /x")
  console.publish_elsewhere("MOVE /x /x/")
  expect console.send("REVIEW").starts_with("retire /x\nproblem /x not_live ")
  expect console.send("UNDO /x") == "OK removed 1 step"
}

test "a change set that was open at INDEX is reviewed under the new rules" {
  var console = with_staged("FORMER /n GONE\nMOVE /b /n/ TAKEOVER")
  line = console.approve()
  console.run("INDEX index.html")
  expect console.rejection(line) == "blocked"
  expect console.send("REVIEW").contains("\nproblem /b takeover /n ")
}

test "a page that moves into a folder of its own name keeps its address as an alias" {
  var console = indexed_site("LINKS /physics/ /x\nOPEN Growing\nMOVE /x /x/")
  line = console.approve()
  expect console.send("REVIEW") == "move /x /x/\nOK ready; send {line}"
  expect console.send(line) == "move /x /x/\nOK published change set 1"
  expect console.send("SHOW /x/") == """
    page /x/ X
    alias /x /x/
    alias /x/index.html /x/
    from /physics/ /x
    OK found
    """
}
