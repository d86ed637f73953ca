import ./console { console_after, indexed_site, TestConsole, with_staged }
import ./change_sets { ChangeId }

fn linked_site() -> TestConsole {
  console_after("""
    PUT / Home
    PUT /x/a A
    PUT /y/b B
    LINKS / x/a /y/b
    LINKS /x/a ../y/b#top logo.png
    LINKS /y/b ../
    """)
}

test "publishing prints the edits and the whole table, with earlier reorganizations flattened" {
  var console = linked_site()
  _ = console.publish("MOVE /x/a /x/first")
  expect console.publish("MOVE /x/first /x/second") == """
    move /x/first /x/second
    rewrite / x/first x/second
    redirect /x/a /x/second
    redirect /x/first /x/second
    OK published change set 2
    """
  expect console.send("REPORT 1") == "move /x/a /x/first\nrewrite / x/a x/first\nOK change set 1"
  expect console.send("CHANGES").starts_with("published 1 ann 1970-01-01T00:00:00")
  expect console.rejection("REPORT 3") == "not_published"
  expect console.rejection("REVIEW") == "not_open"
}

test "a merge carries a page's links along, and a retirement drops them" {
  var console = linked_site()
  _ = console.publish("MERGE /x/a /y/b")
  expect console.send("SHOW /y/b") == """
    page /y/b B
    link ../ reaches /
    link ../x/logo.png unknown /x/logo.png
    link ../y/b#top reaches /y/b
    from / /y/b
    from / y/b
    from /y/b ../y/b#top
    former /x/a
    OK found
    """

  _ = console.publish("RETIRE /y/b GONE")
  expect console.send("SHOW /") == "page / Home\nOK found"
  expect console.send("REDIRECTS") == "gone /x/a\ngone /y/b\nOK 2 former addresses"
}

test "pages that swap addresses keep their own links" {
  var console = console_after("PUT /a A\nPUT /b B\nLINKS /a b /a\nLINKS /b a")
  _ = console.publish("MOVE /a /b TAKEOVER\nMOVE /b /a TAKEOVER")
  expect console.send("SHOW /b")
    .starts_with("page /b A\nlink /b reaches /b\nlink a reaches /a\nfrom ")
  expect console.send("SHOW /a").starts_with("page /a B\nlink b reaches /b\nfrom ")
}

test "a change set that's empty, or has a problem or a question, can't be published with any code" {
  var console = linked_site()
  console.run("OPEN Trouble\n" + each("", "MOVE /x/a /y/b", "RETIRE /x/a"))
  code = Review(console.state, ChangeId(1), []).code()
  expect console.rejection("PUBLISH {code}") == "blocked"
}

test "a code lasts only until its review would read differently" {
  var console = linked_site()
  console.run("OPEN Renaming\nMOVE /x/a /x/c")
  line = console.approve()
  console.run("PUT /unrelated Unrelated")
  expect console.approve() == line

  console.run(
    each("LINKS /unrelated /x/a", "MOVE /x/a /x/d", "FORMER /old /x/a", "OPEN Twin\nMOVE /x/a /x/c")
  )
  expect console.rejection(line) == "changed"
}

test "a report that's saved in parts is printed again whole and in order" {
  var console = console_after("PUT /a A\nPUT /b B")
  link_count = each(98, 99, 100, 1_150)
  console.run("LINKS /b {List.filled_by(link_count, i => "a#{i}").join(" ")}")
  edits = console.publish("MOVE /a /c").cut_text("\nredirect ").0
  _ = console.publish("MOVE /b /d")
  expect edits.lines().size == 1 + link_count
  expect console.send("REPORT 1") == "{edits}\nOK change set 1"
}

test "a code doesn't cover a takeover whose loser has changed, or another site's new link" {
  var console =
    console_after("PUT /a A\nPUT /b B\nPUT /c C\nFORMER /old /b\nOPEN Slow\nMOVE /a /old TAKEOVER")
  line = console.approve()
  if each(true, false) {
    console.publish_elsewhere("MERGE /b /c")
  } else {
    console.run("REFERRERS /old https://news.org/story")
  }

  expect console.rejection(line) == "changed"
}

test "a takeover of a gone address lists other sites' links to it, in the review and afterwards" {
  var console =
    with_staged("FORMER /old GONE\nREFERRERS /old https://other.org/apply\nMOVE /d /old TAKEOVER")
  effects = "move /d /old\ntakeover /old was gone /old\ndivert https://other.org/apply /old"
  line = console.approve()
  expect console.send("REVIEW") == "{effects}\nredirect /d /old\nOK ready; send {line}"
  expect console.send(line) == "{effects}\nredirect /d /old\nOK published change set 1"
  expect console.send("REPORT 1") == "{effects}\nOK change set 1"
}

test "a code doesn't cover a diverted link that's recorded after the review" {
  var console = with_staged("FORMER /old GONE\nMOVE /d /old TAKEOVER")
  line = console.approve()
  console.run("REFERRERS /old https://other.org/apply")
  expect console.rejection(line) == "changed"
}

test "a page's aliases become former addresses with it, except those that a move claims" {
  (step, table_lines) = each(
    (
      "MOVE /astro/ /n/",
      "redirect /astro /n/\nredirect /astro/ /n/\nredirect /astro/index.html /n/\n",
    ),
    (
      "MERGE /astro/ /x",
      "redirect /astro /x\nredirect /astro/ /x\nredirect /astro/index.html /x\n",
    ),
    ("RETIRE /astro/", "gone /astro\ngone /astro/\ngone /astro/index.html\n"),
    ("MOVE /astro/ /astro", "redirect /astro/ /astro\nredirect /astro/index.html /astro\n"),
    ("MOVE /astro/ /astro/index.html", ""),
  )
  var console = indexed_site("OPEN Tidying\n{step}")
  line = console.approve()
  expect console.send("REVIEW") == "{step.lower_ascii()}\n{table_lines}OK ready; send {line}"
  expect console.send(line) == "{step.lower_ascii()}\n{table_lines}OK published change set 1"
}

test "a takeover of a gone address as an alias is listed, and takes it out of the table" {
  var console = indexed_site("FORMER /n GONE\nREFERRERS /n https://other.org/a")
  expect console.publish("MOVE /x /n/ TAKEOVER") == """
    move /x /n/
    takeover /n was gone /n
    divert https://other.org/a /n
    redirect /x /n/
    OK published change set 1
    """
  expect console.send("FIND /n") == "alias /n /n/\nOK found"
}

test "a change set that was open at INDEX is reviewed under the new rules" {
  var console = with_staged("FORMER /n GONE\nMOVE /b /n/ TAKEOVER")
  line = console.approve()
  console.run("INDEX index.html")
  expect console.rejection(line) == "blocked"
  expect console.send("REVIEW").contains("\nproblem /b takeover /n ")
}

test "a page that moves into a folder of its own name keeps its address as an alias" {
  var console = indexed_site("LINKS /physics/ /x\nOPEN Growing\nMOVE /x /x/")
  line = console.approve()
  expect console.send("REVIEW") == "move /x /x/\nOK ready; send {line}"
  expect console.send(line) == "move /x /x/\nOK published change set 1"
  expect console.send("SHOW /x/") == """
    page /x/ X
    alias /x /x/
    alias /x/index.html /x/
    from /physics/ /x
    OK found
    """
}
