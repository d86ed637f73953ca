// These tests run the real main on a simulated network, disk and clock.
import tasks
import server/scenarios {
  checkpoint, power_loss, send_sigterm, set_disk_fault, start, wait, write_bytes,
}
import ./console { lines_of, publish_line }

with scenarios

// Starts the server, with Ann signed in on the connection "ann".
fn with_server(scenario: fn()) {
  editors = "EDITORS=ann:ann-0123456789abcdef,bob:bob-0123456789abcdef"
  scenarios.run(
    main,
    settings: ["--listen", "127.0.0.1:8090", "--data", "data", "--host", "example.edu", editors],
    () => {
      sign_in("ann")
      scenario()
    },
  )
}

// Opens a connection, which has the editor's name.
fn sign_in(editor: Str) {
  reply = send(editor, "LOGIN {editor}-0123456789abcdef")
  expect reply.ends_with("\nOK hello {editor}; HELP lists the commands")
}

// Sends a line on the named connection, which stays open. Returns the reply, which is empty if
// there wasn't one.
fn send(connection: Str, line: Str) -> Text {
  write_bytes(connection, "{line}\n", 10s).bytes().utf8_lossy().trim_end()
}

const readme: Str = embed "../README.md"

test "the session in README.md runs as shown" {
  shown = readme.cut_text("\n    OK hello ann; HELP lists the commands").1 else panic("no session")
  exchanges = shown.cut_text("\n\n").0.replace("\n    ", "\n").split_text("\n> ").list()
  expect exchanges.size > 10
  with_server(() => {
    for exchange in exchanges[1..] {
      (line, reply) = exchange.cut('\n')
      expect reply is some(expected) and send("ann", line) == expected
    }
  })
}

test "a confirmed page survives a power failure" {
  with_server(() => {
    expect send("ann", "PUT /a A") == "OK saved /a"
    power_loss()
    start([])
    sign_in("bob")
    expect send("bob", "TREE") == "page /a A\nOK 1 page"
  })
}

test "INDEX saves nothing while there's a clash, and is for good once it's confirmed" {
  with_server(() => {
    run_script("ann", "PUT /a/ A\nPUT /a/index.htm B")
    expect send("ann", "INDEX index.htm")
      .starts_with("clash /a/ /a/index.htm\nclash /a/index.htm /a/\nERR clash ")
    expect send("ann", "INDEX index.html") == "OK saved index.html"
    power_loss()
    start([])

    sign_in("bob")
    expect send("bob", "INDEX index.htm").starts_with("ERR taken ")
    expect send("bob", "FIND /a") == "alias /a /a/\nOK found"
  })
}

test "a write that can't be saved says so, and isn't visible" {
  with_server(() => {
    set_disk_fault(:full)
    expect send("ann", "PUT /a A").starts_with("ERR not_saved ")
    expect send("ann", "TREE") == "OK 0 pages"
  })
}

test "a mistake doesn't end the session, and QUIT does" {
  with_server(() => {
    expect send("ann", "\r\nDANCE").starts_with("ERR unknown_command ")
    expect send("ann", "PUT /a {"x".repeat(200_000)}").starts_with("ERR too_long ")
    expect send("ann", "help\r").contains("help TREE [folder/] ")
    expect send("ann", "HELP").contains("\nhelp TRANSFER page|folder/* number ")

    last = write_bytes("ann", "QUIT\n", 1s)
    expect last.bytes() == "OK goodbye\n" and last.is_closed()
  })
}

test "a shutdown doesn't wait for an idle editor" {
  with_server(() => {
    expect send("ann", "TREE") == "OK 0 pages"
    since = checkpoint()
    send_sigterm()
    expect since.exit_codes() == [0]
    expect checkpoint().at - since.at < 1_000
  })
}

test "without a token, the connection is closed and no command runs" {
  with_server(() => {
    first = each("TREE", "LOGIN", "LOGIN ann", "LOGIN ann-0123456789abcdeX")
    reply = write_bytes("stranger", "{first}\nPUT /a A\nTREE\n", 1s)
    expect reply.bytes().utf8_lossy().lines() is [_, last] and last.starts_with("ERR denied ")
    expect reply.is_closed()
    expect send("ann", "TREE") == "OK 0 pages"
  })
}

test "a stranger is told nothing of the site, the editors or their tokens" {
  with_server(() => {
    run_script("ann", each("", "PUT /secret Secret\nOPEN Closure\nRETIRE /secret"))
    guess = each("ann", "ann-0123456789abcde", "ann-0123456789abcdef0", "eve-0123456789abcdef")
    expect send("stranger", "LOGIN {guess}\nTREE\nCHANGES") == """
      OK Website Reorganizing Console; send LOGIN and your token
      ERR denied that isn't an editor's token
      """
  })
}

test "a stranger gets a minute to sign in, and an editor may be silent for half an hour" {
  with_server(() => {
    expect write_bytes("stranger", "", 1s).bytes().starts_with("OK Website Reorganizing Console")
    wait(2m)
    expect write_bytes("stranger", "", 1s).is_closed()
    wait(27m)
    expect send("ann", "TREE") == "OK 0 pages"
    wait(31m)
    expect write_bytes("ann", "", 1s).is_closed()
  })
}

fn run_script(connection: Str, script: Str) {
  for line in script.lines() {
    expect send(connection, line).lines().last() is some(last) and last.starts_with("OK ")
  }
}

test "a change set outlasts its connection and a restart, and another editor can finish it" {
  with_server(() => {
    run_script("ann", "PUT /a A\nPUT /b B\nLINKS /b //example.edu/a\nOPEN Renaming\nMOVE /a /c")
    line = publish_line(send("ann", "REVIEW"))
    power_loss()
    start([])

    sign_in("bob")
    expect send("bob", line).starts_with("ERR no_change_set ")
    run_script("bob", "RESUME 1")
    expect send("bob", line).contains("\nrewrite /b //example.edu/a //example.edu/c\n")
    expect send("bob", "CHANGES").starts_with("published 1 bob ")
  })
}

test "a retirement whose page has taken in another is still stale after a restart" {
  with_server(() => {
    run_script("ann", "PUT /b B\nPUT /c C\nPUT /d D\nOPEN Slow\nRETIRE /b /d")
    run_script("ann", "OPEN Quick\nRETIRE /c /b")
    run_script("ann", publish_line(send("ann", "REVIEW")))
    power_loss()
    start([])

    sign_in("bob")
    run_script("bob", "RESUME 1")
    expect send("bob", "REVIEW").contains("\nproblem /b stale another change set has altered /b;")
    run_script("bob", "RETIRE /b /d")
    run_script("bob", publish_line(send("bob", "REVIEW")))
    expect send("bob", "REDIRECTS") == "redirect /b /d\nredirect /c /d\nOK 2 former addresses"
  })
}

test "a department moves with its aliases, keeps them across a restart, and can move back" {
  with_server(() => {
    run_script(
      "ann",
      """
        PUT /astro/ Astronomy
        PUT /astro/staff Staff
        PUT /physics/ Physics
        PUT /x X
        INDEX index.html
        LINKS /astro/staff index.html
        LINKS /physics/ /astro ../astro/index.html#top
        OPEN Merger
        MOVE /astro/* /physics/astro/*
        """,
    )
    expect send("ann", publish_line(send("ann", "REVIEW"))) == """
      move /astro/ /physics/astro/
      move /astro/staff /physics/astro/staff
      rewrite /physics/ ../astro/index.html#top astro/#top
      rewrite /physics/ /astro /physics/astro/
      redirect /astro /physics/astro/
      redirect /astro/ /physics/astro/
      redirect /astro/index.html /physics/astro/
      redirect /astro/staff /physics/astro/staff
      OK published change set 1
      """
    power_loss()
    start([])

    sign_in("bob")
    expect send("bob", "FIND /physics/astro") == "alias /physics/astro /physics/astro/\nOK found"
    run_script("bob", "OPEN Back\nMOVE /physics/astro/ /astro/")
    expect send("bob", "REVIEW").contains("\nOK ready; ")
  })
}

test "a rejected command leaves the change set as it was" {
  with_server(() => {
    run_script("ann", "PUT /a A\nOPEN Renaming\nMOVE /a /b")
    expect send("ann", "MOVE /a /a").starts_with("ERR same ")
    expect send("ann", "REVIEW").starts_with("move /a /b\n")
  })
}

test "when two editors publish clashing change sets at once, one is refused" {
  with_server(() => {
    sign_in("bob")
    run_script("ann", "PUT /a A\nPUT /b B\nOPEN Ann's\nOPEN Bob's\nRESUME 1")
    (first, second) = each(
      ("MOVE /a /x", "MOVE /b /x"),
      ("MERGE /a /b", "MERGE /b /a"),
      ("MERGE /a /b", "RETIRE /b GONE"),
    )
    run_script("ann", first)
    run_script("bob", "RESUME 2\n{second}")
    requests = ["ann", "bob"].map(editor => (editor, publish_line(send(editor, "REVIEW"))))

    replies = simulate(only: [], () => tasks.map(requests, ((editor, line)) => send(editor, line)))
    expect replies.count(reply => reply.contains("\nOK published ")) == 1
    expect replies.count(reply => reply.starts_with("ERR blocked ")) == 1
    expect send("ann", "REDIRECTS").ends_with("\nOK 1 former address")
  })
}

test "a successor that's named as a second page is sent to its new address is never that page" {
  with_server(() => {
    sign_in("bob")
    run_script("ann", "PUT /a A\nPUT /b B\nPUT /c C\nOPEN Shared\nMOVE /c /n")
    run_script("bob", "RESUME 1")
    requests: List<(Text, Text)> = [("ann", "MERGE /b /n"), ("bob", "MOVE /a /n")]
    replies = simulate(only: [], () => tasks.map(requests, ((editor, line)) => send(editor, line)))
    if replies[0] == "merge /b /c\nOK staged 1 step" {
      expect steps_in("ann", 1) == ["move /a /n", "merge /b /c", "move /c /n"]
    } else {
      expect replies[0].starts_with("move /a /n\nmove /c /n\nERR ambiguous ")
      expect steps_in("ann", 1) == ["move /a /n", "move /c /n"]
    }
  })
}

test "when INDEX races a publication that it would clash with, one is refused" {
  with_server(() => {
    sign_in("bob")
    run_script("ann", "PUT /a/ A\nPUT /b B\nOPEN Renaming\nMOVE /b /a")
    requests: List<(Text, Text)> = [
      ("ann", publish_line(send("ann", "REVIEW"))),
      ("bob", "INDEX index.html"),
    ]
    replies = simulate(only: [], () => tasks.map(requests, ((editor, line)) => send(editor, line)))
    if replies[1] == "OK saved index.html" {
      expect replies[0].starts_with("ERR blocked ")
      expect send("ann", "FIND /a") == "alias /a /a/\nOK found"
    } else {
      expect replies[1].starts_with("clash /a/ /a\nERR clash ")
      expect send("ann", "FIND /a") == "page /a B\nOK found"
    }
  })
}

test "a link that's added as its page is being retired is never published over" {
  with_server(() => {
    sign_in("bob")
    run_script("ann", "PUT /a A\nPUT /b B\nOPEN Tidying\nRETIRE /a")
    line = publish_line(send("ann", "REVIEW"))
    _ = simulate(
      only: [],
      () => tasks.all(() => send("ann", line), () => send("bob", "LINKS /b a")),
    )

    // Either the link came first and raised a question, or it was recorded as dead.
    if send("ann", "FIND /a").starts_with("page ") {
      expect send("ann", "REVIEW").contains("\nask /a ")
    } else {
      expect send("ann", "REPORT 1") == "retire /a\nOK change set 1"
      expect send("ann", "SHOW /b") == "page /b B\nlink a gone /a\nOK found"
    }
  })
}

// This runs many times, each with a different fault inside `simulate`: a crash, a power loss, a
// full disk or a failed sync, at each write and sync in turn.
test "whatever fails, a publication is saved whole or not at all, and a confirmed one is kept" {
  with_server(() => {
    run_script("ann", "PUT /a A\nPUT /b B\nLINKS /b a\nOPEN Renaming\nMOVE /a /c")
    line = publish_line(send("ann", "REVIEW"))
    reply = simulate(() => send("ann", line))

    sign_in("bob")

    // Ann's connection may have broken while her save goes on. RESUME is a write, so it waits for
    // that.
    resumed = send("bob", "RESUME 1")
    seen = ["REDIRECTS", "SHOW /b", "REPORT 1"].map(query => send("bob", query))
    if seen[0] == "OK 0 former addresses" {
      expect not reply.contains("OK published")
      expect seen[1] == "page /b B\nlink a reaches /a\nOK found"
      expect seen[2].starts_with("ERR not_published ")
      expect publish_line(send("bob", "REVIEW")) == line
    } else {
      expect not reply.starts_with("ERR not_saved")
      expect seen[0] == "redirect /a /c\nOK 1 former address"
      expect seen[1] == "page /b B\nlink c reaches /c\nOK found"
      expect seen[2] == "move /a /c\nrewrite /b a c\nOK change set 1"
      expect resumed.starts_with("ERR not_open ")
    }
  })
}

// The lines for a change set's steps. RESUME is a write, so it waits for any save that's going on.
fn steps_in(connection: Str, number: Int) -> List<Text> {
  run_script(connection, "RESUME {number}")
  lines_of(send(connection, "REVIEW"), ["move", "merge", "retire"])
}

test "a transfer outlasts a restart, with its TAKEOVER" {
  with_server(() => {
    run_script("ann", "PUT /astro/ Astronomy\nPUT /physics/ Physics")
    run_script("ann", "OPEN Later\nMOVE /physics/ /science/")
    run_script("ann", "OPEN Now\nMOVE /astro/ /physics/ TAKEOVER\nTRANSFER /* 1")
    power_loss()
    start([])

    sign_in("bob")
    expect send("bob", "TRANSFER /astro/ 1").starts_with("ERR no_change_set ")
    expect send("bob", "CHANGES") == "open 1 ann 2 Later\nopen 2 ann 0 Now\nOK 2 change sets"
    run_script("bob", "RESUME 1")
    review = send("bob", "REVIEW")
    expect review.contains("\ntakeover /physics/ ") and review.contains("\nOK ready; ")
  })
}

test "when two editors transfer steps for one page to the same change set, one is refused" {
  with_server(() => {
    sign_in("bob")
    run_script("ann", "PUT /a A\nPUT /b B\nOPEN Shared\nOPEN Ann's\nMOVE /a /x\nRETIRE /b")
    run_script("bob", "OPEN Bob's\nMOVE /a /y")
    replies =
      simulate(only: [], () => tasks.map(["ann", "bob"], editor => send(editor, "TRANSFER /* 1")))

    steps = [1, 2, 3].map(number => steps_in("ann", number))
    if replies[0].ends_with("\nOK transferred 2 steps to change set 1") {
      expect replies[1].starts_with("move /a /x\nERR clash ")
      expect steps == [["move /a /x", "retire /b"], [], ["move /a /y"]]
    } else {
      expect replies[0].starts_with("move /a /y\nERR clash ")
      expect steps == [["move /a /y"], ["move /a /x", "retire /b"], []]
    }
  })
}

test "when a transfer races the publication of either change set, one is refused" {
  with_server(() => {
    sign_in("bob")
    run_script("ann", "PUT /a A\nPUT /b B\nPUT /c C\nOPEN Later\nMOVE /a /x")
    run_script("ann", "OPEN Now\nMOVE /b /y\nMOVE /c /z")
    (published, other) = each((1, 2), (2, 1))
    before = [1, 2].map(number => steps_in("bob", number))
    run_script("bob", "RESUME {published}")
    requests: List<(Text, Text)> = [
      ("ann", "TRANSFER /b 1"),
      ("bob", publish_line(send("bob", "REVIEW"))),
    ]
    replies = simulate(only: [], () => tasks.map(requests, ((editor, line)) => send(editor, line)))
    if replies[0].starts_with("ERR not_open ") {
      expect replies[1].starts_with(before[published - 1].join("\n") + "\nredirect ")
      expect steps_in("ann", other) == before[other - 1]
    } else {
      expect replies[1].starts_with("ERR changed ")
      expect steps_in("ann", 1) == ["move /a /x", "move /b /y"]
      expect steps_in("ann", 2) == ["move /c /z"]
    }
  })
}

test "whatever fails, a transfer's steps all go across or none do, and a confirmed one is kept" {
  with_server(() => {
    run_script("ann", "PUT /a A\nPUT /b B\nPUT /c C\nOPEN Later\nRETIRE /c GONE")
    run_script("ann", "OPEN Now\nMOVE /a /x\nMERGE /b /a")
    reply = simulate(() => send("ann", "TRANSFER /* 1"))

    sign_in("bob")
    steps = [1, 2].map(number => steps_in("bob", number))
    if steps[1].is_empty() {
      expect not reply.starts_with("ERR not_saved")
      expect steps[0] == ["move /a /x", "merge /b /a", "retire /c GONE"]
    } else {
      expect not reply.contains("OK transferred")
      expect steps == [["retire /c GONE"], ["move /a /x", "merge /b /a"]]
    }
  })
}

// The tests' console has no store behind it, so only this meets the limit on the size of a key.
test "the longest link can be rewritten between the longest addresses, and saved" {
  with_server(() => {
    (deep, long, query) = ("/d".repeat(500), "/" + "x".repeat(999), "?" + "q".repeat(1_998))
    run_script(
      "ann",
      "PUT /a A\nPUT /b B\nLINKS /a b{query}\nOPEN Far\nMOVE /a {deep}\nMOVE /b {long}",
    )
    run_script("ann", publish_line(send("ann", "REVIEW")))
    power_loss()
    start([])

    sign_in("bob")
    expect send("bob", "SHOW {deep}")
      .contains("\nlink {"../".repeat(499)}{long[1..]}{query} reaches {long}\n")
  })
}
