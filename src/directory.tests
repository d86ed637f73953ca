import server/saved_state
import ./console { console_after, TestConsole }
import ./state { State }

// Whether the store's rules allow an edit that no command would make.
fn is_allowed(make_edit: fn(edit Directory)) -> Bool {
  var before = State {}
  for page in ["/a", "/b", "/f/"] { before.directory.put_page(Address(page), "Title") }

  before.directory.add_former("/old", "/a")
  before.directory.set_index_name("index.html")
  var after = copy before, tx = saved_state.fake_tx("", Moment.epoch())
  make_edit(edit after.directory)
  saved_state.run_rules(before, after, edit tx)
  tx.broken_rule is none
}

test "the store refuses a chain, a loop, a dead end and a forgotten address" {
  expect is_allowed(directory => directory.entries.put("/b", :moved("/a")))
  expect not is_allowed(directory => directory.entries.put("/b", :moved("/old")))
  expect not is_allowed(directory => directory.entries.put("/a", :moved("/b")))
  expect not is_allowed(directory => directory.entries.put("/b", :replaced("/b")))
  expect not is_allowed(directory => directory.entries.put("/a", :gone))
  expect not is_allowed(directory => directory.entries.remove("/old"))
}

test "the store refuses an alias that's missing, doesn't lead to its page or outlives it" {
  expect is_allowed(directory => directory.put_page("/g/", "Title"))
  expect not is_allowed(directory => directory.entries.put("/g/", :live("Title")))
  expect not is_allowed(directory => directory.entries.put("/f", :moved("/f/")))
  expect not is_allowed(directory => directory.entries.put("/f", :live("Title")))
  expect not is_allowed(directory => directory.entries.put("/f/", :gone))
  expect not is_allowed(directory => directory.entries.put("/old", :alias("/old/")))
}

// A site with room for this many more addresses.
fn nearly_full(script: Str, room: Int) -> TestConsole {
  var console = console_after(script)
  for page in console.state.directory.entries.size()..500_000 - room {
    console.state.directory.entries.put(Address("/p/{page}"), :live("Page"))
  }

  console
}

test "aliases, and the addresses that a former one brings in, count toward the limit" {
  set_time_limit(120s)
  var console = nearly_full("PUT /a/ A\nFORMER /old/ GONE", 4)
  var fuller = copy console
  fuller.run("PUT /b B")
  expect fuller.rejection("INDEX index.html") == "full"
  console.run("INDEX index.html")
  expect console.rejection("PUT /b B") == "full"

  console = nearly_full("INDEX index.html", 2)
  expect console.rejection("PUT /b/ B") == "full" and console.rejection("FORMER /b/ GONE") == "full"
  fuller = copy console
  fuller.run("PUT / Home")
  console.run("OPEN Renaming\nMOVE /p/0 /b/")
  expect console.rejection("REVIEW") == "full"
  expect console.publish("MOVE /p/0 /p/0/").ends_with("\nOK published change set 2")
}

test "a review foresees that the site has no room for the new addresses" {
  set_time_limit(120s)
  var console = console_after("PUT /a A\nPUT /b B\nFORMER /old /a\nOPEN Renaming")
  for page in 3..499_999 {
    console.state.directory.put_page(Address("/p/{page}"), "Page")
  }

  console.run("MOVE /a /x\nMOVE /b /y")
  expect console.send("REVIEW").lines().last() is some(last) and last.starts_with("ERR full ")

  // An address that's known already takes no more room, so this just fills the site.
  console.run("MOVE /b /old TAKEOVER")
  line = console.approve()
  console.run(line)
  expect console.rejection("PUT /c C") == "full" and console.rejection("FORMER /c GONE") == "full"
  expect console.rejection("FORMER /c /nowhere") == "full"
  expect console.publish("MOVE /x /a").ends_with("\nOK published change set 2")
}
