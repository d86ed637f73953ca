import server/saved_state
import ./state { State }

// Whether the store's rules allow an edit that no command would make.
fn is_allowed(make_edit: fn(edit Directory)) -> Bool {
  var before = State {}
  for page in ["/a", "/b"] { before.directory.put_page(Address(page), "Title") }

  before.directory.add_former("/old", "/a")
  var after = copy before, tx = saved_state.fake_tx("", Moment.epoch())
  make_edit(edit after.directory)
  saved_state.run_rules(before, after, edit tx)
  tx.broken_rule is none
}

test "the store refuses a chain, a loop, a dead end and a forgotten address" {
  expect is_allowed(directory => directory.entries.put("/b", :moved("/a")))
  expect not is_allowed(directory => directory.entries.put("/b", :moved("/old")))
  expect not is_allowed(directory => directory.entries.put("/a", :moved("/b")))
  expect not is_allowed(directory => directory.entries.put("/b", :replaced("/b")))
  expect not is_allowed(directory => directory.entries.put("/a", :gone))
  expect not is_allowed(directory => directory.entries.remove("/old"))
}
