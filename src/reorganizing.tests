import ./reply

// Pages /a, /b and /c, where /a used to be at /was-a.
fn directory_with_history() -> Directory {
  var directory = Directory()
  for page in ["/was-a", "/b", "/c"] { directory.put_page(Address(page), Title("Once {page}")) }

  directory.add_former("/closed", none)
  directory.reorganize(plan_of([("/was-a", :move("/a", false))]))
  directory
}

fn plan_of(steps: List<(Address, Step)>) -> Plan { Plan(Map.of_pairs(steps), none) }

fn table_after(steps: List<(Address, Step)>) -> Text {
  var directory = directory_with_history()
  directory.reorganize(plan_of(steps))
  reply.redirect_table(directory).join(", ")
}

// The conflict of the last step, which has to stop the whole plan.
fn last_conflict(steps: List<(Address, Step)>) -> Conflict? {
  var directory = directory_with_history()
  (page, step) = steps[steps.size - 1]
  expect directory.reorganize(plan_of(steps)) fails :blocked
  directory.conflict(plan_of(steps), page, step)
}

test "earlier redirects follow a page that moves, merges or retires" {
  expect table_after([("/a", :move("/x", false))])
    == "redirect /a /x, gone /closed, redirect /was-a /x"
  expect table_after([("/a", :merge("/b")), ("/b", :move("/x", false))])
    == "redirect /a /x, redirect /b /x, gone /closed, redirect /was-a /x"
  expect table_after([("/a", :retire(:gone))]) == "gone /a, gone /closed, gone /was-a"
}

test "a page can go back to its own former address without a loop" {
  expect table_after([("/a", :move("/was-a", false))]) == "redirect /a /was-a, gone /closed"
}

test "the address of a page that was merged in isn't the survivor's own" {
  var directory = directory_with_history()
  directory.reorganize(plan_of([("/a", :merge("/b"))]))
  expect directory.is_anothers(each("/a", "/was-a"), "/b")
}

test "two pages can swap addresses, if both takeovers are agreed" {
  expect table_after([("/a", :move("/b", true)), ("/b", :move("/a", true))])
    == "gone /closed, redirect /was-a /b"
  expect last_conflict([("/a", :move("/b", true)), ("/b", :move("/a", false))]) == :takeover("/a")
}

test "a step that would lose a page or a visitor is a conflict" {
  expect last_conflict([("/was-a", :retire(:gone))]) == :not_live
  expect last_conflict([("/a", :move("/b", true))]) == :occupied("/b")
  expect last_conflict([("/b", :move("/was-a", false))]) == :takeover("/was-a")
  expect last_conflict([("/b", :move("/closed", false))]) == :takeover("/closed")
  expect last_conflict([("/a", :move("/x", true)), ("/b", :move("/x", true))])
    == :contested("/x", "/a")
  expect last_conflict([("/b", :merge("/was-a"))]) == :no_successor("/was-a")
  expect last_conflict([("/a", :merge("/b")), ("/b", :merge("/a"))]) == :successor_leaves("/a")
  expect last_conflict([("/a", :retire(:page("/a")))]) == :successor_leaves("/a")
}
