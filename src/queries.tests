import ./console { console_after }

test "TREE lists one level, and counts the pages in each folder" {
  var console = console_after("""
    PUT / Home
    PUT /physics/ Physics
    PUT /physics/staff.html Our   staff
    PUT /physics/labs/optics Optics
    PUT /physics-society Society
    """)
  expect console.send("TREE") == """
    page / Home
    page /physics-society Society
    folder /physics/ 3
    OK 5 pages
    """
  expect console.send("tree /physics/") == """
    page /physics/ Physics
    page /physics/staff.html Our staff
    folder /physics/labs/ 1
    OK 3 pages
    """
  expect console.send("TREE /arts/") == "OK 0 pages"
}

test "another spelling of an address is the same page" {
  var console = console_after("PUT /~ann Old\nPUT /%7Eann New")
  expect console.send("TREE") == "page /~ann New\nOK 1 page"
}
