// Runs the built server on real sockets and a real disk. It transfers and publishes a change set
// of the most steps allowed, publishes one that diverts the most referrers, fills the site with
// aliases, kills the server, and checks that all of that is still there.
import exec
import net
import settings
import ./harness { Client, check_count, load_pages, sign_in, start_server }

const page_count = 10_000
const links_per_page = 20
const takeover_count = 200
const referrers_per_address = 2_500
const folder_count = 159_866  // With their aliases, these nearly fill the site.

fn load_site(port: net.Port) {
  load_pages(port, page_count, page => {
    hrefs = List.filled_by(links_per_page, i => "../astro/{(page + i) % page_count}")
    ["PUT /astro/{page} Page {page}", "LINKS /astro/{page} {hrefs.join(" ")}"]
  })
}

fn stage_takeovers(edit editor: Client) {
  urls = List.filled_by(referrers_per_address, i => "https://other.org/{i}").join(" ")
  _ = editor.send("OPEN The takeovers")
  for page in 0..takeover_count {
    _ = editor.send("PUT /new/{page} Page {page}")
    _ = editor.send("FORMER /old/{page} GONE")
    _ = editor.send("REFERRERS /old/{page} {urls}")
    _ = editor.send("MOVE /new/{page} /old/{page} TAKEOVER")
  }
}

fn main() {
  port = settings.port("PORT") else panic("PORT isn't set")
  server = start_server(port)
  load_site(port)

  var editor = sign_in(port)
  _ = editor.send("OPEN The merger")
  _ = editor.send("OPEN A draft")
  check_count(editor.send("MOVE /astro/* /physics/sky/*"), "move", page_count)
  check_count(editor.send("TRANSFER /* 1"), "move", page_count)
  _ = editor.send("RESUME 1")
  published = editor.publish()
  check_count(published, "rewrite", page_count * links_per_page)
  check_count(published, "redirect", page_count)

  stage_takeovers(edit editor)
  check_count(editor.publish(), "divert", takeover_count * referrers_per_address)

  load_pages(port, folder_count, folder => ["PUT /arts/{folder}/ Arts"])
  _ = editor.send("INDEX index.html")

  _ = exec.stop(server, :kill, 10s)
  restarted = start_server(port)
  editor = sign_in(port)
  check_count(editor.send("REDIRECTS"), "redirect", page_count + takeover_count)
  check_count(editor.send("REPORT 1"), "rewrite", page_count * links_per_page)
  check_count(editor.send("REPORT 3"), "divert", takeover_count * referrers_per_address)
  check_count(editor.send("SHOW /physics/sky/0"), "from", links_per_page)
  check_count(editor.send("SHOW /arts/{folder_count - 1}/"), "alias", 2)
  if exec.stop(restarted, :term, 20s) is not :exited(0) { panic("the server didn't stop cleanly") }
}
