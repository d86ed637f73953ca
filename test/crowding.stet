// Checks that the built server answers promptly when many steps name one well-linked address.
import exec
import net
import settings
import ./harness { Client, load_pages, sign_in, start_server }

const link_count = 100_000
const move_count = 5_000
const step_count = 1_000  // for each of the other ways to name an address
const links_per_page = 5_000
const time_allowed = 5s

fn load_site(port: net.Port) {
  load_pages(port, link_count, page => ["PUT /p/{page} Page", "LINKS /p/{page} /news/"])
  load_pages(port, move_count, page => ["PUT /astro/{page} Page"])
}

// `ending` is how the reply's last line has to begin.
fn check_prompt(edit editor: Client, line: Str, ending: Str) {
  started = Clock.monotonic()
  reply = editor.ask(line)
  elapsed = Clock.monotonic() - started
  if elapsed > time_allowed { panic("{line} took {elapsed}, and began with {reply[0]}") }

  last = reply[reply.size - 1]
  if not last.starts_with(ending) { panic("{line} got {last}, and not {ending}") }
}

// Gives links to an address of each kind, and referrers to those that are known.
fn load_targets(edit editor: Client) {
  for line in ["INDEX index.html", "PUT /hub/ Hub", "FORMER /former /hub/", "FORMER /gone GONE"] {
    _ = editor.send(line)
  }

  urls = List.filled_by(links_per_page, i => "https://other.org/{i}").join(" ")
  for at, target in ["/hub/", "/hub", "/former", "/gone", "/free"] {
    if target != "/free" { _ = editor.send("REFERRERS {target} {urls}") }

    hrefs = List.filled_by(links_per_page, i => "{target}#{i}").join(" ")
    for page in 0..link_count / links_per_page {
      _ = editor.send("PUT /list/{at}/{page} List")
      _ = editor.send("LINKS /list/{at}/{page} {hrefs}")
    }
  }
}

// Tries each way in which a step can name or claim one of those addresses.
fn check_other_ways(edit editor: Client) {
  for (verb, rest) in [
    ("MOVE", "/hub/ TAKEOVER"),
    ("MOVE", "/hub"),
    ("MOVE", "/hub/index.html"),
    ("MOVE", "/former"),
    ("MOVE", "/gone TAKEOVER"),
    ("MOVE", "/free"),
    ("MOVE", "/free/"),
    ("MERGE", "/hub/"),
    ("RETIRE", "/hub/"),
  ] {
    _ = editor.send("OPEN Crowded")
    for page in 0..step_count { _ = editor.send("{verb} /astro/{page} {rest}") }

    check_prompt(
      edit editor,
      "REVIEW",
      if verb == "MOVE" { "OK not ready: " } else { "OK ready; " },
    )
  }
}

fn main() {
  port = settings.port("PORT") else panic("PORT isn't set")
  server = start_server(port)
  load_site(port)

  var editor = sign_in(port)
  _ = editor.send("PUT /news/ News")
  _ = editor.send("OPEN Mistaken")
  for page in 0..move_count { _ = editor.send("MOVE /astro/{page} /news/") }

  check_prompt(edit editor, "REVIEW", "OK not ready: 5,000 problems and 0 questions")
  check_prompt(edit editor, "PUBLISH x", "ERR blocked ")

  load_targets(edit editor)
  check_other_ways(edit editor)

  if exec.stop(server, :term, 20s) is not :exited(0) { panic("the server didn't stop cleanly") }
}
